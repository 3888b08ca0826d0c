// The text that commands print for people.
import printf
import time
import unicode
import ./store { Manifest }

pub fn status(manifest: Manifest) -> Text {
  events = manifest.event_count().with_noun("event", "events")
  var out = "{events} in {manifest.segments.size.with_noun("segment", "segments")}\n"
  if not manifest.consoles.is_empty() {
    var rows: List<List<Text>> = [["console", "complete up to"]]
    for console in manifest.consoles.sorted_by(console => console.name[..]) {
      rows.push([safe(console.name), time.format(console.clock)])
    }

    out.add("\n{unicode.format_table(rows, [:left, :left])}")
  }

  out
}

// A serial console's output may have escape sequences in it, which mustn't reach the terminal.
fn safe(text: Str) -> Text { printf.replace_control_chars(text) }
