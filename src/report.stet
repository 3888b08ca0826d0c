// The text that commands print for people.
import printf
import time
import unicode
import ./comparison { Comparison, GroupKey, Label, Timing }
import ./funnel { Counts }
import ./manifest { Manifest }
import ./plan { Plan }
import ./query { Query }
import ./store { Store }
import ./values { no_value }

// A row for each step: how many finished sessions reached it, how many of those got no further, and
// how many pending ones have got exactly that far.
pub fn overview(query: Query, counts: Counts) -> Text {
  var rows: List<List<Text>> = [["step"] + count_titles]
  for steps in 0..=query.steps.size {
    rows.push([step_title(query, steps)] + count_cells(counts, steps))
  }

  "{heading(counts)}\n\n{unicode.format_table(rows, [:left, :right, :right, :right, :right])}"
}

// The same table, with a row at each step for every group, and how long the step took.
pub fn groups(query: Query, keys: [GroupKey], compared: Comparison) -> Text {
  labels = compared.groups.keys().sorted_by(label => label_order(label))
  var rows_by_step = List.filled(query.steps.size + 1, List<List<Text>>())
  for label in labels {
    group = compared.groups[label]
    key_cells = label.map(value => safe(value else no_value))
    for steps in 0..=query.steps.size {
      numbers = count_cells(group.counts, steps) + time_cells(group.timing(steps))
      rows_by_step[steps].push([step_title(query, steps)] + key_cells + numbers)
    }
  }

  key_titles = keys.map(key => safe("{key}"))
  var rows: List<List<Text>> = [["step"] + key_titles + count_titles + ["median", "slowest"]]
  for at_step in take rows_by_step { rows.append(at_step) }

  alignments = List.filled_by(rows[0].size, column => if column <= keys.size {
    unicode.Align.left
  } else {
    unicode.Align.right
  })

  "{heading(compared.total)}\n\n{unicode.format_table(rows, alignments)}"
}

// Labels that print alike go by their real bytes, so that the order doesn't depend on which came
// first.
fn label_order(label: Label) -> (List<(Bool, Text)>, List<Text>) {
  (label.map(value => (value is none, safe(value else no_value))), label.filter_map(value => value))
}

fn heading(counts: Counts) -> Text {
  finished = counts.finished.reached[0].with_noun("finished session", "finished sessions")
  "{finished}, {counts.pending.reached[0].with_commas()} pending"
}

const count_titles: List<Text> = ["reached", "share", "stopped", "pending"]

fn count_cells(counts: Counts, steps: Size) -> List<Text> {
  reached = counts.finished.reached[steps]
  [
    reached.with_commas(),
    share(reached, counts.finished.reached[0]),
    if steps == counts.step_count { "-" } else { counts.finished.stopped_at(steps).with_commas() },
    counts.pending.stopped_at(steps).with_commas(),
  ]
}

fn time_cells(timing: Timing?) -> List<Text> {
  some(known) = timing else return ["-", "-"]
  [seconds(known.median), seconds(known.slowest)]
}

// It rounds down to the millisecond.
pub fn seconds(duration: Duration) -> Text {
  "{duration.ms() / 1000}.{(duration.ms() % 1000).zero_pad(3)}s"
}

// Steps are shown counted from 1, so 0 is a session that has reached none.
pub fn step_title(query: Query, number: Size) -> Text {
  if number == 0 { "0 (session began)" } else { "{number} {safe(query.steps[number - 1].label())}" }
}

// It rounds down, so that 100% means all.
fn share(part: Int, total: Int) -> Text {
  if total == 0 { return "-" }

  tenths = part * 1000 / total
  "{tenths / 10}.{tenths % 10}%"
}

// What the query reads of the whole store, and how much of that is left for its next run.
pub fn explain(store: Store, query: Query, next_id: Size) -> Text {
  plan = Plan.new(query)
  var merged = Map.of(plan.kinds(), kind => (kind, 0)), skipped = Map<Text, Int>()
  for summary in store.manifest.segments {
    for listing in store.segment(summary).listings() {
      if edit merged.get(listing.kind) is some(count) {
        count += listing.count
      } else {
        skipped.get_or_insert(listing.kind, 0) += listing.count
      }
    }
  }

  var rows: List<List<Text>> = [["merges index", "events"]]
  for kind, count in merged { rows.push([safe(kind), count.with_commas()]) }

  skipped_events = skipped.values().sum().with_noun("event", "events")
  timeline = if plan.needs_timeline {
    "reads the timeline, for every event's time"
  } else {
    "skips the timeline"
  }

  segments = store.manifest.segments.size.with_noun("segment", "segments")
  """
    {unicode.format_table(rows, [:left, :right])}
    skips {skipped.size.with_noun("index", "indexes")} with {skipped_events}
    {timeline}
    the next run scans {store.manifest.segments_from(next_id).size} of {segments}

    """
}

pub fn status(manifest: Manifest) -> Text {
  events = manifest.event_count().with_noun("event", "events")
  var out = "{events} in {manifest.segments.size.with_noun("segment", "segments")}\n"
  if not manifest.consoles.is_empty() {
    var rows: List<List<Text>> = [["console", "complete up to"]]
    for console in manifest.consoles.sorted_by(console => console.name[..]) {
      rows.push([safe(console.name), time.format(console.clock)])
    }

    out.add("\n{unicode.format_table(rows, [:left, :left])}")
  }

  if not manifest.queries.is_empty() {
    var rows: List<List<Text>> = [["query", "events not yet seen"]]
    for name, saved in manifest.queries {
      rows.push([safe(name), (manifest.event_count() - saved.next_id).with_commas()])
    }

    out.add("\n{unicode.format_table(rows, [:left, :right])}")
  }

  out
}

// A serial console's output may have escape sequences in it, which mustn't reach the terminal.
pub fn safe(text: Str) -> Text { printf.replace_control_chars(text) }
