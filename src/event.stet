// An event as it's written in JSON Lines: {"time": …, "console": …, "kind": …} and any other
// fields.
import json
import time

pub type Name = Text where not it.is_empty()

// A time in RFC 3339, as an event or a seal gives it.
pub data Stamp { moment: Moment }

pub Stamp is Shown {
  fn text(self) -> Text { time.format(@moment) }
}

pub Stamp is FromText {
  misfit = "must be a time such as 2026-03-01T09:00:00.250Z"

  fn read(text: Str) -> Stamp? {
    moment = try time.parse(text)

    // A leap second is parsed as the next second, so its fraction would overtake later times.
    is_leap = text.slice(17, 19) == "60"
    Stamp { moment: if is_leap { Moment.from_seconds(moment.seconds()) } else { moment } }
  }
}

pub data Event {
  time: Moment,
  console: Name,
  kind: Name,
  fields: Text = "",  // the other fields as a JSON object, or "" if there are none
}

// Fails with a json.Error that says what's wrong with the line.
pub fn Event.parse(line: [u8]) -> Event {
  document = json.parse_with(line, json.Options {})
  var fields = ""
  for member in document.root().entries() {
    if member.name is "time" | "console" | "kind" { continue }
    fields.push(if fields.is_empty() { '{' } else { ',' })
    json.quote_into(edit fields, member.name)
    fields.push(':')
    fields.add(member.value.json())
  }

  if not fields.is_empty() { fields.push('}') }

  Event {
    time: read_time(document.at("time")),
    console: read_console(document.at("console")),
    kind: read_name(document.at("kind")),
    fields,
  }
}

// Parses the fields of a stored event that has some.
pub fn parse_stored(fields: Str) -> json.Doc {
  json.parse(fields) catch _ { panic("an event's fields were parsed when it was added") }
}

fn read_time(node: json.Node) -> Moment {
  Stamp.read(node.text())?.moment
    else fail node.error("must be a time such as 2026-03-01T09:00:00.250Z")
}

// Any half of a surrogate pair reads as U+FFFD, which would make two consoles into one.
fn read_console(node: json.Node) -> Name {
  name = read_name(node)
  if not name.is_ascii() and json.has_lone_surrogate(node.json()) {
    fail node.error("has half a surrogate pair")
  }

  name
}

pub fn read_name(node: json.Node) -> Name {
  Name.of(node.text()) else fail node.error("can't be empty")
}

pub fn Event.json(self) -> Text {
  names = `"console":` + json.quote(@console) + `,"kind":` + json.quote(@kind)
  rest = if @fields.is_empty() { "}" } else { ",{@fields[1..]}" }
  "\{\"time\":\"{time.format(@time)}\",{names}{rest}"
}
