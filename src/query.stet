// A query, and how it's read from JSON. README.md describes the format.
import json
import time
import ./event { Name, read_name }
import ./refusal { Refused }

// Matches the events of one kind that have these fields. The values are normalized JSON.
pub data Pattern { kind: Name, fields: Map<Text, Text> = Map() }

pub type Steps = List<Pattern> where it.size > 0
pub type Limit = Duration where it >= 0s

pub data Boundaries {
  start: List<Pattern> = [],  // With none, any event starts a session if none is open.
  end: List<Pattern> = [],
  idle: Limit? = none,  // A longer silence ends a session.
}

pub data Query { session: Boundaries, steps: Steps, within: Limit, disqualify: List<Pattern> = [] }

// Makes every check of a new query. A saved one isn't parsed again, so it runs whatever these say.
pub fn Query.parse(source: [u8]) -> Query {
  query = read_query(source) catch e { fail bad_query(e.public_message()) }

  // This check is apart from those in `read_query` since a json.Error can't name the kind.
  if query.session.clashing_kind() is some(kind) {
    fail bad_query(
      "the same {kind} event would both start and end a session, "
        + "but a start already finishes the session before it"
    )
  }

  query
}

fn bad_query(reason: Str) -> Refused { Refused { reason: "bad query: {reason}" } }

// Fails with a json.Error that says where the mistake is.
fn read_query(source: [u8]) -> Query {
  document = json.parse_with(source, json.Options { allow_comments: true })
  root = document.root()
  root.deny_unknown_names(["session", "steps", "within", "disqualify"])

  session = read_boundaries(root.at("session"))
  steps = Steps.of(root.at("steps").list(f: read_pattern))
    else fail root.at("steps").error("needs at least one step")
  disqualify = read_patterns(root.at("disqualify"))
  for at, step in steps {
    if disqualify.any(pattern => pattern.covers(step)) {
      fail root.at("steps").item(at).error("can't be reached, since all its events disqualify")
    }
  }

  Query { session, steps, within: read_limit(root.at("within")), disqualify }
}

fn read_boundaries(node: json.Node) -> Boundaries {
  node.deny_unknown_names(["start", "end", "idle"])
  boundaries = Boundaries {
    start: read_patterns(node.at("start")),
    end: read_patterns(node.at("end")),
    idle: if node.get("idle") is some(idle) { read_limit(idle) } else { none },
  }

  if boundaries == Boundaries {} { fail node.error("needs a start, an end or an idle time") }

  boundaries
}

fn read_limit(node: json.Node) -> Limit {
  duration = time.parse_duration(node.text())
    else fail node.error("must be a duration such as 500ms, 90s or 1h30m")
  Limit.of(duration) else fail node.error("can't be negative")
}

fn read_patterns(node: json.Node) -> List<Pattern> {
  if node.value() is :missing { [] } else { node.list(f: read_pattern) }
}

fn read_pattern(node: json.Node) -> Pattern {
  if node.value() is :text(_) { return Pattern { kind: read_name(node) } }

  var fields = Map<Text, Text>()
  for member in node.entries() {
    match member.name {
      "kind" => {}
      "time" | "console" => fail member.value.error("can't be used in a pattern")
      else => fields[member.name] = json.normalize(member.value.json())
    }
  }

  Pattern { kind: read_name(node.at("kind")), fields }
}

// A kind for which an end matches every event that a start does, or the reverse. Each event that
// matches both would be a whole session by itself.
fn Boundaries.clashing_kind(self) -> Name? {
  @start.first_where(start => @end.any(end => start.covers(end) or end.covers(start)))?.kind
}

// Whether this matches every event that `other` does.
fn Pattern.covers(self, other: Pattern) -> Bool {
  @kind == other.kind and @fields.all((name, value) => other.fields.get(name) == value)
}

// One of an event's fields as normalized JSON, in which equal values have the same text.
pub fn field_value(fields: json.Node, name: Str) -> Text? {
  found = try fields.get(name)
  json.normalize(found.json()) catch _ { panic("a parsed value is valid JSON") }
}

// Such as `stage name="kernel"`.
pub fn Pattern.label(self) -> Text {
  var label: Text = @kind
  for name, value in @fields { label.add(" {name}={value}") }
  label
}
