// A session's values, such as the firmware that its `power_on` named. They aren't saved, but found
// in the stored events each time, so any field can be asked about any session.
import ./event { Name }
import ./query
import ./sessions { Session, Span }
import ./store { Store }

// Normalized JSON, or none for a session that has no such value.
pub type Value = Text?

pub const no_value = "(none)"

// Means this field in a session's first event of this kind that has it.
pub data Field { kind: Name, name: Name }

pub Field is Shown {
  fn text(self) -> Text { "{@kind}.{@name}" }
}

pub Field is FromText {
  misfit = "must be KIND.FIELD, with a FIELD other than time, console or kind"

  fn read(text: Str) -> Field? {
    (kind, some(name)) = text.cut_last('.') else return none
    if name is "time" | "console" | "kind" { return none }

    Field { kind: try Name.of(kind), name: try Name.of(name) }
  }
}

// One session's events, and its value for each field.
type Entry { span: Span, values: List<Value> } where span.from < span.until

// Finds some fields' values for some sessions. Add the sessions, and then search the store.
pub type Finder { fields: List<Field>, by_console: List<List<Entry>> = [] }
  claim every entries in @by_console { are_apart(entries) }
  claim every entries in @by_console {
    every entry in entries { entry.values.size == @fields.size }
  }

// They're in order, and no event is in two of them.
spec fn are_apart(entries: [Entry]) -> Bool {
  every j in 0..entries.size {
    every i in 0..j { entries[i].span.until <= entries[j].span.from }
  }
}

pub fn Finder.new(fields: [Field]) -> Finder { Finder { fields } }

// `next_id` is the first event that the session's query hasn't seen.
pub fn Finder.add(edit self, session: Session, next_id: Size) {
  claim @by_console[session.console].last() is some(added)
    and added.span == session.span(next_id)
    and added.values.all(value => value is none)

  entry = Entry { span: session.span(next_id), values: List.filled(@fields.size, none) }

  @by_console.grow_to(session.console + 1, [])
  edit entries = @by_console[session.console]
  if entries.last() is some(last) and entry.span.from < last.span.until {
    panic("a console's sessions are saved in order")
  }

  entries.push(entry)
}

// Reads only the indexes of the fields' kinds, in the segments that the sessions stretch over.
pub fn Finder.search(edit self, store: Store) {
  from = @by_console.filter_map(entries => entries.first()?.span.from).min() else return
  until = @by_console.filter_map(entries => entries.last()?.span.until).max() else return
  for summary in store.manifest.segments_from(from) {
    if summary.first_id >= until { break }

    segment = store.segment(summary)
    for listing in segment.listings() {
      if not @fields.any(field => field.kind == listing.kind) { continue }

      index = segment.index(listing)
      for at, id in index.ids {
        @observe(index.consoles[at], id, listing.kind, index.fields[at])
      }
    }
  }
}

// Takes an event. Those of one kind have to come in the order of their ids.
fn Finder.observe(edit self, console: Size, id: Size, kind: Str, stored: Str) {
  // It's offered to the session that it belongs to, and changes no other.
  claim every number, entries in old @by_console {
    every at, before in entries {
      after = @by_console[number][at]
      if number == console and before.span.has(id) {
        after.span == before.span and has_filled(before.values, after.values, @fields, kind, stored)
      } else {
        after == before
      }
    }
  }

  edit entries = @by_console.get(console) else return
  at = find_owner(entries, id) else return
  fill(edit entries[at].values, @fields, kind, stored)
}

fn fill(edit values: [Value], fields: [Field], kind: Str, stored: Str) {
  proved require values.size == fields.size
  claim has_filled(old values, values, fields, kind, stored)

  for n, field in fields {
    if field.kind == kind and values[n] is none { values[n] = value_in(stored, field.name) }
  }
}

// A value never changes once it's found. A missing one comes from an event of its field's kind.
spec fn has_filled(
  before: [Value],
  after: [Value],
  fields: [Field],
  kind: Str,
  stored: Str,
) -> Bool {
  before.size == fields.size and after.size == fields.size and every n, field in fields {
    if before[n] is none and field.kind == kind {
      after[n] == value_in(stored, field.name)
    } else {
      after[n] == before[n]
    }
  }
}

// The position of the session that one of this console's events belongs to.
fn find_owner(entries: [Entry], id: Size) -> Size? {
  proved require are_apart(entries)
  claim every at, entry in entries { (result == at) == entry.span.has(id) }

  at = entries.partition_point(entry => entry.span.until <= id)
  if entries.get(at) is some(entry) and entry.span.from <= id { at } else { none }
}

fn value_in(stored: Str, name: Str) -> Value {
  if stored.is_empty() { none } else { query.field_value(event.parse_stored(stored).root(), name) }
}

// The values of a session that was added, in the order of the fields.
pub fn Finder.values(self, session: Session) -> [Value] {
  entries = @by_console[session.console]
  entries[find_owner(entries, session.first.id) else panic("the session was added")].values
}
