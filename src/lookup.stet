// Finds stored events by their ids, consoles or times. plan.stet finds them by their kinds.
import ./attempts { Mark }
import ./segment { Row }
import ./sessions { Span }
import ./store { Store }

// The events with these ids.
pub fn rows_by_id(store: Store, ids: [Size]) -> Map<Size, Row> {
  var rows = Map<Size, Row>()
  for summary, wanted in ids.group_by(id => store.manifest.segments_from(id)[0]) {
    for id, row in store.segment(summary).find_rows(wanted) { rows[id] = row }
  }

  rows
}

// The ids of all the events that pass a test of their console and mark, in order. It reads every
// timeline.
pub fn all_ids_where(store: Store, is_wanted: fn(Size, Mark) -> Bool) -> List<Size> {
  var ids = List<Size>()
  walk_back(store, (console, mark) => {
    if is_wanted(console, mark) { ids.push(mark.id) }
    true
  })

  ids.reverse()
  ids
}

// The time of each of these consoles' last events. It reads only as far back as it has to.
pub fn last_time_per_console(store: Store, consoles: Set<Size>) -> Map<Size, Moment> {
  claim if succeeds {
    every console, _ in result { consoles.has(console) }
  }

  var found = Map<Size, Moment>()
  if consoles.is_empty() { return found }

  walk_back(store, (console, mark) => {
    if consoles.has(console) and not found.has(console) { found[console] = mark.time }
    found.size < consoles.size
  })

  found
}

// Passes on each event's console and mark, newest first, for as long as `visit` returns true.
fn walk_back(store: Store, visit: fn(Size, Mark) -> Bool) {
  for summary in reverse store.manifest.segments {
    timeline = store.segment(summary).timeline()
    for at, console in reverse timeline.consoles {
      if not visit(console, Mark { id: summary.first_id + at, time: timeline.times[at] }) { return }
    }
  }
}

// The id of the last event in each span that has any. A report's few spans may lie far apart, so
// this goes straight to each, and doesn't walk through the events between them.
pub fn last_id_per_span(store: Store, spans: [Span]) -> Map<Span, Size> {
  var found = Map<Span, Size>()
  for summary in reverse store.manifest.segments {
    wanted = spans.filter(
      span => span.from < summary.end_id() and summary.first_id < span.until and not found.has(span)
    )
    if wanted.is_empty() { continue }

    consoles = store.segment(summary).timeline().consoles
    for span in wanted {
      first = max(span.from - summary.first_id, 0)
      part = consoles[first..min(span.until - summary.first_id, consoles.size)]
      if part.find_last_where(console => console == span.console) is some(at) {
        found[span] = summary.first_id + first + at
      }
    }
  }

  found
}
