// The part of a report that says where sessions stopped, with examples of their events.
import time
import unicode
import ./funnel { Stops, Place, Tally }
import ./lookup
import ./manifest { Manifest }
import ./query { Query }
import ./report { safe, seconds, step_title }
import ./segment { Row }
import ./sessions { Session, Span }
import ./store { Store }

const max_consoles_named = 5

// The ids of the events that an example shows, each with the parts that it played.
type Story = Map<Size, List<Text>>

// The places are in the order of the steps, with the commonest first at each, and pending last.
pub fn describe(store: Store, query: Query, tally: Tally) -> Text {
  places = tally.places.keys().sorted_by(
    place => (
      place.outcome is :pending,
      place.steps,
      -tally.places[place].count(),
      heading(query, place),
    )
  )

  // The examples' events are read together, since most of them share a few indexes.
  examples = tally.places.values().flat_map(stops => stops.examples())
  last_heard =
    lookup.last_id_per_span(store, examples.map(session => heard_span(store.manifest, session)))
  stories = Map.of(
    examples,
    session => (
      session.first.id,
      story(session, last_heard.get(heard_span(store.manifest, session))),
    ),
  )
  events = lookup.rows_by_id(store, stories.values().flat_map(told => told.keys()))

  var out = ""
  for place in places {
    stops = tally.places[place]
    out.add("\n{heading(query, place)}: {stops.count().with_noun("session", "sessions")}\n")
    out.add("  on {busiest_consoles(store.manifest, stops)}\n")
    for session in stops.examples() {
      out.add(example(store.manifest, session, stories[session.first.id], events))
    }
  }

  out
}

fn heading(query: Query, place: Place) -> Text {
  step = "step {step_title(query, place.steps)}"
  match place.outcome {
    :complete => "Reached every step"
    :disqualified(at) => "Stopped at {step}, disqualified by {safe(query.disqualify[at].label())}"
    :late => "Stopped at {step}, the next came after {time.format_duration(query.within)}"
    :idle => "Stopped at {step}, then went silent"
    :restarted => "Stopped at {step}, then restarted"
    :ended => "Stopped at {step}, then ended"
    :pending => "Pending at {step}"
  }
}

fn busiest_consoles(manifest: Manifest, stops: Stops) -> Text {
  counts = stops.by_console
    .map((console, count) => (safe(manifest.consoles[console].name), count))
    .sorted_by(((name, count)) => (-count, name[..]))
  named = counts.first_items(max_consoles_named)
    .map(((name, count)) => "{name} ({count.with_commas()})")
    .join(", ")
  if counts.size > max_consoles_named {
    "{named} and {counts.size - max_consoles_named} more"
  } else {
    named
  }
}

fn example(manifest: Manifest, session: Session, told: Story, events: Map<Size, Row>) -> Text {
  var rows = List<List<Text>>()
  for id in told.keys().sorted() {
    row = events[id]
    rows.push([
      "+{seconds(row.time - session.first.time)}",
      told[id].join(", "),
      safe("{row.kind} {row.fields}"),
    ])
  }

  console = safe(manifest.consoles[session.console].name)
  var out = "  {console}, began {time.format(session.first.time)}\n"
  for line in unicode.format_table(rows, [:right, :left, :left]).lines() {
    out.add("    {line.trim_end()}\n")
  }

  out
}

// A session's events, apart from the one that ended it.
fn heard_span(manifest: Manifest, session: Session) -> Span {
  span = session.span(manifest.event_count())
  if session.ending is some(:ended(end)) { Span { ..span, until: end.id } } else { span }
}

fn story(session: Session, last_heard: Size?) -> Story {
  var roles: Story = Map()
  for at, mark in session.chain { roles.get_or_insert(mark.id, []).push("step {at + 1}") }

  match session.obstacle {
    some(:disqualified(_, mark)) => roles.get_or_insert(mark.id, []).push("disqualifies")
    some(:late(mark)) => roles.get_or_insert(mark.id, []).push("too late")
    none => {}
  }

  // The last thing that a board said is often the best clue, even if the query doesn't name it.
  if last_heard is some(id) { roles.get_or_insert(id, []).push("last heard") }

  match session.ending {
    some(:restarted(mark)) => roles.get_or_insert(mark.id, []).push("restart")
    some(:ended(mark)) => roles.get_or_insert(mark.id, []).push("end")
    some(:idle(_)) | none => {}
  }

  roles
}
