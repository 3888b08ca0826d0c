// What a console's sessions are, in README.md's terms. It looks at all the events at once, and
// doesn't mention batches or runs, so the answer can't depend on them.
part of sessions

// A console's events so far. It has no more to come before `clock`.
pub spec data History { console: Size, events: List<Signal>, clock: Moment }

pub spec fn History.with_event(self, next: Signal) -> History {
  History { console: @console, events: @events + [next], clock: next.sighting.mark.time }
}

pub spec fn History.until(self, now: Moment) -> History {
  History { ..self, clock: max(@clock, now) }
}

// The event is this console's, and keeps the promise that its clock made.
pub spec fn History.can_take(self, next: Signal) -> Bool {
  next.console == @console and next.sighting.mark.time >= @clock
}

// A history, and those of its sessions that a Splitter has handed over as finished.
pub spec data Past { history: History, saved: List<Session> }

pub spec fn Past.is_empty(self) -> Bool { @history.events.is_empty() and @saved.is_empty() }

pub spec fn Past.with_event(self, next: Signal, added: [Session]) -> Past {
  Past { history: @history.with_event(next), saved: @saved + added }
}

pub spec fn Past.until(self, now: Moment, added: [Session]) -> Past {
  Past { history: @history.until(now), saved: @saved + added }
}

// There's one session for each event that begins one, in their order, and there are no others.
pub spec fn are_sessions(found: [Session], query: Query, history: History) -> Bool {
  firsts = beginnings(query, history, history.events.size)
  found.size == firsts.size
    and every n, session in found { is_session(session, query, history, firsts[n]) }
}

// The positions where sessions begin, among the first `count` events.
spec fn beginnings(query: Query, history: History, count: Int) -> [Int] {
  if count <= 0 { return [] }

  earlier = beginnings(query, history, count - 1)
  if begins_at(query, history, count - 1) { earlier + [count - 1] } else { earlier }
}

// A session begins with a start event. If the query lists none, it begins with the console's first
// event, or the first after a boundary.
spec fn begins_at(query: Query, history: History, at: Int) -> Bool {
  event = history.events.get(at) else return false
  event.is_start
    or (query.session.start.is_empty()
      and (at == 0 or boundary_after(query, history, at - 1) is not none))
}

// What makes this event the last of its session, if anything does yet.
spec fn boundary_after(query: Query, history: History, at: Int) -> Ending? {
  event = history.events.get(at) else return none
  mark = event.sighting.mark
  if event.is_end { return :ended(mark) }

  next = history.events.get(at + 1)
  silence = (next?.sighting.mark.time else history.clock) - mark.time
  if query.session.idle is some(idle) and silence > idle { return :idle(mark) }

  if next is some(start) and start.is_start { :restarted(start.sighting.mark) } else { none }
}

spec fn is_session(session: Session, query: Query, history: History, first: Int) -> Bool {
  opaque

  any last in first..history.events.size { runs_between(session, query, history, first, last) }
}

// The session runs to its first boundary, and is pending just if it has met none. Its own events
// are in order, and its chain is the furthest valid one among them.
spec fn runs_between(
  session: Session,
  query: Query,
  history: History,
  first: Int,
  last: Int,
) -> Bool {
  0 <= first <= last < history.events.size
    and session.console == history.console
    and session.first == history.events[first].sighting.mark
    and (every at in first..last { boundary_after(query, history, at) is none })
    and session.ending == boundary_after(query, history, last)
    and (session.ending is not none or last == history.events.size - 1)
    and attempts.is_in_order(sightings(history.events[first..last + 1]))
    and attempts.is_furthest(
      session.chain,
      sightings(history.events[first..last + 1]),
      query.within,
    )
}

spec fn sightings(events: [Signal]) -> [Sighting] { events.map(event => event.sighting) }

pub spec fn of_console(all: [Session], console: Size) -> [Session] {
  all.filter(session => session.console == console)
}

// Whatever past the splitter was right for, it's now right for that and this event.
pub spec fn takes_event(
  query: Query,
  before: Splitter,
  after: Splitter,
  next: Signal,
  added: [Session],
) -> Bool {
  every past: Past {
    if past.history.can_take(next) and before.has_split(query, past) {
      after.has_split(query, past.with_event(next, added))
    }
  }
}

// The same, for a silence until `now`.
pub spec fn takes_clock(
  query: Query,
  before: Splitter,
  after: Splitter,
  console: Size,
  now: Moment,
  added: [Session],
) -> Bool {
  every past: Past {
    if past.history.console == console and before.has_split(query, past) {
      after.has_split(query, past.until(now, added))
    }
  }
}

// Nothing has changed for any other console.
pub spec fn leaves_others(before: Splitter, after: Splitter, console: Size) -> Bool {
  every other: Size {
    other == console or after.open.get(other) == before.open.get(other)
  }
}

// The sessions that had finished are as they were, and any new one is this console's, and finished.
pub spec fn only_adds(before: [Session], after: [Session], console: Size) -> Bool {
  before.is_prefix_of(after) and every session in after[before.size..] {
    session.console == console and session.ending is not none
  }
}

// A clock can go back if that reopens no saved session. The saved and open sessions are then right
// for the earlier clock, as if it had never been later, so the next run can carry on from there.
pub proof fn clock_can_go_back(splitter: Splitter, query: Query, past: Past, clock: Moment) {
  require splitter.has_split(query, past), clock <= past.history.clock
  require every session in past.saved { not session.reopens_at(query, clock) }
  claim splitter.has_split(query, Past { ..past, history: History { ..past.history, clock } })

  earlier_agrees(splitter.open.get(past.history.console), past.saved, query, past.history, clock)
}

// Of its console's events, those in a session's span are just its own. So they leave out the start
// that restarts it, and any event between sessions.
pub proof fn ids_cover_own_events(
  session: Session,
  query: Query,
  history: History,
  first: Int,
  last: Int,
  next_id: Size,
) {
  require runs_between(session, query, history, first, last)
  require attempts.is_in_order(sightings(history.events))
  require every event in history.events { event.sighting.mark.id < next_id }
  claim session.span(next_id).console == history.console
  claim every at, event in history.events {
    session.span(next_id).has(event.sighting.mark.id) == (first <= at <= last)
  }
}
