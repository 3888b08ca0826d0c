// The proof that a Splitter, which sees each event once, finds the sessions of sessions_spec.stet.
part of sessions

// The splitter has been given just this history of the console, and has finished just these
// sessions.
pub spec fn Splitter.has_split(self, query: Query, past: Past) -> Bool {
  agrees(@open.get(past.history.console), past.saved, query, past.history)
}

spec fn agrees(open: OpenSession?, saved: [Session], query: Query, history: History) -> Bool {
  opaque

  count = history.events.size
  firsts = beginnings(query, history, count)
  are_finished(saved, query, history, firsts)
    and if open is some(session) {
      firsts.size == saved.size + 1 and is_open(session, query, history, firsts[saved.size])
    } else {
      firsts.size == saved.size
        and if query.session.start.is_empty() {
          count == 0 or boundary_after(query, history, count - 1) is not none
        }
    }
}

spec fn are_finished(saved: [Session], query: Query, history: History, firsts: [Int]) -> Bool {
  saved.size <= firsts.size and every n, session in saved {
    session.ending is not none and is_session(session, query, history, firsts[n])
  }
}

// The session has followed the events from `first` to `last`, with no boundary between them.
spec fn holds(open: OpenSession, query: Query, history: History, first: Int, last: Int) -> Bool {
  0 <= first <= last < history.events.size
    and open.first == history.events[first].sighting.mark
    and open.last == history.events[last].sighting.mark
    and (every at in first..last { boundary_after(query, history, at) is none })
    and attempts.has_followed(
      open.tracker,
      sightings(history.events[first..last + 1]),
      query.within,
    )
}

spec fn is_open(open: OpenSession, query: Query, history: History, first: Int) -> Bool {
  last = history.events.size - 1
  holds(open, query, history, first, last) and boundary_after(query, history, last) is none
}

// `later` carries on from `history`, and keeps the promise that its clock made.
spec fn continues(history: History, later: History) -> Bool {
  later.console == history.console
    and history.events.is_prefix_of(later.events)
    and history.clock
      <= (later.events.get(history.events.size)?.sighting.mark.time else later.clock)
}

proof fn boundaries_stay(query: Query, history: History, later: History) {
  require continues(history, later)
  claim every at in 0..history.events.size {
    if at < history.events.size - 1 or boundary_after(query, history, at) is not none {
      boundary_after(query, later, at) == boundary_after(query, history, at)
    }
  }
}

proof fn beginnings_stay(query: Query, history: History, later: History, count: Int) {
  require continues(history, later), count <= history.events.size
  claim beginnings(query, later, count) == beginnings(query, history, count)

  if count > 0 { beginnings_stay(query, history, later, count - 1) }
}

// A finished session is still right, whatever comes after it.
proof fn session_stays(
  session: Session,
  query: Query,
  history: History,
  later: History,
  first: Int,
) {
  require continues(history, later),
    session.ending is not none,
    is_session(session, query, history, first)
  claim is_session(session, query, later, first)

  prove every last in first..history.events.size {
    if runs_between(session, query, history, first, last) {
      is_session(session, query, later, first)
    }
  } by {
    boundaries_stay(query, history, later)
    prove later.events[first..last + 1] == history.events[first..last + 1]
  }
}

proof fn finished_stay(
  saved: [Session],
  query: Query,
  history: History,
  later: History,
  firsts: [Int],
) {
  require continues(history, later), are_finished(saved, query, history, firsts)
  claim are_finished(saved, query, later, firsts)

  prove every n, session in saved { is_session(session, query, later, firsts[n]) } by {
    session_stays(session, query, history, later, firsts[n])
  }
}

spec fn summarizes(session: Session, open: OpenSession, console: Size, ending: Ending?) -> Bool {
  session.console == console
    and session.first == open.first
    and session.chain == open.tracker.best()
    and session.ending == ending
}

proof fn summary_is_session(
  session: Session,
  open: OpenSession,
  query: Query,
  history: History,
  first: Int,
  last: Int,
) {
  require holds(open, query, history, first, last)
  require summarizes(session, open, history.console, boundary_after(query, history, last))
  require session.ending is not none or last == history.events.size - 1
  claim is_session(session, query, history, first)

  // The tracker has followed just this session's events, so the proof about chains applies to them.
  attempts.best_is_furthest(open.tracker, sightings(history.events[first..last + 1]), query.within)
}

// What one call did to a console's open session, and the sessions that it finished.
spec data Change { before: OpenSession?, after: OpenSession?, added: List<Session> }

spec fn has_waited(change: Change, query: Query, console: Size, now: Moment) -> Bool {
  if change.before is some(open)
      and query.session.idle is some(idle)
      and now - open.last.time > idle {
    change.after is none
      and change.added.size == 1
      and summarizes(change.added[0], open, console, :idle(open.last))
  } else {
    change.after == change.before and change.added.is_empty()
  }
}

proof fn waiting_agrees(
  change: Change,
  saved: [Session],
  query: Query,
  history: History,
  now: Moment,
) {
  require agrees(change.before, saved, query, history),
    has_waited(change, query, history.console, now)
  claim agrees(change.after, saved + change.added, query, history.until(now))

  later = history.until(now)
  count = history.events.size
  firsts = beginnings(query, history, count)
  finished_stay(saved, query, history, later, firsts)
  if change.before is some(open) and change.after is none {
    summary_is_session(change.added[0], open, query, later, firsts[saved.size], count - 1)
  }
}

proof fn waiting_takes_clock(
  query: Query,
  before: Splitter,
  after: Splitter,
  console: Size,
  now: Moment,
  added: [Session],
) {
  spec change = Change { before: before.open.get(console), after: after.open.get(console), added }

  require has_waited(change, query, console, now)

  claim takes_clock(query, before, after, console, now, added)

  prove every past: Past {
    if past.history.console == console and before.has_split(query, past) {
      after.has_split(query, past.until(now, added))
    }
  } by {
    waiting_agrees(change, past.saved, query, past.history, now)
  }
}

// `joined` is the session that the event belongs to, if any, just after it has taken the event.
spec fn has_joined(before: OpenSession?, joined: OpenSession?, query: Query, next: Signal) -> Bool {
  mark = next.sighting.mark
  if before is some(open) and not next.is_start {
    joined is some(session)
      and mark.is_after(open.last)
      and (session.first, session.last) == (open.first, mark)
      and attempts.has_observed(open.tracker, session.tracker, next.sighting, query.within)
  } else if next.is_start or query.session.start.is_empty() {
    joined is some(session)
      and (session.first, session.last) == (mark, mark)
      and attempts.has_observed(Tracker.new(), session.tracker, next.sighting, query.within)
  } else {
    joined is none
  }
}

// A start event has finished the session before it, and then an end event has finished its own.
spec fn has_closed(change: Change, joined: OpenSession?, next: Signal) -> Bool {
  mark = next.sighting.mark
  restarts = if next.is_start and change.before is not none { 1 } else { 0 }
  ends = if next.is_end and joined is not none { 1 } else { 0 }
  change.added.size == restarts + ends
    and (if next.is_start and change.before is some(open) {
      summarizes(change.added[0], open, next.console, :restarted(mark))
    })
    and if next.is_end and joined is some(open) {
      change.after is none and summarizes(change.added[restarts], open, next.console, :ended(mark))
    } else {
      change.after == joined
    }
}

proof fn new_session_holds(session: OpenSession, query: Query, history: History, next: Signal) {
  require session.first == next.sighting.mark, session.last == next.sighting.mark
  require attempts.has_observed(Tracker.new(), session.tracker, next.sighting, query.within)
  claim holds(session, query, history.with_event(next), history.events.size, history.events.size)

  // A new tracker carries nothing over from the session before.
  attempts.follows_nothing(query.within)
}

proof fn longer_session_holds(
  open: OpenSession,
  session: OpenSession,
  query: Query,
  history: History,
  next: Signal,
  first: Int,
) {
  require is_open(open, query, history, first), history.clock == next.sighting.mark.time
  require not next.is_start, has_joined(open, session, query, next)
  claim holds(session, query, history.with_event(next), first, history.events.size)
  claim not begins_at(query, history.with_event(next), history.events.size)

  count = history.events.size
  heard = sightings(history.events[first..count])
  attempts.follows_next(open.tracker, session.tracker, heard, next.sighting, query.within)
}

proof fn event_agrees(
  change: Change,
  joined: OpenSession?,
  saved: [Session],
  query: Query,
  history: History,
  next: Signal,
) {
  require agrees(change.before, saved, query, history)
  require history.console == next.console, history.clock == next.sighting.mark.time
  require has_joined(change.before, joined, query, next), has_closed(change, joined, next)
  claim agrees(change.after, saved + change.added, query, history.with_event(next))

  later = history.with_event(next)
  count = history.events.size
  firsts = beginnings(query, history, count)
  beginnings_stay(query, history, later, count)
  finished_stay(saved, query, history, later, firsts)
  if next.is_start and change.before is some(open) {
    summary_is_session(change.added[0], open, query, later, firsts[saved.size], count - 1)
  }

  is_new = joined is not none and (next.is_start or change.before is none)
  if joined is some(session) {
    first = if is_new { count } else { firsts[saved.size] }
    if not is_new and change.before is some(open) {
      longer_session_holds(open, session, query, history, next, first)
    } else {
      new_session_holds(session, query, history, next)
    }
  }
}

proof fn only_match(all: [Session], console: Size, at: Int) {
  require every n, session in all { (session.console == console) == (n == at) }
  claim of_console(all, console) == if 0 <= at < all.size { [all[at]] } else { [] }

  if all.size > 0 { only_match(all[..all.size - 1], console, at) }
}

proof fn pending_completes(splitter: Splitter, pending: [Session], query: Query, past: Past) {
  require pending.size == splitter.open.size
  require every n, entry in splitter.open.entry_list() {
    summarizes(pending[n], entry.value, entry.key, none)
  }

  claim if splitter.has_split(query, past) {
    are_sessions(past.saved + of_console(pending, past.history.console), query, past.history)
  }

  history = past.history
  at = splitter.open.entry_list().find_where(entry => entry.key == history.console) else -1
  only_match(pending, history.console, at)
  if splitter.has_split(query, past) and splitter.open.get(history.console) is some(open) {
    count = history.events.size
    first = beginnings(query, history, count)[past.saved.size]
    summary_is_session(pending[at], open, query, history, first, count - 1)
  }
}

proof fn session_goes_back(
  session: Session,
  query: Query,
  history: History,
  clock: Moment,
  first: Int,
) {
  require is_session(session, query, history, first), session.ending is not none
  require clock <= history.clock, not session.reopens_at(query, clock)
  claim is_session(session, query, History { ..history, clock }, first)
}

proof fn none_begins_after_last(query: Query, history: History, count: Int) {
  claim every at in 0..count {
    if begins_at(query, history, at) {
      beginnings(query, history, count).last() is some(last) and at <= last
    }
  }

  if count > 0 { none_begins_after_last(query, history, count - 1) }
}

proof fn earlier_agrees(
  open: OpenSession?,
  saved: [Session],
  query: Query,
  history: History,
  clock: Moment,
) {
  require agrees(open, saved, query, history), clock <= history.clock
  require every session in saved { not session.reopens_at(query, clock) }
  claim agrees(open, saved, query, History { ..history, clock })

  earlier = History { ..history, clock }
  count = history.events.size
  firsts = beginnings(query, history, count)
  prove every n, session in saved { is_session(session, query, earlier, firsts[n]) } by {
    session_goes_back(session, query, history, clock, firsts[n])
  }

  // Without start events, the last session takes in the last event, which so keeps its boundary.
  none_begins_after_last(query, earlier, count)
}
