// Divides each console's events into sessions, and follows the attempts in those that are open.
// sessions_spec.stet says what the sessions are. The claims here follow a Splitter's life: a new
// one `has_split` no events, each method keeps that true, and so `pending` completes the answer.
part sessions_spec, sessions_proof, sessions_run

import bytes { Bytes }
import ./attempts { Mark, Obstacle, Sighting, Tracker }
import ./query { Query }

// An event, and all that it means to a query.
pub data Signal { console: Size, sighting: Sighting, is_start: Bool = false, is_end: Bool = false }

pub type Ending =
  | restarted(Mark)  // by this start event, which belongs to the next session
  | ended(Mark)      // by this end event
  | idle(Mark)       // by the silence after this event

pub data Session {
  console: Size,
  first: Mark,
  chain: List<Mark>,  // an event for each step that it reached
  obstacle: Obstacle?,
  ending: Ending?,  // none while it's pending
}

pub Session is Bytes

// One console's events among the ids `from..until`.
pub data Span { console: Size, from: Size, until: Size }

pub fn Span.has(self, id: Size) -> Bool { @from <= id < @until }

// Its own events. `next_id` is the first event that its query hasn't seen.
pub fn Session.span(self, next_id: Size) -> Span {
  until = match @ending {
    some(:restarted(mark)) => mark.id
    some(:ended(mark) | :idle(mark)) => mark.id + 1
    none => next_id
  }

  Span { console: @console, from: @first.id, until }
}

// Whether the silence that finished it would be too short, if its console's clock went back to
// this.
pub fn Session.reopens_at(self, query: Query, clock: Moment) -> Bool {
  @ending is some(:idle(last)) and query.session.idle is some(idle) and clock - last.time <= idle
}

pub data OpenSession { first: Mark, last: Mark, tracker: Tracker }

pub type Splitter { open: Map<Size, OpenSession> = Map() }

pub Splitter is Bytes

pub fn Splitter.new() -> Splitter {
  claim every query: Query {
    every past: Past {
      if past.is_empty() { result.has_split(query, past) }
    }
  }

  Splitter {}
}

// Takes the next event of a console. A query with an idle time or without start events has to be
// given them all, and any other just those that match one of its patterns.
pub fn Splitter.observe(edit self, query: Query, signal: Signal, edit finished: List<Session>) {
  claim leaves_others(old self, self, signal.console)
  claim only_adds(old finished, finished, signal.console)
  claim takes_event(query, old self, self, signal, finished[(old finished).size..])

  console = signal.console
  mark = signal.sighting.mark
  @pass_time(query, console, mark.time, edit finished)
  spec waited = @open.get(console)
  spec idled = finished

  if signal.is_start { @finish(console, :restarted(mark), edit finished) }
  @join(query, signal)
  spec joined = @open.get(console)
  if signal.is_end { @finish(console, :ended(mark), edit finished) }

  spec change = Change { before: waited, after: @open.get(console), added: finished[idled.size..] }
  prove every past: Past {
    if past.history.can_take(signal) and (old self).has_split(query, past) {
      @has_split(query, past.with_event(signal, finished[(old finished).size..]))
    }
  } by {
    now = past.until(mark.time, idled[(old finished).size..])
    event_agrees(change, joined, now.saved, query, now.history, signal)
  }
}

// Gives an event to its console's open session, or to a new one if it begins one.
fn Splitter.join(edit self, query: Query, signal: Signal) {
  proved require not (signal.is_start and @open.has(signal.console))
  claim leaves_others(old self, self, signal.console)
  claim has_joined((old @open).get(signal.console), @open.get(signal.console), query, signal)

  mark = signal.sighting.mark
  if edit @open.get(signal.console) is some(session) {
    // The proof of the chain rests on this, and not on what the files hold.
    if not mark.is_after(session.last) { panic("a console's events are stored in order") }

    session.last = mark
    session.tracker.observe(signal.sighting, query.within)
  } else if signal.is_start or query.session.start.is_empty() {
    var tracker = Tracker.new()
    tracker.observe(signal.sighting, query.within)
    @open[signal.console] = OpenSession { first: mark, last: mark, tracker }
  }
}

// Takes the news that a console has no more events before `now`.
pub fn Splitter.pass_time(
  edit self,
  query: Query,
  console: Size,
  now: Moment,
  edit finished: List<Session>,
) {
  claim leaves_others(old self, self, console)
  claim only_adds(old finished, finished, console)
  claim takes_clock(query, old self, self, console, now, finished[(old finished).size..]) by {
    waiting_takes_clock(query, old self, self, console, now, finished[(old finished).size..])
  }

  idle = query.session.idle else return
  session = @open.get(console) else return
  if now - session.last.time > idle { @finish(console, :idle(session.last), edit finished) }
}

fn Splitter.finish(edit self, console: Size, ending: Ending, edit finished: List<Session>) {
  claim leaves_others(old self, self, console), @open.get(console) is none
  claim only_adds(old finished, finished, console)
  claim if (old @open).get(console) is some(session) {
    finished == old finished + [session.summary(console, ending)]
  } else {
    finished == old finished
  }

  if @open.swap_remove(console) is some(session) { finished.push(session.summary(console, ending)) }
}

pub fn Splitter.pending(self) -> List<Session> {
  claim every session in result { session.ending is none }
  claim every query: Query {
    every past: Past {
      own = of_console(result, past.history.console)
      if @has_split(query, past) { are_sessions(past.saved + own, query, past.history) }
    }
  } by {
    pending_completes(self, result, query, past)
  }

  @open.map((console, session) => session.summary(console, none))
}

fn OpenSession.summary(self, console: Size, ending: Ending?) -> Session {
  Session { console, first: @first, chain: @tracker.best(), obstacle: @tracker.obstacle, ending }
}
