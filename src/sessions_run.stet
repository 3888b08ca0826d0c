// Extends the proof from one call of a Splitter to a whole run, in which consoles take turns.
part of sessions

// A run gives a splitter these events, and then each console's clock, and logs these sessions.
pub spec data Run { events: List<Signal>, clocks: List<Moment>, logged: List<Session> }

pub spec fn History.with_events(self, events: [Signal]) -> History {
  claim result.console == @console
  claim result.events == @events + events.filter(event => event.console == @console)

  last = events.last() else return self
  earlier = @with_events(events[..events.size - 1])
  if last.console == @console { earlier.with_event(last) } else { earlier }
}

// None of this console's events is earlier than its clock was when it came.
pub spec fn History.can_take_all(self, events: [Signal]) -> Bool {
  last = events.last() else return true
  earlier = events[..events.size - 1]
  @can_take_all(earlier) and (last.console != @console or @with_events(earlier).can_take(last))
}

pub spec fn Past.with_run(self, run: Run) -> Past {
  heard = @history.with_events(run.events)
  Past {
    history: if run.clocks.get(@history.console) is some(clock) {
      heard.until(clock)
    } else {
      heard
    },
    saved: @saved + of_console(run.logged, @history.console),
  }
}

// For any console, if the splitter and the log were right before the run, they're right after it.
pub spec fn is_right_run(run: Run, query: Query, before: Splitter, after: Splitter) -> Bool {
  opaque

  every past: Past { carries_on(run, query, before, after, past) }
}

spec fn carries_on(run: Run, query: Query, before: Splitter, after: Splitter, past: Past) -> Bool {
  if before.has_split(query, past) and past.history.can_take_all(run.events) {
    after.has_split(query, past.with_run(run))
  }
}

proof fn added_to_one_console(before: [Session], after: [Session], console: Size, other: Size) {
  require only_adds(before, after, console)
  claim of_console(after[before.size..], other)
    == if other == console { after[before.size..] } else { [] }
}

pub proof fn run_begins(query: Query, splitter: Splitter) {
  claim is_right_run(Run { events: [], clocks: [], logged: [] }, query, splitter, splitter)
}

pub proof fn run_takes_event(
  run: Run,
  query: Query,
  start: Splitter,
  before: Splitter,
  after: Splitter,
  next: Signal,
  added: [Session],
) {
  require is_right_run(run, query, start, before), run.clocks.is_empty()
  require leaves_others(before, after, next.console), only_adds([], added, next.console)
  require takes_event(query, before, after, next, added)
  claim is_right_run(
    Run { ..run, events: run.events + [next], logged: run.logged + added },
    query,
    start,
    after,
  )

  longer = Run { ..run, events: run.events + [next], logged: run.logged + added }
  prove every past: Past { carries_on(longer, query, start, after, past) } by {
    added_to_one_console([], added, next.console, past.history.console)
    prove carries_on(run, query, start, before, past)
  }
}

pub proof fn run_takes_clock(
  run: Run,
  query: Query,
  start: Splitter,
  before: Splitter,
  after: Splitter,
  console: Size,
  now: Moment,
  added: [Session],
) {
  require is_right_run(run, query, start, before), run.clocks.size == console
  require leaves_others(before, after, console), only_adds([], added, console)
  require takes_clock(query, before, after, console, now, added)
  claim is_right_run(
    Run { ..run, clocks: run.clocks + [now], logged: run.logged + added },
    query,
    start,
    after,
  )

  longer = Run { ..run, clocks: run.clocks + [now], logged: run.logged + added }
  prove every past: Past { carries_on(longer, query, start, after, past) } by {
    added_to_one_console([], added, console, past.history.console)
    prove carries_on(run, query, start, before, past)
  }
}

// Their ids rise, within `from..until`.
pub spec fn are_between(events: [Signal], from: Int, until: Int) -> Bool {
  (every event in events { from <= event.sighting.mark.id < until })
    and every n in 1..events.size { events[n - 1].sighting.mark.id < events[n].sighting.mark.id }
}

// A run that's under way.
pub type Runner {
  pub readonly query: Query,
  pub readonly splitter: Splitter,
  pub readonly first_id: Size,
  next_id: Size,
  pub readonly end_id: Size,
  finished: List<Session>,  // those that haven't been taken yet
  pub readonly start: ProofOnly<Splitter>,
  pub readonly run: ProofOnly<Run>,
  pub readonly taken: ProofOnly<List<Session>>,
}
  claim is_right_run(@run, @query, @start, @splitter)
  claim @run.logged == @taken + @finished
  claim @first_id <= @next_id and are_between(@run.events, @first_id, min(@next_id, @end_id))

// It will take events with ids in `first_id..end_id`.
pub fn Runner.new(query: Query, splitter: Splitter, first_id: Size, end_id: Size) -> Runner {
  proof run_begins(query, splitter)
  Runner {
    query,
    splitter,
    first_id,
    next_id: first_id,
    end_id,
    finished: [],
    start: proof_only(splitter),
    run: proof_only(Run { events: [], clocks: [], logged: [] }),
    taken: proof_only([]),
  }
}

pub fn Runner.observe(edit self, signal: Signal) {
  proved require @run.clocks.is_empty()
  claim @run.events == old @run.events + [signal], @run.clocks.is_empty()

  id = signal.sighting.mark.id
  if not @next_id <= id < @end_id { panic("a scan gives new events, in the order of their ids") }

  @next_id = id + 1
  @splitter.observe(@query, signal, edit @finished)

  spec added = @finished[(old @finished).size..]
  proof run_takes_event(@run, @query, @start, old @splitter, @splitter, signal, added)
  @run = proof_only(Run { ..@run, events: @run.events + [signal], logged: @run.logged + added })
}

// The consoles' clocks come after all the events, in the order of their numbers.
pub fn Runner.pass_time(edit self, console: Size, now: Moment) {
  proved require console == @run.clocks.size
  claim @run.events == old @run.events, @run.clocks == old @run.clocks + [now]

  @splitter.pass_time(@query, console, now, edit @finished)

  spec added = @finished[(old @finished).size..]
  proof run_takes_clock(@run, @query, @start, old @splitter, @splitter, console, now, added)
  @run = proof_only(Run { ..@run, clocks: @run.clocks + [now], logged: @run.logged + added })
}

pub fn Runner.take_finished(edit self) -> List<Session> {
  claim @taken == old @taken + result, @taken == @run.logged

  @taken = proof_only(@taken + @finished)
  replace(edit @finished, [])
}
