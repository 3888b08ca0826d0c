// Divides each console's events into sessions, and follows the attempts in those that are open.
import bytes { Bytes }
import ./attempts { Mark, Obstacle, Sighting, Tracker }
import ./query { Query }

// An event, and all that it means to a query.
pub data Signal { console: Size, sighting: Sighting, is_start: Bool = false, is_end: Bool = false }

pub type Ending =
  | restarted(Mark)  // by this start event, which belongs to the next session
  | ended(Mark)      // by this end event
  | idle(Mark)       // by the silence after this event

pub data Session {
  console: Size,
  first: Mark,
  chain: List<Mark>,  // an event for each step that it reached
  obstacle: Obstacle?,
  ending: Ending?,  // none while it's pending
}

pub Session is Bytes

pub data OpenSession { first: Mark, last: Mark, tracker: Tracker }

pub data Splitter { open: Map<Size, OpenSession> = Map() }

// Takes the next event of a console. A query with an idle time or without start events has to be
// given them all, and any other just those that match one of its patterns.
pub fn Splitter.observe(edit self, query: Query, signal: Signal, edit finished: List<Session>) {
  console = signal.console
  mark = signal.sighting.mark
  @pass_time(query, console, mark.time, edit finished)
  if signal.is_start { @finish(console, :restarted(mark), edit finished) }
  if (signal.is_start or query.session.start.is_empty()) and not @open.has(console) {
    @open[console] = OpenSession { first: mark, last: mark, tracker: Tracker.new() }
  }

  edit session = @open.get(console) else return
  session.last = mark
  session.tracker.observe(signal.sighting, query.within)
  if signal.is_end { @finish(console, :ended(mark), edit finished) }
}

// Takes the news that a console has no more events before `now`.
pub fn Splitter.pass_time(
  edit self,
  query: Query,
  console: Size,
  now: Moment,
  edit finished: List<Session>,
) {
  idle = query.session.idle else return
  session = @open.get(console) else return
  if now - session.last.time > idle { @finish(console, :idle(session.last), edit finished) }
}

fn Splitter.finish(edit self, console: Size, ending: Ending, edit finished: List<Session>) {
  if @open.swap_remove(console) is some(session) { finished.push(session.summary(console, ending)) }
}

pub fn Splitter.pending(self) -> List<Session> {
  @open.map((console, session) => session.summary(console, none))
}

fn OpenSession.summary(self, console: Size, ending: Ending?) -> Session {
  Session { console, first: @first, chain: @tracker.best, obstacle: @tracker.obstacle, ending }
}
