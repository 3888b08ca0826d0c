// Counts how many sessions reached each step, and sorts them by the place where they stopped.
import ./sessions { Session }

// `reached[n]` is the number of sessions that reached at least n steps, so `reached[0]` is all.
pub type Funnel { pub readonly reached: List<Int> }
  // Counts never rise along the sequence.
  claim every n in 1..@reached.size { @reached[n] <= @reached[n - 1] }

fn Funnel.new(step_count: Size) -> Funnel {
  claim result.reached.size == step_count + 1 and result.reached.all(count => count == 0)

  Funnel { reached: List.filled(step_count + 1, 0) }
}

fn Funnel.add(edit self, steps: Size) {
  require steps < @reached.size
  claim counts_once(old self, self, steps)

  for n in 0..steps + 1 { @reached[n] += 1 }
}

// One more session has reached each step up to this one, and no more have reached any other.
spec fn counts_once(before: Funnel, after: Funnel, steps: Int) -> Bool {
  after.reached.size == before.reached.size and every n in 0..after.reached.size {
    after.reached[n] == before.reached[n] + if n <= steps { 1 } else { 0 }
  }
}

// The number of sessions that got exactly this far.
pub fn Funnel.stopped_at(self, steps: Size) -> Int {
  require steps < @reached.size

  if steps == @reached.size - 1 { @reached[steps] } else { @reached[steps] - @reached[steps + 1] }
}

// How far some sessions got.
pub type Counts {
  pub readonly step_count: Size,
  pub readonly finished: Funnel,
  pub readonly pending: Funnel,
  pub readonly counted: ProofOnly<List<Session>> = proof_only([]),
}
  claim are_counts_of(@finished, @counted, @step_count, is_pending: false)
  claim are_counts_of(@pending, @counted, @step_count, is_pending: true)

// Each count is the number of these sessions, finished or pending, that got at least that far.
spec fn are_counts_of(
  funnel: Funnel,
  sessions: [Session],
  step_count: Int,
  is_pending: Bool,
) -> Bool {
  funnel.reached.size == step_count + 1
    and (every session in sessions { session.chain.size <= step_count })
    and every n, count in funnel.reached { count == reaching(sessions, n, is_pending) }
}

spec fn reaching(sessions: [Session], steps: Int, is_pending: Bool) -> Int {
  sessions.count(session => (session.ending is none) == is_pending and session.chain.size >= steps)
}

// The report's `stopped` and `pending` columns have each session once, at its furthest step.
pub proof fn each_session_stops_once(counts: Counts, steps: Size) {
  require steps < counts.finished.reached.size
  claim counts.finished.stopped_at(steps)
    == counts.counted.count(session => session.ending is not none and session.chain.size == steps)
  claim counts.pending.stopped_at(steps)
    == counts.counted.count(session => session.ending is none and session.chain.size == steps)
}

pub fn Counts.new(step_count: Size) -> Counts {
  claim result.counted.is_empty()

  Counts { step_count, finished: Funnel.new(step_count), pending: Funnel.new(step_count) }
}

pub fn Counts.add(edit self, session: Session) {
  // A session counts once, at its furthest step, and an open one counts only as pending.
  claim if session.ending is none {
    counts_once(old @pending, @pending, session.chain.size) and @finished == old @finished
  } else {
    counts_once(old @finished, @finished, session.chain.size) and @pending == old @pending
  }

  claim @counted == old @counted + [session]

  @counted = proof_only(@counted + [session])
  steps = session.chain.size
  if session.ending is none { @pending.add(steps) } else { @finished.add(steps) }
}

pub type Outcome =
  | complete
  | disqualified(pattern: Size)
  | late  // The next step came after the time limit.
  | idle
  | restarted
  | ended
  | pending

pub fn outcome(session: Session, step_count: Size) -> Outcome {
  claim (result is :pending) == (session.ending is none)
  claim (result is :complete) == (session.ending is not none and session.chain.size == step_count)

  ending = session.ending else return :pending
  if session.chain.size == step_count { return :complete }

  match (session.obstacle, ending) {
    (some(:disqualified(pattern, _)), _) => :disqualified(pattern)
    (some(:late(_)), _) => :late
    (none, :idle(_)) => :idle
    (none, :restarted(_)) => :restarted
    (none, :ended(_)) => :ended
  }
}

pub data Place { steps: Size, outcome: Outcome }

// The sessions that stopped at one place.
pub type Stops { pub readonly by_console: Map<Size, Int> = Map(), latest: Heap<Session> = Heap() }

pub fn Stops.count(self) -> Int { @by_console.values().sum() }

// The newest comes first.
pub fn Stops.examples(self) -> List<Session> { @latest.unordered().sorted_by(began).reversed() }

// Sessions are saved in an order that depends on when the query ran, and examples mustn't.
fn began(session: Session) -> (Moment, Size) { (session.first.time, session.first.id) }

fn is_older(a: Session, b: Session) -> Bool { began(a) < began(b) }

fn Stops.add(edit self, session: Session, max_examples: Size) {
  @by_console.increment(session.console)
  @latest.push(session, is_older)
  if @latest.size > max_examples { @latest.pop(is_older) }
}

pub type Tally {
  max_examples: Size,
  pub readonly counts: Counts,
  pub readonly places: Map<Place, Stops> = Map(),
}

pub fn Tally.new(step_count: Size, max_examples: Size) -> Tally {
  claim result.counts.counted.is_empty()

  Tally { max_examples, counts: Counts.new(step_count) }
}

pub fn Tally.add(edit self, session: Session) {
  claim @counts.counted == old @counts.counted + [session]

  @counts.add(session)
  place = Place { steps: session.chain.size, outcome: outcome(session, @counts.step_count) }
  @places.get_or_insert(place, Stops {}).add(session, @max_examples)
}
