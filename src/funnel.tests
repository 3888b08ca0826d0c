import ./attempts { Mark, Obstacle }
import ./sessions { Ending }

fn mark(id: Size) -> Mark { Mark { id, time: Moment.from_seconds(id) } }

fn session(id: Size, steps: Size, ending: Ending?, obstacle: Obstacle? = none) -> Session {
  chain = List.filled_by(steps, step => mark(id + step))
  Session { console: id % 2, first: mark(id), chain, obstacle, ending }
}

test "finished and pending sessions are counted apart" {
  var tally = Tally.new(2, max_examples: 1)
  for id, steps in [2, 0, 1, 1, 2, 2] { tally.add(session(id, steps, :ended(mark(9)))) }
  tally.add(session(7, 2, none))
  expect tally.counts.finished.reached == [6, 5, 3]
  expect [0, 1, 2].map(steps => tally.counts.finished.stopped_at(steps)) == [1, 2, 3]
  expect tally.counts.pending.reached == [1, 1, 1]
}

test "an obstacle explains a stop better than the session's ending does" {
  expect outcome(session(0, 1, :idle(mark(1))), 2) == :idle
  expect outcome(session(0, 1, :idle(mark(1)), :late(mark(1))), 2) == :late
  expect outcome(session(0, 1, :ended(mark(1)), :disqualified(3, mark(1))), 2) == :disqualified(3)
  expect outcome(session(0, 2, :ended(mark(2)), :disqualified(3, mark(2))), 2) == :complete
  expect outcome(session(0, 2, none), 2) == :pending
}

test "a place keeps its latest examples, in whatever order they come" {
  var tally = Tally.new(2, max_examples: 2)
  for id in [3, 8, 1, 5] { tally.add(session(id, 1, :idle(mark(9)))) }
  stops = tally.places[Place { steps: 1, outcome: :idle }]
  expect stops.examples().map(example => example.first.id) == [8, 5]
  expect stops.by_console == Map.of_pairs([(1, 3), (0, 1)])
}
