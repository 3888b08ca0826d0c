// Finds how far one session got. It sees each event once, and keeps the attempts that could still
// matter.
// attempts_proof.stet says what a valid attempt is, and proves that the furthest one is found.
part attempts_proof

import bytes { Bytes }
import ./query { Limit }

// An event's place in the store. Ids rise in the order that events were added, which on one
// console is also the order of their times.
pub data Mark { id: Size, time: Moment }

pub fn Mark.is_after(self, other: Mark) -> Bool { @id > other.id and @time >= other.time }

// An event, and what it means to a query's steps.
pub data Sighting {
  mark: Mark,
  steps: List<Size> = [],      // the steps that it matches, counted from 0
  disqualifier: Size? = none,  // the first disqualifying pattern that it matches
}

// The events that satisfied the first steps, one for each.
pub type Chain = List<Mark> where it.size > 0

// The event that kept an attempt from its next step.
pub type Obstacle = disqualified(pattern: Size, mark: Mark) | late(Mark)

pub type Tracker {
  // The attempts that haven't been disqualified, newest first. Each has got further than those
  // before it, since a later start that draws level has more time left, and can do whatever its
  // rival can.
  live: List<Chain> = [],
  // The attempt that was best when an event last disqualified them all, or at an upgrade.
  stopped: List<Mark> = [],
  // The first obstacle after the end of the best attempt.
  pub readonly obstacle: Obstacle? = none,
}

pub Tracker is Bytes {
  version = 2

  fn upgrade(take old: TrackerV1) -> Tracker { old.upgraded() }
}

// Earlier releases saved a chain for each step, even if it was just the beginning of the next one.
type TrackerV1 { live: List<Chain> = [], best: List<Mark> = [], obstacle: Obstacle? = none }
  claim every step, chain in @live { chain.size == step + 1 }

pub TrackerV1 is Bytes

// Keeps only the longest chain of each start.
fn TrackerV1.upgraded(take self) -> Tracker {
  TrackerV1 { live: chains, best, obstacle } = take self
  var live = chains
  live.reverse()
  live.dedup_by(chain => chain[0].id)
  live.reverse()
  Tracker { live, stopped: best, obstacle }
}

pub fn Tracker.new() -> Tracker { Tracker {} }

// The attempt that got furthest. Of several, it's the one that started last.
pub fn Tracker.best(self) -> [Mark] {
  if @live.last() is some(leader) and leader.size >= @stopped.size { leader } else { @stopped }
}

pub fn Tracker.observe(edit self, sighting: Sighting, limit: Limit) {
  claim has_observed(old self, self, sighting, limit)

  mark = sighting.mark
  if sighting.disqualifier is some(pattern) {
    if @live.last() is some(leader) and leader.size >= @stopped.size { @stopped = leader }
    @live.clear()
    @note(:disqualified(pattern, mark))
    return
  }

  if sighting.steps.is_empty() { return }

  // This is forgotten again if the event takes an attempt as far as the best one, or further.
  reached = @best().size
  if sighting.steps.has(reached) { @note(:late(mark)) }

  for at, edit chain in @live {
    invariant every n, before in old @live {
      if n < at { has_advanced(before, @live[n], sighting, limit) } else { @live[n] == before }
    }

    if sighting.steps.has(chain.size) and mark.time - chain[0].time <= limit {
      chain.push(mark)
      if chain.size >= reached { @obstacle = none }
    }
  }

  if sighting.steps.has(0) {
    @live.insert(0, [mark])
    if reached <= 1 { @obstacle = none }
  }

  prove has_offered(old @live, @live, sighting, limit)

  // An attempt that has drawn level with an older one takes its place.
  @live.dedup_by(chain => chain.size)
}

fn Tracker.note(edit self, obstacle: Obstacle) {
  if @obstacle is none { @obstacle = obstacle }
}
