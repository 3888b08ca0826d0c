// Finds how far one session got. It sees each event once, and keeps the attempts that could still
// matter.
// attempts_proof.stet says what a valid attempt is, and proves that the furthest one is found.
part attempts_proof, attempts_v1

import bytes { Bytes }
import ./query { Limit }

// An event's place in the store. Ids rise in the order that events were added, which on one
// console is also the order of their times.
pub data Mark { id: Size, time: Moment }

pub fn Mark.is_after(self, other: Mark) -> Bool { @id > other.id and @time >= other.time }

// An event, and what it means to a query's steps.
pub data Sighting {
  mark: Mark,
  steps: List<Size> = [],      // the steps that it matches, counted from 0
  disqualifier: Size? = none,  // the first disqualifying pattern that it matches
}

// The events that satisfied the first steps, one for each.
pub type Chain = List<Mark> where it.size > 0

// The event that kept an attempt from its next step.
pub type Obstacle = disqualified(pattern: Size, mark: Mark) | late(Mark)

pub type Tracker {
  // The attempts that haven't been disqualified, newest first. Each has got further than those
  // before it, since a later start that draws level has more time left, and can do whatever its
  // rival can.
  live: List<Chain> = [],
  // The attempt that was best at some earlier event. It's brought up to date before `live` is
  // cleared, so that a disqualified attempt keeps its steps.
  earlier_best: List<Mark> = [],
  // The first obstacle after the end of the best attempt.
  pub readonly obstacle: Obstacle? = none,
}

pub Tracker is Bytes {
  earlier_best as "stopped"
  version = 2

  fn upgrade(take old: TrackerV1) -> Tracker { old.upgraded() }
}

pub fn Tracker.new() -> Tracker { Tracker {} }

// The attempt that got furthest. Of several, it's the one that started last.
pub fn Tracker.best(self) -> [Mark] {
  if @best_if_live() is some(chain) { chain } else { @earlier_best }
}

// None if the best attempt has been disqualified, or there's been none.
fn Tracker.best_if_live(self) -> read Chain? {
  leader = try @live.last()
  if leader.size >= @earlier_best.size { leader } else { none }
}

pub fn Tracker.observe(edit self, sighting: Sighting, limit: Limit) {
  claim has_observed(old self, self, sighting, limit)

  mark = sighting.mark
  if sighting.disqualifier is some(pattern) {
    if @best_if_live() is some(chain) { @earlier_best = chain }
    @live.clear()
    @note(:disqualified(pattern, mark))
    return
  }

  if sighting.steps.is_empty() { return }

  @advance(sighting, limit)
  if @best().last() == mark {
    @obstacle = none  // Nothing has come after the best attempt yet.
  } else if sighting.steps.has(@best().size) {
    @note(:late(mark))  // It's the best attempt's next step, and yet wasn't taken.
  }
}

// Offers the event to each live attempt, and begins a new one if it's the first step.
fn Tracker.advance(edit self, sighting: Sighting, limit: Limit) {
  claim any offered: List<Chain> {
    has_offered(old @live, offered, sighting, limit) and @live == without_overtaken(offered)
  }

  mark = sighting.mark
  for at, edit chain in @live {
    invariant every n, before in old @live {
      if n < at { has_advanced(before, @live[n], sighting, limit) } else { @live[n] == before }
    }

    if sighting.steps.has(chain.size) and mark.time - chain[0].time <= limit { chain.push(mark) }
  }

  if sighting.steps.has(0) { @live.insert(0, [mark]) }

  prove has_offered(old @live, @live, sighting, limit)

  // An attempt that has drawn level with an older one takes its place.
  @live.dedup_by(chain => chain.size)
}

// Only the first obstacle is kept.
fn Tracker.note(edit self, obstacle: Obstacle) {
  if @obstacle is none { @obstacle = obstacle }
}
