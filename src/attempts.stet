// Finds how far one session got. It sees each event once, and keeps one attempt for each step.
// attempts_proof.stet says what a valid attempt is, and proves that the furthest one is found.
part attempts_proof

import bytes { Bytes }

// An event's place in the store. Ids rise in the order that events were added, which on one
// console is also the order of their times.
pub data Mark { id: Size, time: Moment }

pub fn Mark.is_after(self, other: Mark) -> Bool { @id > other.id and @time >= other.time }

// An event, and what it means to a query's steps.
pub data Sighting {
  mark: Mark,
  steps: List<Size> = [],      // the steps that it matches, counted from 0
  disqualifier: Size? = none,  // the first disqualifying pattern that it matches
}

// The events that satisfied the first steps, one for each.
pub type Chain = List<Mark> where it.size > 0

// The event that kept an attempt from its next step.
pub type Obstacle = disqualified(pattern: Size, mark: Mark) | late(Mark)

pub type Tracker {
  // `live[k]` is the attempt with the latest start among those that have satisfied step k and
  // haven't been disqualified. It has the most time left, so it can do whatever its rivals can.
  live: List<Chain> = [],
  // The attempt that got furthest. Of several, it's the one that started last.
  pub readonly best: List<Mark> = [],
  // The first obstacle after the end of `best`.
  pub readonly obstacle: Obstacle? = none,
}
  claim every step, chain in @live { chain.size == step + 1 }

pub Tracker is Bytes

pub fn Tracker.new() -> Tracker { Tracker {} }

pub fn Tracker.observe(edit self, sighting: Sighting, limit: Duration) {
  claim has_observed(old self, self, sighting, limit)

  if sighting.disqualifier is some(pattern) {
    @live.clear()
    @note(:disqualified(pattern, sighting.mark))
    return
  }

  // This is forgotten again if the event turns out to be in time.
  if sighting.steps.has(@best.size) { @note(:late(sighting.mark)) }

  // Going backward keeps an attempt that this event has just extended from being extended again.
  for step in reverse 0..@live.size + 1 {
    invariant has_offered(old self, self, sighting, limit, step)

    if sighting.steps.has(step) { @advance(step, sighting.mark, limit) }
  }
}

fn Tracker.note(edit self, obstacle: Obstacle) {
  if @obstacle is none { @obstacle = obstacle }
}

// Offers an event that matches this step to the attempt that's waiting for it, or starts a new one.
fn Tracker.advance(edit self, step: Size, mark: Mark, limit: Duration) {
  require step <= @live.size

  chain: Chain = if step == 0 { [mark] } else { @live[step - 1] + [mark] }
  if mark.time - chain[0].time > limit { return }

  if is_better(chain, @best) {
    @best = chain
    @obstacle = none
  }

  if step == @live.size {
    @live.push(chain)
  } else if is_better(chain, @live[step]) {
    @live[step] = chain
  }
}

fn is_better(chain: Chain, rival: [Mark]) -> Bool {
  chain.size > rival.size or (chain.size == rival.size and chain[0].id > rival[0].id)
}
