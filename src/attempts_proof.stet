// What a valid attempt is, in the specification's terms, and the proof that a Tracker finds the
// furthest one.
part of attempts

// The chain that a session with these events counts for.
pub spec fn is_furthest(best: [Mark], session: [Sighting], limit: Duration) -> Bool {
  opaque

  // A step is credited only for a real chain of events.
  is_real = best.is_empty() or is_attempt(best, session, limit)

  // No valid attempt gets further, wherever it starts and whatever failed before it.
  is_unbeaten = every chain: List<Mark> {
    if is_attempt(chain, session, limit) { chain.size <= best.size }
  }

  // One event never satisfies two steps.
  is_real and is_unbeaten and every i in 0..best.size {
    every j in 0..i { best[i].id != best[j].id }
  }
}

// The events came in order, what the tracker holds is real, and nothing that it has dropped could
// matter. Other modules need only the three lemmas below.
pub spec fn has_followed(tracker: Tracker, session: [Sighting], limit: Duration) -> Bool {
  opaque

  is_in_order(session)
    and is_sound(tracker, session, limit)
    and is_complete(tracker, session, limit)
}

pub proof fn follows_nothing(limit: Duration) { claim has_followed(Tracker.new(), [], limit) }

pub proof fn follows_next(
  before: Tracker,
  after: Tracker,
  session: [Sighting],
  next: Sighting,
  limit: Duration,
) {
  require has_followed(before, session, limit), has_observed(before, after, next, limit)
  require session.is_empty() or next.mark.is_after(session[session.size - 1].mark)
  claim has_followed(after, session + [next], limit)

  stays_sound(before, after, session, next, limit)
  stays_complete(before, after, session, next, limit)
}

pub proof fn best_is_furthest(tracker: Tracker, session: [Sighting], limit: Duration) {
  require has_followed(tracker, session, limit)
  claim is_in_order(session), is_furthest(tracker.best, session, limit)
}

// Ids rise, and time never goes back.
pub spec fn is_in_order(session: [Sighting]) -> Bool {
  every j in 0..session.size {
    every i in 0..j {
      session[i].mark.id < session[j].mark.id and session[i].mark.time <= session[j].mark.time
    }
  }
}

// The chain has an event for each of the first steps, in order and within the limit, and nothing
// disqualifies it from its first event to its last.
pub spec fn is_attempt(chain: [Mark], session: [Sighting], limit: Duration) -> Bool {
  chain.size > 0
    and (every step in 0..chain.size { satisfies(chain[step], step, session) })
    and (every j in 0..chain.size {
      every i in 0..j { chain[i].id < chain[j].id }
    })
    and (every mark in chain { mark.time - chain[0].time <= limit })
    and every sighting in session {
      if sighting.disqualifier is not none {
        sighting.mark.id < chain[0].id or sighting.mark.id > chain[chain.size - 1].id
      }
    }
}

pub spec fn satisfies(mark: Mark, step: Int, session: [Sighting]) -> Bool {
  any sighting in session { sighting.mark == mark and sighting.steps.has(step) }
}

// The attempt hasn't been disqualified since its last event either, so it may go on.
spec fn is_live(chain: [Mark], session: [Sighting], limit: Duration) -> Bool {
  is_attempt(chain, session, limit) and every sighting in session {
    if sighting.disqualifier is not none { sighting.mark.id < chain[0].id }
  }
}

// Every chain that the tracker holds is real.
spec fn is_sound(tracker: Tracker, session: [Sighting], limit: Duration) -> Bool {
  (tracker.best.is_empty() or is_attempt(tracker.best, session, limit))
    and every chain in tracker.live { is_live(chain, session, limit) }
}

// The tracker has dropped no attempt that could matter.
spec fn is_complete(tracker: Tracker, session: [Sighting], limit: Duration) -> Bool {
  every chain: List<Mark> { covers(tracker, chain, session, limit) }
}

spec fn covers(tracker: Tracker, chain: [Mark], session: [Sighting], limit: Duration) -> Bool {
  (if is_attempt(chain, session, limit) { chain.size <= tracker.best.size })
    and if is_live(chain, session, limit) {
      chain.size <= tracker.live.size and chain[0].id <= tracker.live[chain.size - 1][0].id
    }
}

spec fn comes_next(next: Sighting, session: [Sighting]) -> Bool {
  (every earlier in session {
    earlier.mark.id < next.mark.id and earlier.mark.time <= next.mark.time
  })
    and every a in session {
      every b in session {
        if a.mark.id <= b.mark.id { a.mark.time <= b.mark.time }
      }
    }
}

// The chain that this event would make at this step.
spec fn extended(tracker: Tracker, step: Int, mark: Mark) -> [Mark] {
  if 0 < step <= tracker.live.size { tracker.live[step - 1] + [mark] } else { [mark] }
}

spec fn can_extend(tracker: Tracker, step: Int, next: Sighting, limit: Duration) -> Bool {
  0 <= step <= tracker.live.size
    and next.steps.has(step)
    and next.mark.time - extended(tracker, step, next.mark)[0].time <= limit
}

// The event has been offered to each step from `first` on, and to no other.
spec fn has_offered(
  before: Tracker,
  after: Tracker,
  next: Sighting,
  limit: Duration,
  first: Int,
) -> Bool {
  after.live.size >= before.live.size
    and after.best.size >= before.best.size
    and (after.best == before.best or is_extension(after.best, before, next, limit))
    and (every step in 0..before.live.size { after.live[step][0].id >= before.live[step][0].id })
    and (every step in 0..after.live.size {
      (step < before.live.size and after.live[step] == before.live[step])
        or (step >= first and is_extension(after.live[step], before, next, limit))
    })
    and every step in first..before.live.size + 1 {
      if can_extend(before, step, next, limit) {
        step < after.best.size
          and step < after.live.size
          and after.live[step][0].id >= extended(before, step, next.mark)[0].id
      }
    }
}

spec fn is_extension(chain: [Mark], tracker: Tracker, next: Sighting, limit: Duration) -> Bool {
  can_extend(tracker, chain.size - 1, next, limit)
    and chain == extended(tracker, chain.size - 1, next.mark)
}

pub spec fn has_observed(before: Tracker, after: Tracker, next: Sighting, limit: Duration) -> Bool {
  if next.disqualifier is none {
    has_offered(before, after, next, limit, 0)
  } else {
    after.live.is_empty() and after.best == before.best
  }
}

proof fn extension_is_live(
  chain: [Mark],
  tracker: Tracker,
  session: [Sighting],
  next: Sighting,
  limit: Duration,
) {
  require comes_next(next, session), is_sound(tracker, session, limit), next.disqualifier is none
  require is_extension(chain, tracker, next, limit)
  claim is_live(chain, session + [next], limit)
}

proof fn stays_sound(
  before: Tracker,
  after: Tracker,
  session: [Sighting],
  next: Sighting,
  limit: Duration,
) {
  require comes_next(next, session), is_sound(before, session, limit)
  require has_observed(before, after, next, limit)
  claim is_sound(after, session + [next], limit)

  if after.best != before.best { extension_is_live(after.best, before, session, next, limit) }
}

proof fn stays_covered(
  chain: List<Mark>,
  before: Tracker,
  after: Tracker,
  session: [Sighting],
  next: Sighting,
  limit: Duration,
) {
  require comes_next(next, session),
    is_sound(before, session, limit),
    is_complete(before, session, limit)
  require has_observed(before, after, next, limit)
  claim covers(after, chain, session + [next], limit)

  // If the new event ends this chain, the tracker kept an attempt for the step before that started
  // no earlier. That one is in time if this one is.
  last = chain.size - 1
  if is_attempt(chain, session + [next], limit) and last > 0 and chain[last] == next.mark {
    prove covers(before, chain[..last], session, limit)
  }
}

proof fn stays_complete(
  before: Tracker,
  after: Tracker,
  session: [Sighting],
  next: Sighting,
  limit: Duration,
) {
  require comes_next(next, session),
    is_sound(before, session, limit),
    is_complete(before, session, limit)
  require has_observed(before, after, next, limit)
  claim is_complete(after, session + [next], limit)

  prove every chain: List<Mark> { covers(after, chain, session + [next], limit) } by {
    stays_covered(chain, before, after, session, next, limit)
  }
}
