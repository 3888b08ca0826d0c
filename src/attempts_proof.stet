// What a valid attempt is, in the specification's terms, and the proof that a Tracker finds the
// furthest one.
part of attempts

// The chain that a session with these events counts for.
pub spec fn is_furthest(best: [Mark], session: [Sighting], limit: Limit) -> Bool {
  opaque

  // A step is credited only for a real chain of events.
  is_real = best.is_empty() or is_attempt(best, session, limit)

  // No valid attempt gets further, wherever it starts and whatever failed before it.
  is_unbeaten = every chain: List<Mark> {
    if is_attempt(chain, session, limit) { chain.size <= best.size }
  }

  // One event never satisfies two steps.
  is_real and is_unbeaten and every i in 0..best.size {
    every j in 0..i { best[i].id != best[j].id }
  }
}

// The events came in order, what the tracker holds is real, and nothing that it has dropped could
// matter. Other modules need only the three lemmas below.
pub spec fn has_followed(tracker: Tracker, session: [Sighting], limit: Limit) -> Bool {
  opaque

  is_in_order(session)
    and is_sound(tracker, session, limit)
    and is_complete(tracker, session, limit)
}

pub proof fn follows_nothing(limit: Limit) { claim has_followed(Tracker.new(), [], limit) }

pub proof fn follows_next(
  before: Tracker,
  after: Tracker,
  session: [Sighting],
  next: Sighting,
  limit: Limit,
) {
  require has_followed(before, session, limit), has_observed(before, after, next, limit)
  require session.is_empty() or next.mark.is_after(session[session.size - 1].mark)
  claim has_followed(after, session + [next], limit)

  stays_sound(before, after, session, next, limit)
  stays_complete(before, after, session, next, limit)
}

pub proof fn best_is_furthest(tracker: Tracker, session: [Sighting], limit: Limit) {
  require has_followed(tracker, session, limit)
  claim is_in_order(session), is_furthest(tracker.best(), session, limit)
}

// Ids rise, and time never goes back.
pub spec fn is_in_order(session: [Sighting]) -> Bool {
  every j in 0..session.size {
    every i in 0..j {
      session[i].mark.id < session[j].mark.id and session[i].mark.time <= session[j].mark.time
    }
  }
}

// The chain has an event for each of the first steps, in order and within the limit, and nothing
// disqualifies it from its first event to its last.
pub spec fn is_attempt(chain: [Mark], session: [Sighting], limit: Limit) -> Bool {
  chain.size > 0
    and (every step in 0..chain.size { satisfies(chain[step], step, session) })
    and (every j in 0..chain.size {
      every i in 0..j { chain[i].id < chain[j].id }
    })
    and (every mark in chain { mark.time - chain[0].time <= limit })
    and every sighting in session {
      if sighting.disqualifier is not none {
        sighting.mark.id < chain[0].id or sighting.mark.id > chain[chain.size - 1].id
      }
    }
}

pub spec fn satisfies(mark: Mark, step: Int, session: [Sighting]) -> Bool {
  any sighting in session { sighting.mark == mark and sighting.steps.has(step) }
}

// The attempt hasn't been disqualified since its last event either, so it may go on.
spec fn is_live(chain: [Mark], session: [Sighting], limit: Limit) -> Bool {
  is_attempt(chain, session, limit) and every sighting in session {
    if sighting.disqualifier is not none { sighting.mark.id < chain[0].id }
  }
}

// Every chain that the tracker holds is real.
spec fn is_sound(tracker: Tracker, session: [Sighting], limit: Limit) -> Bool {
  (tracker.earlier_best.is_empty() or is_attempt(tracker.earlier_best, session, limit))
    and (every chain in tracker.live { is_live(chain, session, limit) })
    and is_ranked(tracker.live, 1)
}

// Each started before those ahead of it in the list, and has at least `lead` more steps.
spec fn is_ranked(chains: [Chain], lead: Int) -> Bool {
  every j in 0..chains.size {
    every i in 0..j {
      chains[i][0].id > chains[j][0].id and chains[i].size + lead <= chains[j].size
    }
  }
}

// The tracker has dropped no attempt that could matter.
spec fn is_complete(tracker: Tracker, session: [Sighting], limit: Limit) -> Bool {
  every chain: List<Mark> { covers(tracker, chain, session, limit) }
}

spec fn covers(tracker: Tracker, chain: [Mark], session: [Sighting], limit: Limit) -> Bool {
  (if is_attempt(chain, session, limit) { chain.size <= tracker.best().size })
    and if is_live(chain, session, limit) { has_rival(tracker.live, chain.size, chain[0].id) }
}

// One of them has at least this many steps, and started no earlier than this event.
spec fn has_rival(chains: [Chain], steps: Int, start: Int) -> Bool {
  any rival in chains { rival.size >= steps and rival[0].id >= start }
}

spec fn comes_next(next: Sighting, session: [Sighting]) -> Bool {
  (every earlier in session {
    earlier.mark.id < next.mark.id and earlier.mark.time <= next.mark.time
  })
    and every a in session {
      every b in session {
        if a.mark.id <= b.mark.id { a.mark.time <= b.mark.time }
      }
    }
}

// `after` is the chain once it has been offered the event.
spec fn has_advanced(before: Chain, after: Chain, next: Sighting, limit: Limit) -> Bool {
  if next.steps.has(before.size) and next.mark.time - before[0].time <= limit {
    after == before + [next.mark]
  } else {
    after == before
  }
}

// The event has been offered to each attempt, and has begun one if it matches the first step.
spec fn has_offered(before: [Chain], after: [Chain], next: Sighting, limit: Limit) -> Bool {
  begun = if next.steps.has(0) { 1 } else { 0 }
  after.size == begun + before.size
    and (begun == 0 or after[0] == [next.mark])
    and every at in begun..after.size { has_advanced(before[at - begun], after[at], next, limit) }
}

spec fn without_overtaken(chains: [Chain]) -> [Chain] { chains.deduped_by(chain => chain.size) }

pub spec fn has_observed(before: Tracker, after: Tracker, next: Sighting, limit: Limit) -> Bool {
  opaque

  if next.disqualifier is not none {
    after.live.is_empty() and after.earlier_best == before.best()
  } else if next.steps.is_empty() {
    after.live == before.live and after.earlier_best == before.earlier_best
  } else {
    after.earlier_best == before.earlier_best and any offered: List<Chain> {
      has_offered(before.live, offered, next, limit) and after.live == without_overtaken(offered)
    }
  }
}

// Of attempts that are level, the one that's kept started last.
proof fn overtaken_can_go(chains: [Chain]) {
  require is_ranked(chains, 0)
  claim is_ranked(without_overtaken(chains), 1)
  claim every kept in without_overtaken(chains) { chains.has(kept) }
  claim every chain in chains {
    any kept in without_overtaken(chains) { kept.size == chain.size and kept[0].id >= chain[0].id }
  }

  if chains.size > 0 { overtaken_can_go(chains[..chains.size - 1]) }
}

proof fn offered_are_sound(
  before: Tracker,
  offered: [Chain],
  session: [Sighting],
  next: Sighting,
  limit: Limit,
) {
  require comes_next(next, session), is_sound(before, session, limit), next.disqualifier is none
  require has_offered(before.live, offered, next, limit)
  claim is_ranked(offered, 0)
  claim every chain in offered { is_live(chain, session + [next], limit) }
}

proof fn stays_sound(
  before: Tracker,
  after: Tracker,
  session: [Sighting],
  next: Sighting,
  limit: Limit,
) {
  require comes_next(next, session), is_sound(before, session, limit)
  require has_observed(before, after, next, limit)
  claim is_sound(after, session + [next], limit)

  prove every offered: List<Chain> {
    if next.disqualifier is none
        and has_offered(before.live, offered, next, limit)
        and after.live == without_overtaken(offered) {
      is_ranked(after.live, 1)
        and every chain in after.live { is_live(chain, session + [next], limit) }
    }
  } by {
    offered_are_sound(before, offered, session, next, limit)
    overtaken_can_go(offered)
  }
}

// If the new event ends this chain, the tracker kept a rival for the rest of it, which started no
// earlier. That one is further on already, or else is in time for the event if this one is.
proof fn offered_has_rival(
  chain: List<Mark>,
  before: Tracker,
  offered: [Chain],
  session: [Sighting],
  next: Sighting,
  limit: Limit,
) {
  require comes_next(next, session),
    is_sound(before, session, limit),
    is_complete(before, session, limit)
  require has_offered(before.live, offered, next, limit), is_live(chain, session + [next], limit)
  claim has_rival(offered, chain.size, chain[0].id)

  last = chain.size - 1
  if last > 0 and chain[last] == next.mark { prove is_live(chain[..last], session, limit) }
}

proof fn stays_covered(
  chain: List<Mark>,
  before: Tracker,
  after: Tracker,
  session: [Sighting],
  next: Sighting,
  limit: Limit,
) {
  require comes_next(next, session),
    is_sound(before, session, limit),
    is_complete(before, session, limit)
  require has_observed(before, after, next, limit), is_ranked(after.live, 1)
  claim covers(after, chain, session + [next], limit)

  // The best attempt gets no shorter.
  prove every offered: List<Chain> {
    if next.disqualifier is none
        and has_offered(before.live, offered, next, limit)
        and after.live == without_overtaken(offered)
        and after.earlier_best == before.earlier_best {
      after.best().size >= before.best().size
    }
  } by {
    offered_are_sound(before, offered, session, next, limit)
    overtaken_can_go(offered)
  }

  prove every offered: List<Chain> {
    if next.disqualifier is none
        and has_offered(before.live, offered, next, limit)
        and after.live == without_overtaken(offered)
        and is_live(chain, session + [next], limit) {
      has_rival(after.live, chain.size, chain[0].id)
    }
  } by {
    offered_has_rival(chain, before, offered, session, next, limit)
  }
}

proof fn stays_complete(
  before: Tracker,
  after: Tracker,
  session: [Sighting],
  next: Sighting,
  limit: Limit,
) {
  require comes_next(next, session),
    is_sound(before, session, limit),
    is_complete(before, session, limit)
  require has_observed(before, after, next, limit), is_ranked(after.live, 1)
  claim is_complete(after, session + [next], limit)

  prove every chain: List<Mark> { covers(after, chain, session + [next], limit) } by {
    stays_covered(chain, before, after, session, next, limit)
  }
}
