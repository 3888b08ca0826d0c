import random

fn mark(id: Size, second: Int) -> Mark { Mark { id, time: Moment.from_seconds(second) } }

// Follows events such as "a@0 !@1 ab@5". The letters are the steps that an event matches, "!"
// disqualifies, and the number is its time in seconds. The limit is 10 seconds.
fn track(script: Str) -> Tracker {
  var tracker = Tracker {}
  for id, word in script.words().list() {
    (letters, some(second)) = word.cut('@') else panic("no time")
    sighting = Sighting {
      mark: mark(id, second.to_int() else panic("bad time")),
      steps: letters.bytes.filter_map(letter => Size.of(Int(letter) - 'a')),
      disqualifier: if letters.has('!') { 0 } else { none },
    }

    tracker.observe(sighting, 10s)
  }

  tracker
}

fn best_ids(script: Str) -> List<Size> { track(script).best().map(each_mark => each_mark.id) }

test "steps count only in order" {
  expect best_ids("") == []
  expect best_ids("b@0 c@1") == []
  expect best_ids("a@0 c@1 b@2") == [0, 2]
  expect best_ids("a@0 b@0 c@0") == [0, 1, 2]
}

test "the limit runs from the first step, and includes its last instant" {
  expect best_ids("a@0 b@6 c@10") == [0, 1, 2]
  expect best_ids("a@0 b@6 c@11") == [0, 1]
  expect track("a@0 b@6 c@11").obstacle == :late(mark(2, 11))
}

test "one event doesn't satisfy two steps" {
  expect best_ids("abc@0") == [0]
  expect best_ids("abc@0 abc@0") == [0, 1]
}

test "an early failed start doesn't hide a later success" {
  expect best_ids("a@0 b@1 a@8 b@12 c@13") == [2, 3, 4]
  expect best_ids("a@0 b@1 !@2 a@3 b@4 c@5") == [3, 4, 5]
}

test "a later start doesn't hide an earlier attempt's progress" {
  expect best_ids("a@0 b@1 a@2 c@3") == [0, 1, 3]
  expect best_ids("a@0 b@1 !@2 a@3") == [0, 1]
}

test "a disqualified attempt keeps its steps, and gets no more" {
  expect best_ids("a@0 b@1 !@2 c@3") == [0, 1]
  expect track("a@0 b@1 !@2 c@3").obstacle == :disqualified(0, mark(2, 2))
  expect best_ids("a@0 b!@1") == [0]
}

// Each attempt goes through that many steps, with an event for each, and may then be disqualified.
test "a tracker's size is in proportion to its events" (attempts: List<(u8, Bool)>) {
  var tracker = Tracker {}, count = 0
  for (steps, is_disqualified) in attempts {
    for step in 0..=Int(steps) {
      sighting = Sighting {
        mark: mark(count, 0),
        steps: [step],
        disqualifier: if is_disqualified and step == steps { 0 } else { none },
      }

      tracker.observe(sighting, 10s)
      count += 1
    }

    expect bytes.encode(tracker).size <= 64 + 16 * count
  }
}

// How a session was followed up to format 3, which took space for the square of its steps.
fn TrackerV1.observe(edit self, sighting: Sighting, limit: Duration) {
  if sighting.disqualifier is some(pattern) {
    @live.clear()
    @obstacle = @obstacle else :disqualified(pattern, sighting.mark)
    return
  }

  if sighting.steps.has(@best.size) { @obstacle = @obstacle else :late(sighting.mark) }

  for step in reverse 0..@live.size + 1 {
    chain: Chain = if step == 0 { [sighting.mark] } else { @live[step - 1] + [sighting.mark] }
    if not sighting.steps.has(step) or sighting.mark.time - chain[0].time > limit { continue }

    if is_better(chain, @best) {
      @best = chain
      @obstacle = none
    }

    if step == @live.size {
      @live.push(chain)
    } else if is_better(chain, @live[step]) {
      @live[step] = chain
    }
  }
}

fn is_better(chain: Chain, rival: [Mark]) -> Bool {
  chain.size > rival.size or (chain.size == rival.size and chain[0].id > rival[0].id)
}

test "a session gives an earlier release's answers, wherever it's taken over" (seed: u64) {
  var rng = random.new(seed), earlier = TrackerV1 {}, tracker = Tracker {}, second = 0
  step_count = 1 + rng.below(12)
  rarity = 1 + rng.below(5)
  limit = 1s * rng.below(30)
  for id in 0..200 {
    second += rng.below(2)
    sighting = Sighting {
      mark: mark(id, second),
      steps: List.filled_by(step_count, step => Size(step)).filter(_ => rng.below(rarity) == 0),
      disqualifier: if rng.below(40) == 0 { 0 } else { none },
    }

    earlier.observe(sighting, limit)
    tracker.observe(sighting, limit)
    expect tracker.best() == earlier.best and tracker.obstacle == earlier.obstacle

    upgraded = earlier.upgraded()
    expect upgraded.live == tracker.live
    if rng.below(30) == 0 { tracker = upgraded }
  }
}
