// The model's account of which sessions a command's options choose.
import random
import time
import ./model { Boot, Sample }

pub data Pick { since: Moment?, until: Moment?, consoles: List<Text> }

// Its times are those of events, or a microsecond off, and its consoles are known.
pub fn random_pick(edit rng: random.Rng, events: [Sample]) -> Pick {
  console_count = if events.is_empty() { 0 } else { [0, 0, 0, 1, 2][rng.below(5)] }
  Pick {
    since: random_time(edit rng, events),
    until: random_time(edit rng, events),
    consoles: List.filled_by(console_count, _ => events[rng.below(events.size)].console),
  }
}

fn random_time(edit rng: random.Rng, events: [Sample]) -> Moment? {
  if events.is_empty() or rng.below(4) > 0 { return none }
  events[rng.below(events.size)].time + 1us * [-1, 0, 0, 1][rng.below(4)]
}

pub fn Pick.options(self) -> Text {
  var out = @consoles.map(name => " --console {name}").join("")
  if @since is some(since) { out.add(" --since {time.format(since)}") }
  if @until is some(until) { out.add(" --until {time.format(until)}") }
  out
}

pub fn Pick.keeps(self, boot: Boot) -> Bool {
  began = boot.record.began
  (@since is none or (@since is some(since) and began >= since))
    and (@until is none or (@until is some(until) and began < until))
    and (@consoles.is_empty() or @consoles.has(boot.record.console))
}
