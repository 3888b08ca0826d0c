// The model's account of which sessions a command's options choose.
import random
import time
import ./model { Boot, Sample, Tag }

pub data Key { kind: Text, field: Text }

pub fn random_key(edit rng: random.Rng) -> Key {
  Key {
    kind: model.kinds[rng.below(model.kinds.size)],
    field: ["tag", "tag", "n", "serial"][rng.below(4)],
  }
}

pub fn Key.title(self) -> Text { "{@kind}.{@field}" }

// The session's value, as it's printed.
pub fn Key.value(self, boot: Boot) -> Text {
  for event in boot.own.filter(event => event.kind == @kind) {
    if @field == "serial" { return "{event.serial}" }
    if @field == "n" { return "{event.n}" }
    if event.tag is some(tag) { return tag.printed }
  }

  "(none)"
}

pub data Pick { since: Moment?, until: Moment?, consoles: List<Text>, wanted: List<(Key, Tag)> }

// Its times are those of events, or a microsecond off, and its consoles are known.
pub fn random_pick(edit rng: random.Rng, events: [Sample]) -> Pick {
  console_count = if events.is_empty() { 0 } else { [0, 0, 0, 1, 2][rng.below(5)] }
  Pick {
    since: random_time(edit rng, events),
    until: random_time(edit rng, events),
    consoles: List.filled_by(console_count, _ => events[rng.below(events.size)].console),
    wanted: List.filled_by([0, 0, 1, 1, 2][rng.below(5)], _ => random_wanted(edit rng)),
  }
}

fn random_wanted(edit rng: random.Rng) -> (Key, Tag) {
  key = random_key(edit rng)
  if rng.below(2) == 0 { return (key, Tag { written: "(none)", printed: "(none)" }) }
  if key.field == "tag" { return (key, model.tags[rng.below(model.tags.size)]) }

  number = rng.below(2)
  (key, Tag { written: "{number}e0", printed: "{number}" })
}

fn random_time(edit rng: random.Rng, events: [Sample]) -> Moment? {
  if events.is_empty() or rng.below(4) > 0 { return none }
  events[rng.below(events.size)].time + 1us * [-1, 0, 0, 1][rng.below(4)]
}

pub fn Pick.options(self) -> Text {
  var out = @consoles.map(name => " --console {name}").join("")
  if @since is some(since) { out.add(" --since {time.format(since)}") }
  if @until is some(until) { out.add(" --until {time.format(until)}") }
  for (key, value) in @wanted { out.add(" --where '{key.title()}={value.written}'") }
  out
}

pub fn Pick.keeps(self, boot: Boot) -> Bool {
  began = boot.record.began
  (@since is none or (@since is some(since) and began >= since))
    and (@until is none or (@until is some(until) and began < until))
    and (@consoles.is_empty() or @consoles.has(boot.record.console))
    and @wanted.all(((key, value)) => key.value(boot) == value.printed)
}
