// A bench that gives a store random commands, and checks each answer against the model.
import bytes
import json
import random
import time
import server/scenarios { read_file_bytes, write_file }
import ./blocks
import ./helpers { howfar, refusal }
import ./manifest { Manifest }
import ./model { Boot, Question, Sample }
import ./model_choice
import ./model_report
import ./query { Query }

// A query in the store, with the model's sessions and the lines that `sessions` printed after its
// last run.
type Defined { question: Question, boots: List<Boot> = [], printed: List<Text> = [] }

pub type Bench {
  rng: random.Rng,
  tick: Duration,  // Gaps and limits are multiples of this, so that they often meet exactly.
  consoles: List<Text>,
  events: List<Sample> = [],
  batches: List<List<Sample>> = [],
  clocks: Map<Text, Moment> = Map(),
  queries: Map<Text, Defined> = Map(),
}

// Makes its store too.
pub fn Bench.new(seed: u64) -> Bench {
  var rng = random.new(seed)
  _ = howfar("init --segment-size {1 + rng.below(1500)}")
  tick = [1us, 333us, 250ms, 1s][rng.below(4)]
  consoles = List.filled_by([1, 2, 2, 3, 7][rng.below(5)], n => "rack-{n}")
  Bench { rng, tick, consoles }
}

pub fn Bench.act(edit self) {
  name: Text = ["p", "q", "r"][@rng.below(3)]
  match @rng.below(20) {
    0..=4 => @add()
    5 | 6 => @seal()
    7 => @add_too_late()
    16 | 17 => @unseal()
    18 => @add_again()
    _ if not @queries.has(name) => @define(name)
    8 => @drop(name)
    19 => {
      @seal()
      @run(name)
      @unseal()
    }
    else => @run(name)
  }
}

pub fn Bench.finish(edit self) {
  @define("last")
  for name in @queries.keys() { @run(name) }
  expect howfar("events") == lines_of(@events)
  expect howfar("check") == "ok\n"
}

// Some are a microsecond over or under a whole number of ticks.
fn Bench.random_gap(edit self) -> Duration {
  ticks = [0, 0, 1, 1, 1, 2, 3, 5][@rng.below(8)]
  max(@tick * ticks + 1us * [-1, 0, 0, 0, 0, 1][@rng.below(6)], 0s)
}

fn Bench.add(edit self) {
  var batch = List<Sample>()
  for _ in 0..@rng.below(25) {
    console = copy @consoles[@rng.below(@consoles.size)]

    // A new console lags behind the others, and its times begin just before 1970.
    moment = (@clocks.get(console) else Moment.epoch() - @tick * 10) + @random_gap()
    kind = model.kinds[@rng.below(model.kinds.size)]
    tag = model.tags.get(@rng.below(2 * model.tags.size))
    event = Sample { serial: @events.size, console, time: moment, kind, n: @rng.below(2), tag }
    batch.push(event)
    @events.push(event)
    @clocks[console] = moment
  }

  _ = howfar("add", lines_of(batch))
  if not batch.is_empty() { @batches.push(batch) }
}

fn Bench.add_again(self) {
  for batch in @batches.last_items(2) {
    if batch.any(event => event.time == @clocks[event.console]) {
      expect howfar("add", lines_of(batch)) == "these events are already stored\n"
    } else {
      expect refusal("add", lines_of(batch)).contains("too late")
    }
  }
}

// The second batch's first line would move a clock if it were kept.
fn Bench.add_too_late(self) {
  last = @events.last() else return
  clock = @clocks[last.console]
  late = Sample { ..last, serial: -1, time: clock - 1us }
  for batch in [late.line(), Sample { ..late, time: clock + @tick * 9 }.line() + late.line()] {
    expect refusal("add", batch).contains("too late")
  }
}

// Seals some consoles, or all of them, at a time that others may have passed.
fn Bench.seal(edit self) {
  if @clocks.is_empty() { return }

  until = @clocks.values()[@rng.below(@clocks.size)] + @random_gap() + @random_gap()
  named = @clocks.keys().filter(_ => @rng.below(3) == 0)
  _ = howfar("seal {time.format(until)}" + named.map(name => " --console {name}").join(""))
  for name in @clocks.keys() {
    if named.is_empty() or named.has(name) { @clocks[name] = max(@clocks[name], until) }
  }
}

// It has to be refused just when a session that some query has finished would be pending again.
fn Bench.unseal(edit self) {
  named = @clocks.keys().filter(_ => @rng.below(3) == 0)
  var clocks = copy @clocks, reasons = List<Text>()
  for console, own_events in @events.group_by(event => event.console) {
    if not (named.is_empty() or named.has(console)) { continue }

    clocks[console] = own_events[own_events.size - 1].time
    for name, defined in @queries {
      open = model.sessions(defined.question, own_events, clocks[console])
          .first_where(boot => boot.record.outcome == "pending")
        else continue
      if defined.boots.any(boot => boot.first == open.first and boot.record.outcome != "pending") {
        reasons.push("{console} can't be unsealed, since the query {name} ")
      }
    }
  }

  command = "unseal" + named.map(name => " --console {name}").join("")
  if reasons.is_empty() {
    expect howfar(command) == ""
    @clocks = clocks
  } else {
    given = refusal(command)
    expect reasons.any(reason => given.starts_with(reason))
  }

  status = howfar("status")
  for console, clock in @clocks { expect status.contains("{console}   {time.format(clock)}\n") }
}

fn Bench.define(edit self, name: Str) {
  question = model.random_question(edit @rng, @tick)
  if question.is_refused() {
    expect refusal("define {name}", question.json()).contains("a start already finishes")
    define_in_format_3(name, question)
  } else {
    _ = howfar("define {name}", question.json())
  }

  @queries[name] = Defined { question }
}

// That format allowed any ends, and the queries saved in it have to keep their answers.
fn define_in_format_3(name: Str, question: Question) {
  _ = howfar("define {name}", Question { ..question, end: [] }.json())
  saved = read_file_bytes("db/manifest") else panic("there's a store")
  var manifest = bytes.try_decode<Manifest>(saved[12..]) else panic("it's sound")
  without_starts = Query.parse(Question { ..question, start: [] }.json())
  manifest.queries[name].query.session.end = without_starts.session.end

  var contents = List<u8>()
  blocks.append(edit contents, manifest)
  write_file("db/manifest", contents)
}

fn Bench.drop(edit self, name: Str) {
  expect howfar("drop {name}") == ""
  @queries.swap_remove(name)
}

fn Bench.run(edit self, name: Str) {
  edit defined = @queries[name]

  // Nothing but its own runs changes a query's sessions.
  expect sessions(name) == defined.printed

  pick = model_choice.random_pick(edit @rng, @events)
  chosen_before = defined.boots.filter(boot => pick.keeps(boot))
  expect sessions(name + pick.options()).sorted() == sorted_lines(chosen_before)

  var boots = List<Boot>()
  for console, clock in @clocks {
    own_events = @events.filter(event => event.console == console)
    boots.append(model.sessions(defined.question, own_events, clock))
  }

  examples = [0, 1, 2, 1000][@rng.below(4)]

  chosen = boots.filter(boot => pick.keeps(boot))
  keys = List.filled_by(@rng.below(4), _ => if @rng.below(4) == 0 {
    none
  } else {
    some(model_choice.random_key(edit @rng))
  })

  by = keys.map(key => " --by {key?.title() else "console"}").join("")
  var reports = [
    ("run {name} --examples {examples}", model_report.text(defined.question, chosen, examples)),
    ("compare {name}{by}", model_report.comparison(defined.question, chosen, keys)),
  ]

  // Either may be the one that does the work, and its options mustn't affect a later command.
  @rng.shuffle(edit reports)
  for (command, expected) in reports { expect howfar(command + pick.options()) == expected }

  expect howfar("run {name} --examples {examples}")
    == model_report.text(defined.question, boots, examples)

  printed = sessions(name)
  expect printed.sorted() == sorted_lines(boots)

  // A finished session keeps its line, and its place among the others.
  finished = defined.printed.filter(text => not text.contains("pending"))
  expect printed.first_items(finished.size) == finished
  defined.printed = printed
  defined.boots = boots
}

fn lines_of(events: [Sample]) -> Text { events.map(event => event.line()).join("") }

fn sorted_lines(boots: [Boot]) -> List<Text> {
  boots.map(boot => json.encode(boot.record)).sorted()
}

fn sessions(arguments: Str) -> List<Text> {
  howfar("sessions {arguments}").lines().map(text => "{text}")
}
