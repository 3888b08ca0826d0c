// A slow, obvious model of what a query means. It sees every event at once, tries every chain, and
// uses none of the program's logic.
import json
import random
import ./event { Event }
import ./export { Record }

// `serial` counts all the events so far, which also keeps two batches from having the same lines.
pub data Sample { serial: Int, console: Text, time: Moment, kind: Text, n: Int, tag: Tag? }

// A field that only some events have. `printed` is the same for equal values.
pub data Tag { written: Text, printed: Text }

pub const tags: List<Tag> = [
  Tag { written: "7", printed: "7" },
  Tag { written: "7.0", printed: "7" },
  Tag { written: "10", printed: "10" },
  Tag { written: `"7"`, printed: `"7"` },
  Tag { written: "null", printed: "null" },
  Tag { written: `{"b":1,"a":[]}`, printed: `{"a":[],"b":1}` },
]

pub data Want { kind: Text, n: Int? }

pub data Question {
  start: List<Want>,
  end: List<Want>,
  idle: Duration?,
  steps: List<Want>,
  within: Duration,
  disqualify: List<Want>,
}

pub fn Sample.fields(self) -> Text {
  var object = json.object().put("serial", @serial).put("n", @n)
  if @tag is some(tag) { object = object.raw("tag", tag.written) }
  object.finish()
}

pub fn Sample.line(self) -> Text {
  Event { time: @time, console: @console, kind: @kind, fields: @fields() }.json() + "\n"
}

pub fn Want.label(self) -> Text {
  if @n is some(n) { "{@kind} n={n}" } else { @kind }
}

fn Want.json(self) -> Text {
  n = @n else return json.quote(@kind)
  json.object().put("kind", @kind).put("n", n).finish()
}

fn list_json(wants: [Want]) -> Text { "[" + wants.map(want => want.json()).join(",") + "]" }

pub fn Question.json(self) -> Text {
  var session = json.object().raw("start", list_json(@start)).raw("end", list_json(@end))
  if @idle is some(idle) { session = session.text("idle", "{idle.micros()}us") }
  json
    .object()
    .object("session", session)
    .raw("steps", list_json(@steps))
    .text("within", "{@within.micros()}us")
    .raw("disqualify", list_json(@disqualify))
    .finish()
}

// Few kinds, so that one event often has several roles, and steps repeat.
pub const kinds: List<Text> = ["a", "a", "a", "b", "b", "b", "c", "d", "e", "noise"]

fn random_wants(edit rng: random.Rng, count: Int, choices: [Str]) -> List<Want> {
  List.filled_by(count, _ => Want {
    kind: choices[rng.below(choices.size)],
    n: if rng.below(2) == 0 { none } else { rng.below(2) },
  })
}

// Its time limits are a few ticks long.
pub fn random_question(edit rng: random.Rng, tick: Duration) -> Question {
  var question = Question {
    start: random_wants(edit rng, rng.below(3), ["c", "c", "a"]),
    end: random_wants(edit rng, rng.below(2), ["d", "d", "b", "c"]),
    idle: if rng.below(2) == 0 { none } else { tick * rng.below(7) },
    steps: random_wants(edit rng, 1 + rng.below(4), ["a", "b"]),
    within: tick * rng.below(9),
    disqualify: random_wants(edit rng, rng.below(3), ["e", "e", "d"]),
  }

  if question.start.is_empty() and question.end.is_empty() { question.idle = tick * 3 }

  // This disqualifies some of a step's events. A query that disqualifies all of them is refused.
  overlap = Want { kind: "b", n: 0 }
  if rng.below(4) == 0 and not question.steps.has(overlap) { question.disqualify.push(overlap) }
  question
}

fn Want.fits(self, event: Sample) -> Bool { @kind == event.kind and (@n is none or @n == event.n) }
fn any_fits(wants: [Want], event: Sample) -> Bool { wants.any(want => want.fits(event)) }

// Whether an end matches every event that a start does, or the reverse.
pub fn Question.is_refused(self) -> Bool {
  @start.any(start => @end.any(end => {
    events = [0, 1].map(n => Sample {
      serial: 0,
      console: "",
      time: Moment.epoch(),
      kind: start.kind,
      n,
      tag: none,
    })

    both = events.count(event => start.fits(event) and end.fits(event))
    both > 0 and [start, end].any(want => events.count(event => want.fits(event)) == both)
  }))
}

// Every valid chain that begins with `chain`, as positions in the session, earliest first.
fn chains(question: Question, session: [Sample], chain: [Int]) -> List<List<Int>> {
  var found: List<List<Int>> = [chain]
  step = question.steps.get(chain.size) else return found
  for next in (chain.last() else -1) + 1..session.size {
    first = chain.first() else next
    if step.fits(session[next])
        and session[next].time - session[first].time <= question.within
        and not session[first..next + 1].any(event => any_fits(question.disqualify, event)) {
      found.append(chains(question, session, chain + [next]))
    }
  }

  found
}

// A session: what `sessions` prints of it, its own events, and the events that an example shows,
// with their roles.
pub data Boot {
  record: Record,
  first: Sample,
  own: List<Sample>,
  shown: List<(Sample, List<Text>)>,
}

// The session is `events[..size]`, and `ending` is how it finished, or "pending".
fn boot(question: Question, events: [Sample], size: Int, ending: Str) -> Boot {
  session = events[..size]
  chain = chains(question, session, []).sorted_by(c => (-c.size, -(c.first() else 0)))[0]
  next_step = question.steps.get(chain.size)
  obstacle = session[(chain.last() else -1) + 1..].first_where(
    event => any_fits(question.disqualify, event) or (next_step is some(step) and step.fits(event))
  )
  disqualifier =
    question.disqualify.first_where(want => obstacle is some(event) and want.fits(event))
  closing = events[if ending == "restarted" { size } else { size - 1 }]
  last_heard = session.get(if ending == "ended" { size - 2 } else { size - 1 })

  var shown = List<(Sample, List<Text>)>()
  for at, event in events.first_items(size + 1) {
    var roles = List<Text>()
    if chain.find(at) is some(step) { roles.push("step {step + 1}") }
    if event == obstacle {
      roles.push(if disqualifier is none { "too late" } else { "disqualifies" })
    }

    if event == last_heard { roles.push("last heard") }
    if event == closing and ending == "restarted" { roles.push("restart") }
    if event == closing and ending == "ended" { roles.push("end") }
    if not roles.is_empty() { shown.push((event, roles)) }
  }

  base = Record {
    console: session[0].console,
    began: session[0].time,
    steps: chain.map(at => session[at].time),
    outcome: ending,
  }

  record = if ending == "pending" {
    base
  } else if next_step is none {
    Record { ..base, outcome: "complete" }
  } else if obstacle is some(event) {
    Record {
      ..base,
      outcome: if disqualifier is none { "late" } else { "disqualified" },
      disqualified_by: disqualifier.map(want => want.label()),
      stopped: event.time,
    }
  } else {
    Record { ..base, stopped: closing.time }
  }

  Boot { record, first: session[0], own: session, shown }
}

// The sessions of one console, which has no more events before `clock`.
pub fn sessions(question: Question, events: [Sample], clock: Moment) -> List<Boot> {
  var boots = List<Boot>(), first = 0
  while first < events.size {
    if not question.start.is_empty() and not any_fits(question.start, events[first]) {
      first += 1
      continue
    }

    var last = first, ending = "pending"
    loop {
      silence = (events.get(last + 1)?.time else clock) - events[last].time
      if any_fits(question.end, events[last]) {
        ending = "ended"
      } else if question.idle is some(idle) and silence > idle {
        ending = "idle"
      } else if events.get(last + 1) is some(next) and any_fits(question.start, next) {
        ending = "restarted"
      }

      if ending != "pending" or last + 1 == events.size { break }
      last += 1
    }

    boots.push(boot(question, events[first..], last + 1 - first, ending))
    first = last + 1
  }

  boots
}
