// Divides sessions into groups that agree on some keys, and finds how far and how fast each got.
import ./funnel { Counts }
import ./sessions { Session }
import ./values { Field, Value }

pub type GroupKey = console | field(Field)

pub GroupKey is Shown {
  fn text(self) -> Text {
    match self {
      :console => "console"
      :field(field) => "{field}"
    }
  }
}

pub GroupKey is FromText {
  misfit = "must be console, or KIND.FIELD with a FIELD other than time, console or kind"

  fn read(text: Str) -> GroupKey? {
    if text == "console" { :console } else { :field(try Field.read(text)) }
  }
}

// What a group's sessions have for each key. A console's name is bare, and not JSON.
pub type Label = List<Value>

pub fn fields(keys: [GroupKey]) -> List<Field> {
  keys.filter_map(key => if key is :field(field) { field } else { none })
}

// `values` are the session's values for `fields(keys)`.
pub fn label(keys: [GroupKey], console: Str, values: [Value]) -> Label {
  var label: Label = values
  for at, key in keys {
    if key is :console { label.insert(at, console) }
  }

  label
}

pub type Group {
  pub readonly counts: Counts,
  // `times[n]` has how long each finished session that reached step n + 1 took to get there.
  times: List<List<Duration>>,
}
  claim @times.size == @counts.step_count
  claim every n, at_step in @times { at_step.size == @counts.finished.reached[n + 1] }

fn Group.new(step_count: Size) -> Group {
  Group { counts: Counts.new(step_count), times: List.filled(step_count, []) }
}

fn Group.add(edit self, session: Session) {
  // Each step that a finished session reached gets its time from the step before, or from the
  // start.
  claim every n, before in old @times {
    if session.ending is not none and n < session.chain.size {
      marks = [session.first] + session.chain
      @times[n] == before + [marks[n + 1].time - marks[n].time]
    } else {
      @times[n] == before
    }
  }

  @counts.add(session)
  if session.ending is none { return }

  for n, mark in session.chain {
    before = if n == 0 { session.first } else { session.chain[n - 1] }
    @times[n].push(mark.time - before.time)
  }
}

pub data Timing { median: Duration, slowest: Duration }

// None for step 0, and for a step that no finished session reached.
pub fn Group.timing(self, step: Size) -> Timing? {
  if step == 0 { none } else { timing_of(@times[step - 1]) }
}

// Of two middle times, the median is the lower.
fn timing_of(times: [Duration]) -> Timing? {
  claim (result is none) == times.is_empty()
  claim if result is some(timing) {
    times.has(timing.slowest) and every time in times { time <= timing.slowest }
  }

  claim if result is some(timing) {
    2 * times.count(time => time < timing.median) < times.size
      and 2 * times.count(time => time <= timing.median) >= times.size
  }

  if times.is_empty() { return none }

  sorted = times.sorted()
  Timing { median: sorted[(sorted.size - 1) / 2], slowest: sorted[sorted.size - 1] }
}

pub type Comparison { pub readonly total: Counts, pub readonly groups: Map<Label, Group> = Map() }
  claim every _, group in @groups { group.counts.step_count == @total.step_count }

  // At every step, the groups' counts add up to those of all the sessions.
  claim every n, count in @total.finished.reached {
    count == @groups.values().sum(group => group.counts.finished.reached.get(n) else 0)
  }

  claim every n, count in @total.pending.reached {
    count == @groups.values().sum(group => group.counts.pending.reached.get(n) else 0)
  }

pub fn Comparison.new(step_count: Size) -> Comparison {
  claim result.total.counted.is_empty() and result.groups.is_empty()

  Comparison { total: Counts.new(step_count) }
}

pub fn Comparison.add(edit self, label: Label, session: Session) {
  claim @total.counted == old @total.counted + [session]

  // The session joins its own group as it is, and no other group.
  claim @groups[label].counts.counted
    == if (old @groups).get(label) is some(group) {
      group.counts.counted + [session]
    } else {
      [session]
    }

  claim every other: Label {
    other == label or @groups.get(other) == (old @groups).get(other)
  }

  @total.add(session)
  @groups.get_or_insert_by(label, () => Group.new(@total.step_count)).add(session)
}
