// The whole reports that `run` and `compare` should print, worked out from the model's sessions.
import time
import unicode
import ./model { Boot, Question }
import ./model_choice { Key }

pub fn text(question: Question, boots: [Boot], max_examples: Int) -> Text {
  var out = counts(question, boots)
  places = boots
    .group_by(boot => heading(question, boot))
    .values()
    .sorted_by(
      group => (is_pending(group[0]), steps(group[0]), -group.size, heading(question, group[0]))
    )
  for group in places {
    out.add("\n{heading(question, group[0])}: {group.size.with_noun("session", "sessions")}\n")
    out.add("  on {consoles(group)}\n")
    newest_first = group.sorted_by(boot => (boot.record.began, boot.first.serial)).reversed()
    for boot in newest_first.first_items(max_examples) { out.add(example(boot)) }
  }

  out
}

fn is_pending(boot: Boot) -> Bool { boot.record.outcome == "pending" }
fn steps(boot: Boot) -> Int { boot.record.steps.size }

fn step_title(question: Question, n: Int) -> Text {
  if n == 0 { "0 (session began)" } else { "{n} {question.steps[n - 1].label()}" }
}

fn first_line(boots: [Boot]) -> Text {
  finished = boots.count(boot => not is_pending(boot))
  "{finished.with_noun("finished session", "finished sessions")}, {boots.size - finished} pending\n\n"
}

fn count_cells(question: Question, boots: [Boot], n: Int) -> List<Text> {
  finished = boots.filter(boot => not is_pending(boot))
  pending = boots.filter(is_pending)
  reached = finished.count(boot => steps(boot) >= n)
  share = (reached * 1000).checked_div(finished.size)
  [
    "{reached}",
    if share is some(tenths) { "{(F64(tenths) / 10.0).to_fixed(1)}%" } else { "-" },
    if n == question.steps.size { "-" } else { "{finished.count(boot => steps(boot) == n)}" },
    "{pending.count(boot => steps(boot) == n)}",
  ]
}

fn counts(question: Question, boots: [Boot]) -> Text {
  var rows: List<List<Text>> = [["step", "reached", "share", "stopped", "pending"]]
  for n in 0..=question.steps.size {
    rows.push([step_title(question, n)] + count_cells(question, boots, n))
  }

  first_line(boots) + unicode.format_table(rows, [:left, :right, :right, :right, :right])
}

// What `compare` should print. A key of none is the console.
pub fn comparison(question: Question, boots: [Boot], keys: [Key?]) -> Text {
  titles = keys.map(key => key?.title() else "console")
  var rows: List<List<Text>> = [
    ["step"] + titles + ["reached", "share", "stopped", "pending", "median", "slowest"],
  ]

  // No value of the model's begins with a byte that comes after a tilde.
  groups = boots
    .group_by(boot => key_cells(boot, keys))
    .values()
    .sorted_by(group => key_cells(group[0], keys).map(cell => cell.replace("(none)", "~")))
  for n in 0..=question.steps.size {
    for group in groups {
      named = [step_title(question, n)] + key_cells(group[0], keys)
      rows.push(named + count_cells(question, group, n) + time_cells(group, n))
    }
  }

  alignments = List.filled(1 + keys.size, unicode.Align.left) + List.filled(6, unicode.Align.right)
  first_line(boots) + unicode.format_table(rows, alignments)
}

fn key_cells(boot: Boot, keys: [Key?]) -> List<Text> {
  keys.map(key => key?.value(boot) else boot.record.console)
}

fn time_cells(boots: [Boot], n: Int) -> List<Text> {
  times = boots
    .filter(boot => not is_pending(boot) and 1 <= n <= steps(boot))
    .map(boot => boot.record.steps[n - 1] - (boot.record.steps.get(n - 2) else boot.record.began))
  median = times.filter(took => 2 * times.count(other => other <= took) >= times.size).min()
  [median, times.max()].map(found => if found is some(took) { seconds(took) } else { "-" })
}

fn seconds(duration: Duration) -> Text { "{(F64(duration.micros() / 1000) / 1000.0).to_fixed(3)}s" }

fn heading(question: Question, boot: Boot) -> Text {
  step = step_title(question, steps(boot))
  reason = match boot.record.outcome {
    "complete" => return "Reached every step"
    "pending" => return "Pending at step {step}"
    "disqualified" => "disqualified by {boot.record.disqualified_by else panic("no pattern")}"
    "late" => "the next came after {time.format_duration(question.within)}"
    "idle" => "then went silent"
    else => "then {boot.record.outcome}"
  }

  "Stopped at step {step}, {reason}"
}

fn consoles(group: [Boot]) -> Text {
  busiest_first = group
    .group_by(boot => boot.first.console)
    .values()
    .sorted_by(boots => (-boots.size, boots[0].first.console[..]))
    .map(boots => "{boots[0].first.console} ({boots.size})")
  named = busiest_first.first_items(5).join(", ")
  if busiest_first.size > 5 { "{named} and {busiest_first.size - 5} more" } else { named }
}

fn example(boot: Boot) -> Text {
  var rows = List<List<Text>>()
  for (event, roles) in boot.shown {
    offset = seconds(event.time - boot.first.time)
    rows.push(["+{offset}", roles.join(", "), "{event.kind} {event.fields()}"])
  }

  "  {boot.first.console}, began {time.format(boot.record.began)}\n"
    + unicode.format_table(rows, [:right]).lines().map(row => "    {row}\n").join("")
}
