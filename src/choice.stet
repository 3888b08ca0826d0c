// Which of a query's sessions a command covers. The query itself always runs over all of them.
import json
import system
import ./sessions { Session }
import ./values { Field, Value, no_value }

// A value that a session has to have.
pub data Condition { field: Field, value: Value }

pub Condition is Shown {
  fn text(self) -> Text { "{@field}={@value else no_value}" }
}

pub Condition is FromText {
  misfit = "must be KIND.FIELD=VALUE, with a FIELD other than time, console or kind, and a VALUE that's JSON or (none)"

  fn read(text: Str) -> Condition? {
    (key, some(written)) = text.cut('=') else return none
    field = try Field.read(key)
    if written == no_value { return Condition { field, value: none } }

    // An argument's stray bytes come escaped, and would pass for characters.
    source = system.raw_name_bytes(written)
    value = json.normalize(json.parse(source).json()) catch _ { return none }
    Condition { field, value }
  }
}

// A session is chosen if it passes both tests below. The second needs its values to be looked up.
pub data Choice {
  since: Moment? = none,
  until: Moment? = none,
  consoles: Set<Size>? = none,  // none for all of them
  conditions: List<Condition> = [],
}

// Whether it began at a chosen time, on a chosen console.
pub fn Choice.accepts_time_and_console(self, session: Session) -> Bool {
  began = session.first.time
  if @since is some(since) and began < since { return false }
  if @until is some(until) and began >= until { return false }

  if @consoles is some(consoles) { consoles.has(session.console) } else { true }
}

// Whether a session meets every condition, given its values for their fields.
pub fn Choice.accepts_values(self, values: [Value]) -> Bool {
  values == @conditions.map(condition => condition.value)
}
