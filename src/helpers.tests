// What the tests of whole commands share.
import json
import time
import server/scenarios { run_command }
import ./event { Event }
import ./export

// Runs a command on the store "db", which has to succeed, and returns what it prints.
pub fn howfar(arguments: Str, input: Str = "") -> Text {
  answer = run_command("db {arguments}", input: input)
  expect (answer.exit_code, answer.stderr) == (0, "")
  answer.stdout
}

// Runs a command that has to be refused, and returns the reason.
pub fn refusal(arguments: Str, input: Str = "") -> Text {
  answer = run_command("db {arguments}", input: input)
  expect (answer.exit_code, answer.stdout) == (1, "")
  answer.stderr.trim_prefix("howfar: ").trim_end()
}

// A time that the simulated machine's clock is well past.
pub fn at(second: Int) -> Text { time.format(Moment.from_seconds(second)) }

pub fn line(console: Str, second: Int, kind: Str, fields: Str = "") -> Text {
  Event { time: Moment.from_seconds(second), console, kind, fields }.json() + "\n"
}

// One console's events, from a script such as "on@0 kernel@5".
pub fn lines(console: Str, script: Str) -> Text {
  script.words()
    .map(word => {
      (kind, some(second)) = word.cut('@') else panic("no time")
      line(console, second.to_int() else panic("bad time"), kind)
    })
    .join("")
}

// The seconds at which the sessions of "boot" that meet this condition began.
pub fn began_where(condition: Str) -> List<Int> {
  howfar("sessions boot --where '{condition}'")
    .lines()
    .map(text => json.decode<export.Record>(text).began.seconds())
}
