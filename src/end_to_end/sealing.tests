// `seal` and `unseal` move consoles' clocks, and never change a saved session.
import server/scenarios
import ../helpers { at, howfar, lines, refusal }
import ../main { with_machine }
import ./stores { boot_query, with_boots, with_store }

test "a seal moves clocks forward, and shuts out earlier events" with scenarios {
  with_store(() => {
    _ = howfar("add", lines("a", "on@0") + lines("b", "on@0") + lines("c", "on@50"))
    expect howfar("seal {at(10)}") == ""
    expect howfar("seal {at(20)} --console b") == ""
    expect howfar("status").ends_with("a        {at(10)}\nb        {at(20)}\nc        {at(50)}\n")
    expect refusal("add", lines("a", "x@9")).contains("too late")
    expect howfar("add", lines("a", "x@10") + lines("new", "on@0")) == "added 2 events\n"
    expect refusal("seal 9000-01-01T00:00:00Z") == "9000-01-01T00:00:00.000Z is in the future"
    expect refusal("seal {at(30)} --console d") == "there's no console named d"
  })
}

test "unseal takes back the seals on the chosen consoles" with scenarios {
  first = `
    {"time":"2026-03-01T09:00:00Z","console":"rack-1","kind":"power_on"}
    {"time":"2026-03-01T09:00:01Z","console":"rack-1","kind":"rom"}
    {"time":"2026-03-01T09:00:05Z","console":"rack-2","kind":"power_on"}
    {"time":"2026-03-01T09:00:06Z","console":"rack-2","kind":"rom"}
    {"time":"2026-03-01T09:00:20.250Z","console":"rack-2","kind":"power_off"}
    {"time":"2026-03-01T09:00:40Z","console":"rack-1","kind":"power_off"}
    `
  rest = `
    {"time":"2026-03-01T09:00:30Z","console":"rack-2","kind":"power_on"}
    {"time":"2026-03-01T09:00:40Z","console":"rack-1","kind":"power_on"}
    {"time":"2026-03-01T09:00:41Z","console":"rack-1","kind":"rom"}
    `
  status = `
    6 events in 1 segment

    console  complete up to
    rack-1   2026-03-01T12:00:00.000Z
    rack-2   2026-03-01T09:00:20.250Z
    `
  with_machine(() => {
    _ = howfar("init")
    expect howfar("add", first) == "added 6 events\n"
    expect howfar("seal 2026-03-01T12:00:00Z") == ""
    expect refusal("unseal --console rack-1 --console rack-9") == "there's no console named rack-9"
    expect howfar("unseal --console rack-2") == ""
    expect howfar("status") == status + "\n"
    expect howfar("unseal") == ""
    expect howfar("add", rest) == "added 3 events\n"
  })
}

test "unseal goes back to each console's last event, however many seals there were" with scenarios {
  with_store(() => {
    expect howfar("unseal") == ""
    _ = howfar("add", lines("a", "on@0 x@1") + lines("b", "on@0 x@1 x@2 x@3 x@4 x@5 x@6"))
    _ = howfar("seal {at(10)}")
    _ = howfar("add", lines("b", "x@10"))
    for second in [20, 30] { _ = howfar("seal {at(second)}") }
    for options in ["--console a --console b --console a", ""] {
      expect howfar("unseal {options}") == ""
      expect howfar("status").ends_with("a        {at(1)}\nb        {at(10)}\n")
    }

    expect refusal("add", lines("b", "x@9")).contains("too late")
    _ = howfar("seal {at(5)}")
    expect howfar("status").ends_with("a        {at(5)}\nb        {at(10)}\n")
  })
}

test "a seal that finished a saved session stays until its query is dropped" with scenarios {
  with_boots(() => {
    _ = howfar("seal {at(102)}")
    _ = howfar(each("run boot", "compare boot --console a"))
    (status, sessions) = (howfar("status"), howfar("sessions boot"))
    expect refusal("unseal")
      == "b can't be unsealed, since the query boot has saved a session that the seal finished; "
        + "drop the query first"
    expect (howfar("status"), howfar("sessions boot")) == (status, sessions)
    expect howfar("unseal --console a") == ""

    for command in ["drop boot", "unseal"] { expect howfar(command) == "" }
    _ = howfar("add", lines("b", "kernel@2 login@3 off@4"))
    _ = howfar("define boot", boot_query)
    expect howfar("run boot").contains("Reached every step: 2 sessions")
  })
}

test "a saved session holds its seal even if the idle time is zero" with scenarios {
  with_store(() => {
    _ = howfar("define boot", boot_query.replace("100s", "0s"))
    _ = howfar("add", lines("a", "on@0"))
    for command in ["seal {at(1)}", "run boot"] { _ = howfar(command) }
    expect refusal("unseal").starts_with("a can't be unsealed")
  })
}

test "a session that a run left pending carries on after unseal" with scenarios {
  with_boots(() => {
    for command in ["seal {at(101)}", "run boot", "seal {at(500)}", "unseal"] {
      _ = howfar(command)
    }

    _ = howfar("add", lines("b", "kernel@2 login@3 off@4"))
    expect howfar("run boot").contains("Reached every step: 2 sessions")
  })
}

test "a session no longer depends on its seal once a later event is stored" with scenarios {
  with_boots(() => {
    for command in ["seal {at(102)}", "run boot"] { _ = howfar(command) }
    _ = howfar("add", lines("b", "x@102"))
    for command in ["seal {at(500)}", "unseal"] { _ = howfar(command) }
    expect howfar("status").contains("b        {at(102)}\n")
  })
}
