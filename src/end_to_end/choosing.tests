// Choosing sessions by time, console and value, and comparing groups of them.
import server/scenarios { run_command }
import ../helpers { at, began_where, howfar, line, lines, refusal }
import ../main { with_machine }
import ./stores { boot_query, with_boots, with_store }

const soak_events: [u8] = embed "../../example/soak.jsonl"
const soak_query: [u8] = embed "../../example/soak.json"

// Eight boots of two boards, with two versions of firmware. The query "boot" hasn't run yet.
fn with_soak(scene: fn()) {
  with_store(() => {
    expect howfar("add", soak_events.utf8_lossy()) == "added 44 events\n"
    expect howfar("define boot", soak_query.utf8_lossy()) == ""
    scene()
  })
}

test "sessions are chosen by when they began, and judged on all their events" with scenarios {
  with_boots(() => {
    expect howfar("run boot --until {at(10)}").starts_with("1 finished session, 1 pending\n")
    [first, second, pending] =
      howfar("sessions boot").lines().map(text => "{text}\n") else panic("there are three sessions")
    expect howfar("sessions boot --until {at(1)}") == first + pending
    expect howfar("sessions boot --since {at(10)}") == second
    expect howfar("sessions boot --since {at(10)} --until {at(10)}") == ""
    expect howfar("sessions boot --console b") == pending
    expect howfar("sessions boot --console b --console a") == first + second + pending
    expect howfar("sessions boot --console a --until {at(1)}") == first
  })
}

test "an unknown console is refused, and the query stays where it was" with scenarios {
  command = each("run", "sessions", "compare")
  with_boots(() => {
    status = howfar("status")
    expect refusal("{command} boot --console a --console c") == "there's no console named c"
    expect howfar("status") == status
  })
}

test "a malformed choice is a bad command line" with scenarios {
  command = each("run", "sessions", "compare")
  options = [
    "--since yesterday", "--until 2026-03-01", "--where fw=1", "--where on.fw", "--where on.fw=abc",
    "--where on.time=1",
  ]
  with_boots(
    () => for option in options {
      answer = run_command("db {command} boot {option}")
      expect (answer.exit_code, answer.stdout) == (2, "")
    }
  )
}

test "a report's counts, places and examples cover only the chosen sessions" with scenarios {
  with_soak(() => {
    expected = `
      2 finished sessions, 0 pending

      step               reached   share  stopped  pending
      0 (session began)        2  100.0%        0        0
      1 rom                    2  100.0%        1        0
      2 kernel                 1   50.0%        1        0
      3 login                  0    0.0%        -        0

      Stopped at step 1 rom, then went silent: 1 session
        on rack-2 (1)
        rack-2, began 2026-03-01T09:02:00.000Z
          +0.250s  step 1      rom
          +1.500s  last heard  log {"text":"training DRAM"}

      Stopped at step 2 kernel, disqualified by panic: 1 session
        on rack-2 (1)
        rack-2, began 2026-03-01T09:08:00.000Z
           +0.100s  step 1                    rom
          +10.100s  step 2                    kernel
          +12.000s  disqualifies, last heard  panic
          +20.000s  end                       power_off
      `
    expect howfar(`run boot --where 'power_on.fw="2.1"' --where 'power_on.rev="B"'`)
      == expected + "\n"
  })
}

test "a session has to pass every option" with scenarios {
  with_soak(() => {
    _ = howfar("run boot")
    expect howfar(
      "sessions boot --console rack-2 --where banner.build=7 --until 2026-03-01T09:00:01Z"
    )
      == `{"console":"rack-2","began":"2026-03-01T09:00:00.000Z","steps":["2026-03-01T09:01:15.250Z","2026-03-01T09:01:19.250Z","2026-03-01T09:01:26.250Z"],"outcome":"complete"}`
        + "\n"
  })
}

test "a session's values come from its own events, however it finishes" with scenarios {
  with_store(() => {
    _ = howfar("define boot", boot_query)
    events = [
      line("a", 0, "on"),
      line("b", 1, "x", `{"v":1}`),   // another console's
      line("a", 2, "on", `{"v":1}`),  // restarts the first session
      line("a", 3, "off", `{"v":1}`),
      line("a", 3, "x", `{"v":1}`),  // between sessions
      line("a", 4, "on"),
      line("a", 5, "x", `{"v":2}`),  // the last before a silence
      line("a", 200, "x", `{"w":1}`),
    ]
    _ = howfar("add", events.join(""))
    _ = howfar("run boot")
    expect began_where("on.v=1") == [2]
    expect began_where("off.v=1") == [2]
    expect began_where("x.v=2") == [4]
    expect began_where("x.v=(none)") == [0, 2]
    expect began_where("x.w=(none)") == [0, 2, 4]
  })
}

test "sessions takes no value from an event that's newer than the last run" with scenarios {
  with_machine(() => {
    _ = howfar("init")
    _ = howfar("define boot", boot_query)
    _ = howfar("add", lines("a", "on@0"))
    _ = howfar("run boot")
    _ = howfar("add", line("a", 1, "banner", `{"build":7}`))  // This joins the same segment.
    expect began_where("banner.build=(none)") == [0]
    _ = howfar("run boot")
    expect began_where("banner.build=7") == [0]
  })
}

test "a comparison has each group's own counts and times" with scenarios {
  with_soak(() => {
    expected = `
      7 finished sessions, 1 pending

      step               power_on.fw  reached   share  stopped  pending  median  slowest
      0 (session began)  "2.0"              3  100.0%        0        0       -        -
      0 (session began)  "2.1"              3  100.0%        0        0       -        -
      0 (session began)  (none)             1  100.0%        0        0       -        -
      1 rom              "2.0"              3  100.0%        0        0  0.600s  75.250s
      1 rom              "2.1"              3  100.0%        1        1  0.250s   0.300s
      1 rom              (none)             1  100.0%        1        0  0.500s   0.500s
      2 kernel           "2.0"              3  100.0%        0        0  3.500s   4.000s
      2 kernel           "2.1"              2   66.6%        1        0  9.000s  10.000s
      2 kernel           (none)             0    0.0%        0        0       -        -
      3 login            "2.0"              3  100.0%        -        0  8.000s   9.000s
      3 login            "2.1"              1   33.3%        -        0  8.000s   8.000s
      3 login            (none)             0    0.0%        -        0       -        -
      `
    expect howfar("compare boot --by power_on.fw") == expected + "\n"
    expect howfar("sessions boot").lines().size == 8
  })
}

test "groups are ordered key by key, with (none) last" with scenarios {
  with_soak(() => {
    expected = `
      4 finished sessions, 1 pending

      step               console  banner.build  reached   share  stopped  pending   median  slowest
      0 (session began)  rack-1   10                  1  100.0%        0        0        -        -
      0 (session began)  rack-1   12                  0       -        0        0        -        -
      0 (session began)  rack-1   (none)              1  100.0%        0        0        -        -
      0 (session began)  rack-2   null                1  100.0%        0        0        -        -
      0 (session began)  rack-2   (none)              1  100.0%        0        0        -        -
      1 rom              rack-1   10                  1  100.0%        0        0   0.300s   0.300s
      1 rom              rack-1   12                  0       -        0        1        -        -
      1 rom              rack-1   (none)              1  100.0%        1        0   0.500s   0.500s
      1 rom              rack-2   null                1  100.0%        0        0   0.100s   0.100s
      1 rom              rack-2   (none)              1  100.0%        1        0   0.250s   0.250s
      2 kernel           rack-1   10                  1  100.0%        0        0   9.000s   9.000s
      2 kernel           rack-1   12                  0       -        0        0        -        -
      2 kernel           rack-1   (none)              0    0.0%        0        0        -        -
      2 kernel           rack-2   null                1  100.0%        1        0  10.000s  10.000s
      2 kernel           rack-2   (none)              0    0.0%        0        0        -        -
      3 login            rack-1   10                  1  100.0%        -        0   8.000s   8.000s
      3 login            rack-1   12                  0       -        -        0        -        -
      3 login            rack-1   (none)              0    0.0%        -        0        -        -
      3 login            rack-2   null                0    0.0%        -        0        -        -
      3 login            rack-2   (none)              0    0.0%        -        0        -        -
      `
    period = "--since 2026-03-01T09:01:00Z --until 2026-03-01T09:09:00Z"
    expect howfar("compare boot --by console --by banner.build {period}") == expected + "\n"
  })
}

test "without a key all sessions form one group, and no sessions form none" with scenarios {
  with_soak(() => {
    expect howfar("compare boot").lines().last_items(2) == [
      "2 kernel                 5   71.4%        1        0  4.000s  10.000s",
      "3 login                  4   57.1%        -        0  8.000s   9.000s",
    ]
    expect howfar("compare boot --where banner.build=99")
      == "0 finished sessions, 0 pending\n\nstep  reached  share  stopped  pending  median  slowest\n"
  })
}

test "a malformed key is a bad command line" with scenarios {
  with_soak(
    () => for key in ["fw", "''", ".fw", "power_on.", "power_on.console"] {
      answer = run_command("db compare boot --by {key}")
      expect (answer.exit_code, answer.stdout) == (2, "")
    }
  )
}

test "control characters are hidden, and groups that print alike stay apart" with scenarios {
  hidden = [lines("a\u{1}", "on@0 off@1"), lines("a\u{2}", "on@0")]
  batch = if each(true, false) { hidden.join("") } else { hidden.reversed().join("") }
  with_store(() => {
    _ = howfar("define boot", boot_query)
    _ = howfar("add", batch + line("az", 0, "on", `{"v\u001b":"\u009b\n"}`))
    expected = `
      step               console  on.v�   reached   share  stopped  pending  median  slowest
      0 (session began)  az       "�\n"         0       -        0        1       -        -
      0 (session began)  a�       (none)        1  100.0%        1        0       -        -
      0 (session began)  a�       (none)        0       -        0        1       -        -
      `
    expect howfar("compare boot --by console --by 'on.v\u{1b}'").lines()[2..6] == expected.lines()
  })
}
