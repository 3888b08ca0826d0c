// These tests run the real main on a simulated machine. So do those in end_to_end/, which has a
// file for each subject.
import server/scenarios { read_file, write_file }
import ./helpers { howfar, refusal }

pub fn with_machine(scene: fn()) { scenarios.run(main, autostart: false, scene) }

test "init makes an empty store, and is safe to run again" with scenarios {
  with_machine(() => {
    expect refusal("status") == "there's no store in that folder; `init` makes one"
    expect howfar("init") == ""
    expect howfar("init") == ""
    expect howfar("status") == "0 events in 0 segments\n"
  })
}

test "init doesn't adopt a folder that has other files" with scenarios {
  with_machine(() => {
    write_file("db/00000001.blocks", "precious")
    expect refusal("init") == "the folder isn't empty, and has no store's manifest"
    expect read_file("db/00000001.blocks") == "precious"
  })
}

const bench_events = `
  {"time":"2026-03-01T09:00:00Z","console":"rack-1","kind":"power_on"}
  {"time":"2026-03-01T09:00:01Z","console":"rack-1","kind":"rom"}
  {"time":"2026-03-01T09:00:02Z","console":"rack-1","kind":"kernel"}
  {"time":"2026-03-01T09:00:03Z","console":"rack-1","kind":"panic"}
  {"time":"2026-03-01T09:00:04Z","console":"rack-1","kind":"rom"}
  {"time":"2026-03-01T09:00:05Z","console":"rack-1","kind":"kernel"}
  {"time":"2026-03-01T09:00:14Z","console":"rack-1","kind":"login"}
  {"time":"2026-03-01T09:00:20Z","console":"rack-1","kind":"power_off"}
  {"time":"2026-03-01T09:01:00Z","console":"rack-1","kind":"power_on"}
  {"time":"2026-03-01T09:01:01Z","console":"rack-1","kind":"rom"}
  {"time":"2026-03-01T09:01:12Z","console":"rack-1","kind":"kernel"}
  {"time":"2026-03-01T09:01:13Z","console":"rack-1","kind":"log","text":"mounting"}
  {"time":"2026-03-01T09:02:00Z","console":"rack-1","kind":"power_on"}
  {"time":"2026-03-01T09:02:01Z","console":"rack-1","kind":"rom"}
  {"time":"2026-03-01T10:00:00+01:00","console":"rack-2","kind":"power_on"}
  {"time":"2026-03-01T10:00:00.5+01:00","console":"rack-2","kind":"rom","rev":"B"}
  {"time":"2026-03-01T10:00:30+01:00","console":"rack-2","kind":"power_on"}
  {"time":"2026-03-01T10:00:40+01:00","console":"rack-2","kind":"power_off"}
  `

const bench_query = `
  {"session": {"start": ["power_on"], "end": ["power_off"]}, "steps": ["rom", "kernel", "login"],
   "within": "10s", "disqualify": ["panic"]}
  `

test "a bench's log goes from its file to a report" with scenarios {
  explanation = `
    merges index  events
    power_on           5
    power_off          2
    rom                5
    kernel             3
    login              1
    panic              1

    skips 1 index with 1 event
    skips the timeline
    the next run scans 1 of 1 segment
    `
  full_report = `
    4 finished sessions, 1 pending

    step               reached   share  stopped  pending
    0 (session began)        4  100.0%        1        0
    1 rom                    3   75.0%        2        1
    2 kernel                 1   25.0%        0        0
    3 login                  1   25.0%        -        0

    Stopped at step 0 (session began), then ended: 1 session
      on rack-2 (1)
      rack-2, began 2026-03-01T09:00:30.000Z
         +0.000s  last heard  power_on
        +10.000s  end         power_off

    Stopped at step 1 rom, the next came after 10s: 1 session
      on rack-1 (1)
      rack-1, began 2026-03-01T09:01:00.000Z
         +1.000s  step 1      rom
        +12.000s  too late    kernel
        +13.000s  last heard  log {"text":"mounting"}
        +60.000s  restart     power_on

    Stopped at step 1 rom, then restarted: 1 session
      on rack-2 (1)
      rack-2, began 2026-03-01T09:00:00.000Z
         +0.500s  step 1, last heard  rom {"rev":"B"}
        +30.000s  restart             power_on

    Reached every step: 1 session
      on rack-1 (1)
      rack-1, began 2026-03-01T09:00:00.000Z
         +4.000s  step 1              rom
         +5.000s  step 2              kernel
        +14.000s  step 3, last heard  login
        +20.000s  end                 power_off

    Pending at step 1 rom: 1 session
      on rack-1 (1)
      rack-1, began 2026-03-01T09:02:00.000Z
        +1.000s  step 1, last heard  rom
    `
  second_rack = `
    {"time":"2026-03-01T09:00:00.000Z","console":"rack-2","kind":"power_on"}
    {"time":"2026-03-01T09:00:00.500Z","console":"rack-2","kind":"rom","rev":"B"}
    {"time":"2026-03-01T09:00:30.000Z","console":"rack-2","kind":"power_on"}
    {"time":"2026-03-01T09:00:40.000Z","console":"rack-2","kind":"power_off"}
    `
  with_machine(() => {
    write_file("events.jsonl", bench_events + "\n")
    write_file("boot.json", bench_query)
    expect howfar("init") == ""
    expect howfar("add events.jsonl") == "added 18 events\n"

    retry = "\n" + bench_events.replace("\n", "\r\n") + "\r\n"
    expect howfar("add", retry) == "these events are already stored\n"

    expect howfar("define boot boot.json") == ""
    expect howfar("explain boot") == explanation + "\n"
    expect howfar("run boot") == full_report + "\n"
    expect howfar("events --console rack-2") == second_rack + "\n"
    expect howfar("drop soak") == "there was no such query\n"
  })
}
