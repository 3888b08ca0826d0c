// Defining, running and dropping queries.
import server/scenarios
import ../bench { Bench }
import ../helpers { at, howfar, line, refusal }
import ../main { with_machine }
import ./stores { boot_query, with_boots, with_store }

test "a query can be dropped, but not changed" with scenarios {
  with_boots(() => {
    stricter = boot_query.replace("30s", "1s")
    expect howfar("define boot", boot_query) == ""
    expect refusal("define boot", stricter).contains("drop it first")
    expect refusal("define other", `{}`).starts_with("bad query: ")

    expect howfar("drop boot") == ""
    expect howfar("drop boot") == "there was no such query\n"
    for command in ["run", "compare", "sessions", "explain"] {
      expect refusal("{command} boot") == "there's no query named boot"
    }

    _ = howfar("define boot", stricter)
    expect howfar("run boot").contains("3 login                  0 ")
  })
}

test "a query is refused if its starts would end their own sessions" with scenarios {
  events = [
    (0, "power", `{"state":"on"}`),
    (1, "post", `{"code":1}`),
    (2, "post", `{"code":2.0}`),
    (3, "post", `{"code":"3","ok":true}`),
    (4, "post", `{"code":3,"ok":true}`),
    (6, "post", `{"code":3}`),
    (60, "reboot", ""),
    (62, "post", `{"code":1}`),
    (63, "post", `{"code":2}`),
    (64, "post", `{"code":3,"ok":true}`),
    (65, "post", `{"code":255}`),
    (66, "post", `{"code":3}`),
    (120, "reboot", ""),
    (121, "post", `{"code":1}`),
    (122, "post", `{"code":2}`),
    (123, "post", `{"code":3,"ok":true}`),
    (128, "post", `{"code":1}`),
    (129, "post", `{"code":2}`),
    (132, "post", `{"code":3}`),
    (133, "post", `{"code":3,"ok":true}`),
    (134, "post", `{"code":3}`),
    (140, "power", `{"state":"off"}`),
  ].map(((second, kind, fields)) => line("rack-1", second, kind, fields))
  on = `{"kind": "power", "state": "on"}`
  off = `{"kind": "power", "state": "off"}`
  source = `
    {"session": {"start": [START, "reboot"], "end": [END]},
     "steps": [{"kind": "post", "code": 1}, {"kind": "post", "code": 2},
               {"kind": "post", "code": 3, "ok": true}, {"kind": "post", "code": 3}],
     "within": "10s", "disqualify": [{"kind": "post", "code": 255}]}
    `
  before = `
    2 finished sessions, 1 pending

    step                   reached   share  stopped  pending  median  slowest
    0 (session began)            2  100.0%        0        0       -        -
    1 post code=1                2  100.0%        0        0  1.000s   2.000s
    2 post code=2                2  100.0%        0        0  1.000s   1.000s
    3 post code=3 ok=true        2  100.0%        1        1  1.000s   2.000s
    4 post code=3                1   50.0%        -        0  2.000s   2.000s
    `
  after = `
    3 finished sessions, 0 pending

    step                   reached   share  stopped  pending  median  slowest
    0 (session began)            3  100.0%        0        0       -        -
    1 post code=1                3  100.0%        0        0  2.000s   8.000s
    2 post code=2                3  100.0%        0        0  1.000s   1.000s
    3 post code=3 ok=true        3  100.0%        1        0  2.000s   4.000s
    4 post code=3                2   66.6%        -        0  1.000s   2.000s
    `
  with_store(() => {
    expect howfar("add", events[..18].join("")) == "added 18 events\n"
    for (start, end, kind) in [(on, off + `, "reboot"`, "reboot"), (`"power"`, off, "power")] {
      reason = refusal("define boot", source.replace("START", start).replace("END", end))
      expect reason.contains(kind)
      expect reason.contains("a start already finishes the session before it")
    }

    expect howfar("define boot", source.replace("START", on).replace("END", off)) == ""
    expect howfar("compare boot") == before + "\n"
    expect howfar("add", events[18..].join("")) == "added 4 events\n"
    expect howfar("compare boot") == after + "\n"
  })
}

test "a run counts sessions, and picks up those that were open" with scenarios {
  with_boots(() => {
    expected = `
      2 finished sessions, 1 pending

      step               reached   share  stopped  pending
      0 (session began)        2  100.0%        0        0
      1 rom                    2  100.0%        0        1
      2 kernel                 2  100.0%        1        0
      3 login                  1   50.0%        -        0

      Stopped at step 2 kernel, disqualified by panic: 1 session
        on a (1)

      Reached every step: 1 session
        on a (1)

      Pending at step 1 rom: 1 session
        on b (1)
      `
    expect howfar("status").ends_with("boot                     5\n")
    for _ in 0..2 { expect howfar("run boot --examples 0") == expected + "\n" }

    _ = howfar("seal {at(101)}")
    expect howfar("run boot").starts_with("2 finished sessions, 1 pending\n")
    _ = howfar("seal {at(102)}")
    expect howfar("run boot").starts_with("3 finished sessions, 0 pending\n")
  })
}

// Batches, retries, seals, unseals, and the definitions, runs and drops of several queries come in
// a random order. Each run has to agree with a model that starts from nothing.
test "every run matches the model, however the events arrive" (seed: u64) with scenarios {
  set_time_limit(120s)
  with_machine(() => {
    var bench = Bench.new(seed)
    for _ in 0..30 { bench.act() }
    bench.finish()
  })
}
