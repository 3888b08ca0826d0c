// What `run`, `sessions` and `explain` print.
import server/scenarios
import ../helpers { at, howfar, line, lines }
import ./stores { boot_query, with_boots, with_store }

test "examples show each chain, and what came after it" with scenarios {
  with_store(() => {
    _ = howfar("define boot", boot_query)
    _ = howfar("add", lines("a", "on@0 rom@1 kernel@40 disk@41") + lines("b", "on@0 rom@2 dram@3"))
    _ = howfar("add", lines("c", "on@0 rom@1") + line("c", 2, "panic", `{"pc":7}`))
    _ = howfar("add", lines("c", "dump@3 off@4 on@5 rom@6 x@7 x@8 on@9 x@10 x@11 x@12 off@13"))
    _ = howfar("add", lines("a", "on@50") + line("a", 51, "red\u{1b}[31m"))
    _ = howfar("seal {at(104)}")
    expected = `
      Stopped at step 0 (session began), then ended: 1 session
        on c (1)
        c, began 1970-01-01T00:00:09.000Z
          +3.000s  last heard  x
          +4.000s  end         off

      Stopped at step 1 rom, disqualified by panic: 1 session
        on c (1)
        c, began 1970-01-01T00:00:00.000Z
          +1.000s  step 1        rom
          +2.000s  disqualifies  panic {"pc":7}
          +3.000s  last heard    dump
          +4.000s  end           off

      Stopped at step 1 rom, the next came after 30s: 1 session
        on a (1)
        a, began 1970-01-01T00:00:00.000Z
           +1.000s  step 1      rom
          +40.000s  too late    kernel
          +41.000s  last heard  disk
          +50.000s  restart     on

      Stopped at step 1 rom, then restarted: 1 session
        on c (1)
        c, began 1970-01-01T00:00:05.000Z
          +1.000s  step 1      rom
          +3.000s  last heard  x
          +4.000s  restart     on

      Stopped at step 1 rom, then went silent: 1 session
        on b (1)
        b, began 1970-01-01T00:00:00.000Z
          +2.000s  step 1      rom
          +3.000s  last heard  dram

      Pending at step 0 (session began): 1 session
        on a (1)
        a, began 1970-01-01T00:00:50.000Z
          +1.000s  last heard  red�[31m
      `
    expect howfar("run boot").lines()[8..] == expected.lines()
  })
}

test "an example's events are in order when its end event is a step too" with scenarios {
  with_store(() => {
    _ = howfar("define boot", boot_query.replace("off", "login"))
    _ = howfar("add", lines("a", "on@0 rom@1 kernel@2 disk@3 login@4"))
    expected = ["    +3.000s  last heard   disk", "    +4.000s  step 3, end  login"]
    expect howfar("run boot").lines().last_items(2) == expected
  })
}

test "a place names the consoles that stop there most" with scenarios {
  with_store(() => {
    _ = howfar("define boot", boot_query)
    for name in "g f e d c b a".words() { _ = howfar("add", lines(name, "on@0 off@1")) }
    _ = howfar("add", lines("f", "on@2 off@3"))
    expect howfar("run boot").contains("on f (2), a (1), b (1), c (1), d (1) and 2 more\n")
  })
}

test "sessions are printed as JSON Lines" with scenarios {
  with_boots(() => {
    _ = howfar("run boot")
    expected = """
      \{"console":"a","began":"{at(0)}","steps":["{at(1)}","{at(2)}","{at(3)}"],"outcome":"complete"}
      \{"console":"a","began":"{at(10)}","steps":["{at(11)}","{at(12)}"],"outcome":"disqualified","disqualified_by":"panic","stopped":"{at(13)}"}
      \{"console":"b","began":"{at(0)}","steps":["{at(1)}"],"outcome":"pending"}
      """
    expect howfar("sessions boot") == expected + "\n"
  })
}

test "explain lists the indexes that a query merges" with scenarios {
  with_boots(() => {
    _ = howfar("add", lines("b", "x@2 x@3 y@4"))
    expected = `
      merges index  events
      on                 3
      off                1
      rom                3
      kernel             2
      login              1
      panic              1

      skips 2 indexes with 3 events
      reads the timeline, for every event's time
      the next run scans 2 of 4 segments
      `
    expect howfar("explain boot") == expected + "\n"
  })
}
