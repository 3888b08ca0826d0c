// `add` stores a batch from a file or a stream, whole or not at all.
import server/scenarios {
  move_clock, read_file_bytes, run_command, start_command, wait, write_file,
}
import ../helpers { at, howfar, line, lines, refusal }
import ../main { with_machine }
import ./files { files_in, store_file }
import ./stores { with_store }

test "events read back in the order they were added, and consoles may lag" with scenarios {
  with_store(() => {
    first = lines("b", "on@50 x@50 x@51 x@52 off@53")
    second = line("a", 1, "panic", `{"code":7}`)
    write_file("in", first)
    expect howfar("add in") == "added 5 events\n"
    expect howfar("add", "\n{second}  \n") == "added 1 event\n"
    expect howfar("add", "") == "added 0 events\n"
    expect howfar("events") == first + second
    expect howfar("events --console a") == second
    expect refusal("events --console c") == "there's no console named c"
    expect run_command("db add missing").exit_code == 2
  })
}

test "a batch with a bad line adds nothing, even after whole segments of it" with scenarios {
  with_store(() => {
    _ = howfar("add", lines("a", "on@5"))
    good = lines("a", "x@6 x@7 x@8 x@9 x@10")
    expect refusal("add", good + "oops\n").starts_with("line 6: ")
    expect refusal("add", good + lines("a", "x@9"))
      == "line 6: {at(9)} is too late, since a is complete up to {at(10)}"
    expect refusal("add", lines("a", "x@4")).contains("too late")
    expect refusal("add", good + lines("b", "x@200000000000")).contains("in the future")
    expect howfar("events") == lines("a", "on@5")
    expect howfar("add", good) == "added 5 events\n"
  })
}

test "a refused batch gives its disk space back" with scenarios {
  with_store(() => {
    _ = refusal("add", lines("a", "x@6 x@7 x@8 x@9 x@10 x@1"))
    expect read_file_bytes(store_file(1)) is none
  })
}

test "long kinds count toward a segment's size" with scenarios {
  with_store(() => {
    _ = howfar("add", List.filled_by(3, n => line("a", n, "{n}".repeat(1000))).join(""))
    expect howfar("status").starts_with("3 events in 3 segments\n")
  })
}

test "consoles whose names aren't Unicode aren't taken for one console" with scenarios {
  with_store(() => {
    batch =
      lines("X", "on@0").replace("X", `tty\udc80`) + lines("X", "rom@1").replace("X", `tty\udc81`)
    expect refusal("add", batch) == `line 1: "console": has half a surrogate pair`
  })
}

test "a leap second shuts out no later event" with scenarios {
  event = lines("a", "x@0")
  with_store(() => {
    _ = howfar("add", event.replace(at(0), "2016-12-31T23:59:60.7Z"))
    _ = howfar("seal 2016-12-31T23:59:60.8Z")
    expect howfar("add", event.replace(at(0), "2017-01-01T00:00:00.1Z")) == "added 1 event\n"
  })
}

test "small batches are merged, and the files that they leave are removed" with scenarios {
  with_machine(() => {
    _ = howfar("init")
    batches = List.filled_by(13, second => line("a", second, "x"))
    for batch in batches { _ = howfar("add", batch) }
    expect howfar("events") == batches.join("")
    expect howfar("status").starts_with("13 events in 3 segments\n")
    expect files_in("db").count((name, _) => name.ends_with(".blocks")) == 3
  })
}

test "a stream that stays open for days isn't in the future" with scenarios {
  with_store(() => {
    adding = start_command("db add")
    adding.type_text(line("a", Clock.now().seconds(), "on"))
    wait(1s)
    later = Clock.now() + 48h
    move_clock(48h)
    adding.type_text(line("a", later.seconds(), "off"))
    adding.close_input()
    expect (adding.wait_for_exit(5s), adding.stderr()) == (some(0), "")
    expect adding.stdout() == "added 2 events\n"
  })
}

test "a stream's bad line is refused without waiting for the rest" with scenarios {
  with_store(() => {
    adding = start_command("db add")
    adding.type_text(lines("a", "on@0") + "\nU-Boot 2026.01\n")
    expect adding.wait_for_exit(5s) == 1
    expect adding.stderr().starts_with("howfar: line 3: ")
  })
}
