// A command takes effect whole or not at all, through kills, power cuts and failing disks.
import server/scenarios { check_all_or_nothing, main_host, run_command, write_file }
import ../helpers { at, howfar, line, lines }
import ../main { with_machine }
import ./actions { Action, reads_of, with_inputs }
import ./files { files_in }
import ./stores { with_boots, with_store }

test "init is all or nothing" with scenarios {
  with_machine(() => check_all_or_nothing("db init", reads: ["db status"]))
}

// The first batch merges with the stored segment, and the second fills more than one of its own.
test "add is all or nothing" with scenarios {
  set_time_limit(120s)
  with_store(() => {
    _ = howfar("add", lines("a", "on@0"))
    write_file("in", lines("a", each("x@0", "x@1 x@2 x@3 x@4 x@5")))
    check_all_or_nothing("db add in", reads: ["db events", "db status"])
  })
}

test "add is all or nothing from a stream too" with scenarios {
  set_time_limit(120s)
  with_store(() => {
    _ = howfar("add", lines("a", "on@0"))
    check_all_or_nothing("db add", input: lines("a", "x@0"), reads: ["db events", "db status"])
  })
}

test "seal, define, run, compare and drop are all or nothing" with scenarios {
  set_time_limit(300s)
  action = each(Action.seal, Action.define, Action.run, Action.compare, Action.drop)
  with_inputs(() => check_all_or_nothing(action.on("db"), reads: reads_of("db")))
}

test "unseal is all or nothing" with scenarios {
  set_time_limit(120s)
  with_inputs(() => {
    _ = howfar("seal {at(120)}")
    check_all_or_nothing("db unseal", reads: reads_of("db"))
  })
}

test "an add that fills the disk before its commit leaves no files" with scenarios {
  with_boots(() => {
    files = files_in("db")
    batch = List.filled_by(50, n => line("c", n, "x")).join("")
    write_file("in", batch)
    room = each(0..12) * 100
    main_host().edit_disk((edit disk) => disk.free_bytes = room)
    answer = run_command("db add in")
    expect answer.exit_code == 2 and answer.stderr.ends_with(".blocks: the disk is full\n")
    expect files_in("db") == files

    piped = run_command("db add", input: batch)
    expect piped.exit_code == 2 and piped.stderr.ends_with(": the disk is full\n")
    expect files_in("db") == files
  })
}

test "what a killed add leaves of its stream is removed" with scenarios {
  with_store(() => {
    _ = simulate(only: [:crash], () => run_command("db add", input: lines("a", "on@0")))
    _ = howfar("seal {at(0)}")
    expect files_in("db").keys().all(name => name == "manifest" or name.ends_with(".blocks"))
  })
}
