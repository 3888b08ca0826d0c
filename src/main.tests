// These tests run the real main on a simulated machine.
import sim
import server/scenarios {
  CommandResult, check_all_or_nothing, check_concurrent, main_host, read_file, remove_file,
  run_command, start_command, wait, write_file,
}
import ./helpers { at, howfar, line, lines, refusal }
import ./end_to_end/actions { Action, readers, reads_of, with_inputs, writers }
import ./end_to_end/files { files_in, move_folder, replace_files }
import ./end_to_end/stores { boot_query, with_boots, with_store }

pub fn with_machine(scene: fn()) { scenarios.run(main, autostart: false, scene) }

test "init makes an empty store, and is safe to run again" with scenarios {
  with_machine(() => {
    expect refusal("status") == "there's no store in that folder; `init` makes one"
    expect howfar("init") == ""
    expect howfar("init") == ""
    expect howfar("status") == "0 events in 0 segments\n"
  })
}

test "init doesn't adopt a folder that has other files" with scenarios {
  with_machine(() => {
    write_file("db/00000001.blocks", "precious")
    expect refusal("init") == "the folder isn't empty, and has no store's manifest"
    expect read_file("db/00000001.blocks") == "precious"
  })
}

test "init is all or nothing" with scenarios {
  with_machine(() => check_all_or_nothing("db init", reads: ["db status"]))
}

// The first batch merges with the stored segment, and the second fills more than one of its own.
test "add is all or nothing" with scenarios {
  set_time_limit(120s)
  with_store(() => {
    _ = howfar("add", lines("a", "on@0"))
    write_file("in", lines("a", each("x@0", "x@1 x@2 x@3 x@4 x@5")))
    check_all_or_nothing("db add in", reads: ["db events", "db status"])
  })
}

test "add is all or nothing from a stream too" with scenarios {
  set_time_limit(120s)
  with_store(() => {
    _ = howfar("add", lines("a", "on@0"))
    check_all_or_nothing("db add", input: lines("a", "x@0"), reads: ["db events", "db status"])
  })
}

test "seal, define, run, compare and drop are all or nothing" with scenarios {
  set_time_limit(300s)
  action = each(Action.seal, Action.define, Action.run, Action.compare, Action.drop)
  with_inputs(() => check_all_or_nothing(action.on("db"), reads: reads_of("db")))
}

test "unseal is all or nothing" with scenarios {
  set_time_limit(120s)
  with_inputs(() => {
    _ = howfar("seal {at(120)}")
    check_all_or_nothing("db unseal", reads: reads_of("db"))
  })
}

test "an add that fills the disk before its commit leaves no files" with scenarios {
  with_boots(() => {
    files = files_in("db")
    batch = List.filled_by(50, n => line("c", n, "x")).join("")
    write_file("in", batch)
    room = each(0..12) * 100
    main_host().edit_disk((edit disk) => disk.free_bytes = room)
    answer = run_command("db add in")
    expect answer.exit_code == 2 and answer.stderr.ends_with(".blocks: the disk is full\n")
    expect files_in("db") == files

    piped = run_command("db add", input: batch)
    expect piped.exit_code == 2 and piped.stderr.ends_with(": the disk is full\n")
    expect files_in("db") == files
  })
}

test "a command that's waiting for its input holds up no other" with scenarios {
  action = each(Action.all)
  (command, input) = each(("add", lines("d", "on@0")), ("define third", "{boot_query}"))
  with_inputs(() => {
    waiting = start_command("db {command}")
    waiting.type_text(input)
    wait(1s)
    expect start_command(action.on("db")).wait_for_exit(5s) == 0

    waiting.close_input()
    expect waiting.wait_for_exit(5s) == 0
    expect howfar("check") == "ok\n"
  })
}

test "two commands at once act as if one ran after the other" with scenarios {
  set_time_limit(300s)
  first = each(writers() + [:events])
  second = each(writers() + [:events])
  with_inputs(() => check_concurrent(first.on("db"), second.on("db"), reads: reads_of("db")))
}

// Under this seal, the add is too late, and the run finishes a session that then stops the unseal.
test "unseal takes turns with the commands that its seal affects" with scenarios {
  set_time_limit(120s)
  other = each(Action.add, Action.run)
  with_inputs(() => {
    _ = howfar("seal {at(120)}")
    check_concurrent("db unseal", other.on("db"), reads: reads_of("db"))
  })
}

fn swap_stores() {
  move_folder("db", "aside")
  move_folder("twin", "db")
}

// What a command answered, and what the store in this folder holds after it.
fn outcome(answer: CommandResult, folder: Str) -> (CommandResult, List<CommandResult>) {
  (answer, reads_of(folder).map(command => run_command(command)))
}

test "a command works wholly on one store, whenever another takes its name" with scenarios {
  set_time_limit(300s)
  arguments = each(Action.all.map(action => action.arguments) + ["add", "init"])
  input = lines("a", "x@30")
  with_inputs(() => {
    _ = run_command("twin init")
    _ = run_command("twin add", input: lines("a", "on@1 rom@2") + lines("z", "on@0"))
    _ = run_command("twin define boot query")
    stores = [files_in("db"), files_in("twin")]
    expected = stores.map(files => {
      replace_files("alone", files)
      outcome(run_command("alone {arguments}", input: input), "alone")
    })

    for operation in 1..1000 {
      (answer, swapped) = sim.pause_at_file_operation(
        operation,
        1m,
        () => run_command("db {arguments}", input: input),
        _ => swap_stores(),
      )
      if swapped is none { return }

      on_first = outcome(answer, "aside") == expected[0] and files_in("db") == stores[1]
      on_second = outcome(answer, "db") == expected[1] and files_in("aside") == stores[0]
      expect on_first or on_second

      replace_files("aside", Map())
      replace_files("db", stores[0])
      replace_files("twin", stores[1])
    }

    panic("no command makes that many file operations")
  })
}

test "what a killed add leaves of its stream is removed" with scenarios {
  with_store(() => {
    _ = simulate(only: [:crash], () => run_command("db add", input: lines("a", "on@0")))
    _ = howfar("seal {at(0)}")
    expect files_in("db").keys().all(name => name == "manifest" or name.ends_with(".blocks"))
  })
}

test "an add whose store is deleted fails, and leaves the next one there alone" with scenarios {
  with_store(() => {
    adding = start_command("db add")
    adding.type_text(lines("a", "on@0"))
    wait(1s)
    _ = run_command("twin init")
    remove_file("db/manifest")
    move_folder("twin", "db")
    adding.close_input()
    expect adding.wait_for_exit(5s) == 2
    expect howfar("events") == ""
  })
}

// Holds the reader up before this file operation, while others add this batch, and run and replace
// its query. They mustn't wait, and it has to print the store as it was before them or after.
// Returns whether it made that many operations.
fn expect_one_state(reader: Str, operation: Int, batch: Str) -> Bool {
  write_file("more", batch)
  write_file("query", boot_query)
  before = howfar(reader)
  (printed, writers) = sim.pause_at_file_operation(
    operation,
    1m,
    () => howfar(reader),
    _ => {
      for writer in ["add more", "run boot", "drop boot", "define boot query", "run boot"] {
        expect start_command("db {writer}").wait_for_exit(5s) == 0
      }
    },
  )

  expect printed == before or printed == howfar(reader)
  writers is not none
}

fn boots_from(first: Int, count: Int) -> Text {
  List.filled_by(count, n => line("a", first + n, "on")).join("")
}

// Adds batches of these sizes to a new store, whose segments hold 16 events, and runs "boot".
fn with_batches(sizes: [Int], scene: fn()) {
  with_machine(() => {
    _ = howfar("init --segment-size 384")
    _ = howfar("define boot", boot_query)
    for n, size in sizes { _ = howfar("add", boots_from(sizes[..n].sum(), size)) }
    _ = howfar("run boot")
    scene()
  })
}

// One more event merges the last three segments.
test "a reader holds up no writer, and prints one state, wherever it's held up" with scenarios {
  set_time_limit(300s)
  reader = each(readers()).arguments
  with_batches([16, 8, 3, 1], () => {
    files = files_in("db")
    var operation = 1
    while expect_one_state(reader, operation, boots_from(100, 1)) {
      replace_files("db", files)
      operation += 1
    }
  })
}

type BatchSize = Int where 1 <= it <= 20
type BatchSizes = List<BatchSize> where it.size <= 6

test "a reader loses no segment to a merge" (sizes: BatchSizes, more: BatchSize) with scenarios {
  set_time_limit(120s)
  with_batches(sizes.map(size => size), () => {
    for operation in 5..40 by 7 {
      _ = expect_one_state("events", operation, boots_from(100 * operation, more))
    }
  })
}
