// These tests run the real main on a simulated machine.
import json
import sim
import server/scenarios {
  CommandResult, check_all_or_nothing, check_concurrent, main_host, read_file, read_file_bytes,
  remove_file, run_command, start_command, wait, write_file,
}
import ./helpers { at, began_where, howfar, line, lines, refusal }
import ./end_to_end/actions { Action, readers, reads_of, with_inputs, writers }
import ./end_to_end/files {
  blocks_of, contents_of, files_in, move_folder, replace_files, store_file,
}
import ./end_to_end/stores {
  boot_query, first_log, first_store, pending_store, sealed_batches, sealed_store, with_boots,
  with_saved_store, with_store,
}

pub fn with_machine(scene: fn()) { scenarios.run(main, autostart: false, scene) }

test "init makes an empty store, and is safe to run again" with scenarios {
  with_machine(() => {
    expect refusal("status") == "there's no store in that folder; `init` makes one"
    expect howfar("init") == ""
    expect howfar("init") == ""
    expect howfar("status") == "0 events in 0 segments\n"
  })
}

test "init doesn't adopt a folder that has other files" with scenarios {
  with_machine(() => {
    write_file("db/00000001.blocks", "precious")
    expect refusal("init") == "the folder isn't empty, and has no store's manifest"
    expect read_file("db/00000001.blocks") == "precious"
  })
}

test "init is all or nothing" with scenarios {
  with_machine(() => check_all_or_nothing("db init", reads: ["db status"]))
}

test "a damaged manifest is reported, and isn't replaced" with scenarios {
  with_machine(() => {
    write_file("db/manifest", "not what it was")
    damaged = CommandResult { exit_code: 3, stderr: "howfar: db/manifest is damaged\n" }
    expect run_command("db status") == damaged
    expect run_command("db init") == damaged
  })
}

// The first batch merges with the stored segment, and the second fills more than one of its own.
test "add is all or nothing" with scenarios {
  set_time_limit(120s)
  with_store(() => {
    _ = howfar("add", lines("a", "on@0"))
    write_file("in", lines("a", each("x@0", "x@1 x@2 x@3 x@4 x@5")))
    check_all_or_nothing("db add in", reads: ["db events", "db status"])
  })
}

test "add is all or nothing from a stream too" with scenarios {
  set_time_limit(120s)
  with_store(() => {
    _ = howfar("add", lines("a", "on@0"))
    check_all_or_nothing("db add", input: lines("a", "x@0"), reads: ["db events", "db status"])
  })
}

test "a store from the first release carries on where it was" with scenarios {
  with_saved_store(first_store, () => {
    expect howfar("check") == "ok\n"
    expect howfar("sessions boot").lines().size == 2
    expect howfar("add", lines("b", "kernel@2 off@3")) == "added 2 events\n"
    expect howfar("run boot").starts_with("3 finished sessions, 0 pending\n")

    _ = howfar("define fresh", boot_query)
    for command in ["run", "sessions"] {
      expect howfar("{command} boot") == howfar("{command} fresh")
    }
  })
}

test "sessions that the first release saved can be chosen and compared" with scenarios {
  with_saved_store(first_store, () => {
    expect began_where("login.x=(none)") == [0, 10]
    _ = howfar("add", line("b", 2, "banner", `{"build":7}`))
    _ = howfar("define fresh", boot_query)
    keys = "--by console --by banner.build"
    expect howfar("compare boot {keys}") == howfar("compare fresh {keys}")
    expect began_where("banner.build=7") == [0]
  })
}

test "an older release's seal can be taken back" with scenarios {
  with_saved_store(sealed_store, () => {
    expect refusal("unseal").starts_with("c can't be unsealed")
    expect howfar("unseal --console a --console b") == ""
    expect howfar("status").contains("a        {at(1)}\nb        {at(5)}\nc        {at(500)}\n")
    expect howfar("add", lines("a", "kernel@1 login@2 off@3")) == "added 3 events\n"
    expect howfar("run boot").contains("Reached every step: 1 session")
  })
}

test "a batch isn't stored twice after an older release's seal is taken back" with scenarios {
  with_saved_store(sealed_store, () => {
    for command in ["drop boot", "seal {at(60)}", "unseal"] { _ = howfar(command) }

    // None of these was stored in a row before the seal.
    fresh = ["rom@1 x@1", "x@1 y@1", "y@1 y@1 y@1 y@1 y@1 y@1", "p@1 q@1", "q@1"].map(
      script => lines("a", script)
    )
    for batch in fresh {
      for retry in sealed_batches()[1..] {
        expect howfar("add", retry) == "these events are already stored\n"
      }

      expect howfar("add", batch).starts_with("added")
      for command in ["seal {at(60)}", "unseal"] { _ = howfar(command) }
    }

    expect refusal("add", sealed_batches()[0]).contains("too late")
    expect howfar("events") == (sealed_batches() + fresh).join("")
  })
}

test "a batch is new if it has a console that was never unsealed, or is at a later time"
    with scenarios {
  with_saved_store(sealed_store, () => {
    _ = howfar("unseal --console a")
    expect howfar("add", lines("a", "y@1") + lines("d", "y@1")) == "added 2 events\n"
    _ = howfar("seal {at(60)} --console a")
    expect howfar("add", lines("a", "y@60")) == "added 1 event\n"
  })
}

test "an older release's competing attempts carry on, in a query that's now refused"
    with scenarios {
  with_saved_store(pending_store, () => {
    _ = howfar("add", lines("a", "r@12 s@13 off@14") + lines("b", "q@6 off@7"))
    _ = howfar("add", lines("c", "reboot@8 p@9"))
    _ = howfar("run boot")
    records = howfar("sessions boot").lines().map(text => json.decode<export.Record>(text))
    expect records.map(
      record => "{record.console} {record.steps.map(step => step.seconds())} {record.outcome}"
    )
      == [
        "c [1, 2] restarted",
        "c [] ended",
        "a [8, 9, 12, 13] complete",
        "b [1, 2, 3] disqualified",
        "c [] ended",
      ]
  })
}

// What each command that reports on the store prints, once "boot" is up to date.
fn right_answers() -> Map<Action, Text> {
  _ = howfar("run boot")
  Map.of(readers() + [:run, :compare], action => (action, howfar(action.arguments)))
}

// While the file has these contents, `check` has to report it, and every other command has to
// either report it or give its right answer.
fn expect_damage_noticed(path: Str, broken: [u8], answers: Map<Action, Text>) {
  whole = contents_of(path)
  write_file(path, broken)

  damaged = CommandResult { exit_code: 3, stderr: "howfar: {path} is damaged\n" }
  expect run_command("db check") == damaged
  for action, right in answers {
    // What's printed before the damage is met has to be right too.
    answer = run_command(action.on("db"))
    expect answer == CommandResult { stdout: right }
      or (answer == CommandResult { ..damaged, stdout: answer.stdout }
        and right.starts_with(answer.stdout))
  }

  write_file(path, whole)
}

// With a run after it, the store's files are a manifest, a log and four segments.
test "a damaged file is reported, and never changes an answer" (position: u16, is_cut: Bool)
    with scenarios {
  set_time_limit(120s)
  with_boots(() => {
    answers = right_answers()
    for path in List.filled_by(6, n => store_file(n)) {
      var broken = contents_of(path)
      offset = Int(position) % broken.size
      if is_cut { broken.truncate(offset) } else { broken[offset] ^= 1 }
      expect_damage_noticed(path, broken, answers)
    }
  })
}

// Writes each of the store's blocks over each of this file's.
fn expect_misplaced_blocks_noticed(path: Str) {
  answers = right_answers()
  all_blocks = List.filled_by(6, n => blocks_of(store_file(n))).join([])
  own = blocks_of(path)
  for place, block in own {
    for other in all_blocks {
      // The manifest has no blocks after it that a change of size would break.
      if other == block or (other.size != block.size and own.size > 1) { continue }

      var broken = copy own
      broken[place] = other
      expect_damage_noticed(path, broken.join([]), answers)
    }
  }
}

test "any block that's written over another is reported" with scenarios {
  set_time_limit(120s)
  path = store_file(each(0..6))
  with_boots(() => expect_misplaced_blocks_noticed(path))
}

test "any block that's written over another is reported in the first release's files"
    with scenarios {
  set_time_limit(120s)
  path = store_file(each(0..6))
  with_saved_store(first_store, () => expect_misplaced_blocks_noticed(path))
}

test "a segment of another store is reported" with scenarios {
  with_store(() => {
    _ = howfar("define boot", boot_query)
    _ = howfar("add", lines("a", "on@1 rom@2"))
    _ = run_command("twin init")
    _ = run_command("twin add", input: lines("a", "on@1 rom@50"))
    expect_damage_noticed(store_file(2), contents_of("twin/00000001.blocks"), right_answers())
  })
}

test "a log whose blocks are repeated, swapped or missing is reported" with scenarios {
  with_store(() => {
    _ = howfar("define boot", boot_query)
    for boot in ["on@1 rom@2 kernel@3 login@4 off@5", "on@6 rom@7 kernel@8 login@9 off@10"] {
      _ = howfar("add", lines("a", boot))
      _ = howfar("run boot")
    }

    answers = right_answers()
    [first, second] = blocks_of(store_file(1)) else panic("each run saves a block")
    expect first.size == second.size
    for broken in [first + first, second + second, second + first, first, []] {
      expect_damage_noticed(store_file(1), broken, answers)
    }
  })
}

test "another query's log is reported" with scenarios {
  with_store(() => {
    _ = howfar("define boot", boot_query)
    _ = howfar("define other", boot_query.replace("kernel", "disk"))
    _ = howfar("add", lines("a", "on@10 rom@11 kernel@12 disk@13 login@14 off@15"))
    _ = howfar("run other")

    answers = right_answers()
    expect contents_of(store_file(1)).size == contents_of(store_file(2)).size
    expect_damage_noticed(store_file(1), contents_of(store_file(2)), answers)
  })
}

test "a log from the first release is protected once its query has run" with scenarios {
  with_saved_store(first_store, () => {
    answers = right_answers()
    expect_damage_noticed(store_file(1), blocks_of(store_file(1)).reversed().join([]), answers)
  })
}

test "a repeated block in a log from the first release isn't counted twice" with scenarios {
  with_saved_store(first_log, () => {
    [first, second, _] = blocks_of(store_file(1)) else panic("each run saves a block")
    write_file(store_file(1), first + second + first)
    expect run_command("db run boot").exit_code == 3
  })
}

test "however an old log's blocks are arranged, it's reported or has each session once"
    with scenarios {
  order = [each(0..3), each(0..3), each(0..3)]
  with_saved_store(first_log, () => {
    printed = howfar("sessions boot")
    own = blocks_of(store_file(1))
    write_file(store_file(1), order.map(n => own[n]).join([]))

    // Runs could have saved b's boot before, between or after a's.
    if order is [1, 0, 2] | [0, 1, 2] | [0, 2, 1] {
      expect howfar("run boot").starts_with("3 finished sessions")
      expect howfar("sessions boot").lines().sorted() == printed.lines().sorted()
    } else {
      damaged = CommandResult { exit_code: 3, stderr: "howfar: {store_file(1)} is damaged\n" }
      for command in ["check", "sessions boot", "run boot"] {
        expect run_command("db {command}") == damaged
      }
    }
  })
}

test "a misplaced index is reported in a segment from the first release too" with scenarios {
  with_saved_store(first_store, () => {
    answers = right_answers()
    for place in 0..4 {
      var broken = blocks_of(store_file(2))
      broken[place] = blocks_of(store_file(each(2, 4)))[(place + 1) % 4]
      expect_damage_noticed(store_file(2), broken.join([]), answers)
    }
  })
}

test "a misplaced timeline is reported in a segment from the first release" with scenarios {
  with_saved_store(first_store, () => {
    var broken = blocks_of(store_file(2))
    broken[4] = blocks_of(store_file(4))[4]
    write_file(store_file(2), broken.join([]))

    _ = howfar("define fresh", `{"session": {"idle": "5s"}, "steps": ["login"], "within": "9s"}`)
    damaged = CommandResult { exit_code: 3, stderr: "howfar: {store_file(2)} is damaged\n" }
    for command in ["check", "run fresh"] { expect run_command("db {command}") == damaged }
  })
}

test "a missing file is reported, and a missing log isn't begun again" with scenarios {
  path = store_file(each(1..6))
  with_boots(() => {
    remove_file(path)
    missing = CommandResult { exit_code: 2, stderr: "howfar: {path}: no such file or folder\n" }
    expect run_command("db run boot") == missing
    expect run_command("db check") == missing
  })
}

test "an older manifest doesn't cost the only copy of the events" with scenarios {
  with_store(() => {
    _ = howfar("add", lines("a", "on@0"))
    older = contents_of("db/manifest")
    _ = howfar("add", lines("a", "rom@1"))  // Its segment replaces the first.
    newer = contents_of("db/manifest")

    write_file("db/manifest", older)
    _ = run_command("db run mistyped")
    write_file("db/manifest", newer)
    expect howfar("events") == lines("a", "on@0 rom@1")
  })
}

test "seal, define, run, compare and drop are all or nothing" with scenarios {
  set_time_limit(300s)
  action = each(Action.seal, Action.define, Action.run, Action.compare, Action.drop)
  with_inputs(() => check_all_or_nothing(action.on("db"), reads: reads_of("db")))
}

test "unseal is all or nothing" with scenarios {
  set_time_limit(120s)
  with_inputs(() => {
    _ = howfar("seal {at(120)}")
    check_all_or_nothing("db unseal", reads: reads_of("db"))
  })
}

test "an add that fills the disk before its commit leaves no files" with scenarios {
  with_boots(() => {
    files = files_in("db")
    batch = List.filled_by(50, n => line("c", n, "x")).join("")
    write_file("in", batch)
    room = each(0..12) * 100
    main_host().edit_disk((edit disk) => disk.free_bytes = room)
    answer = run_command("db add in")
    expect answer.exit_code == 2 and answer.stderr.ends_with(".blocks: the disk is full\n")
    expect files_in("db") == files

    piped = run_command("db add", input: batch)
    expect piped.exit_code == 2 and piped.stderr.ends_with(": the disk is full\n")
    expect files_in("db") == files
  })
}

test "no command changes a file while the manifest is plainly the wrong one" with scenarios {
  action = each(Action.all)
  with_inputs(() => {
    older = contents_of("db/manifest")
    match each(0..3) {
      0 => _ = howfar("add", lines("b", "x@2"))  // This merges its last segment away.
      1 => for command in ["drop boot", "define boot query"] { _ = howfar(command) }
      else => {
        // Another store, which has used more numbers.
        _ = run_command("twin init")
        for second in 0..8 { _ = run_command("twin add", input: line("a", second, "x")) }
      }
    }

    write_file("db/manifest", read_file_bytes("twin/manifest") else older)
    files = files_in("db")
    answer = run_command(action.on("db"))
    expect files_in("db") == files
    if action.writes {
      expect answer.exit_code == 2 and answer.stderr.ends_with(".blocks: no such file or folder\n")
    }
  })
}

test "a query whose log is lost can still be dropped and defined again" with scenarios {
  with_boots(() => {
    expected = howfar("run boot")
    remove_file(store_file(1))
    expect howfar("drop boot") == ""
    _ = howfar("define boot", boot_query)
    expect howfar("run boot") == expected
  })
}

test "a command that's waiting for its input holds up no other" with scenarios {
  action = each(Action.all)
  (command, input) = each(("add", lines("d", "on@0")), ("define third", "{boot_query}"))
  with_inputs(() => {
    waiting = start_command("db {command}")
    waiting.type_text(input)
    wait(1s)
    expect start_command(action.on("db")).wait_for_exit(5s) == 0

    waiting.close_input()
    expect waiting.wait_for_exit(5s) == 0
    expect howfar("check") == "ok\n"
  })
}

test "two commands at once act as if one ran after the other" with scenarios {
  set_time_limit(300s)
  first = each(writers() + [:events])
  second = each(writers() + [:events])
  with_inputs(() => check_concurrent(first.on("db"), second.on("db"), reads: reads_of("db")))
}

// Under this seal, the add is too late, and the run finishes a session that then stops the unseal.
test "unseal takes turns with the commands that its seal affects" with scenarios {
  set_time_limit(120s)
  other = each(Action.add, Action.run)
  with_inputs(() => {
    _ = howfar("seal {at(120)}")
    check_concurrent("db unseal", other.on("db"), reads: reads_of("db"))
  })
}

fn swap_stores() {
  move_folder("db", "aside")
  move_folder("twin", "db")
}

// What a command answered, and what the store in this folder holds after it.
fn outcome(answer: CommandResult, folder: Str) -> (CommandResult, List<CommandResult>) {
  (answer, reads_of(folder).map(command => run_command(command)))
}

test "a command works wholly on one store, whenever another takes its name" with scenarios {
  set_time_limit(300s)
  arguments = each(Action.all.map(action => action.arguments) + ["add", "init"])
  input = lines("a", "x@30")
  with_inputs(() => {
    _ = run_command("twin init")
    _ = run_command("twin add", input: lines("a", "on@1 rom@2") + lines("z", "on@0"))
    _ = run_command("twin define boot query")
    stores = [files_in("db"), files_in("twin")]
    expected = stores.map(files => {
      replace_files("alone", files)
      outcome(run_command("alone {arguments}", input: input), "alone")
    })

    for operation in 1..1000 {
      (answer, swapped) = sim.pause_at_file_operation(
        operation,
        1m,
        () => run_command("db {arguments}", input: input),
        _ => swap_stores(),
      )
      if swapped is none { return }

      on_first = outcome(answer, "aside") == expected[0] and files_in("db") == stores[1]
      on_second = outcome(answer, "db") == expected[1] and files_in("aside") == stores[0]
      expect on_first or on_second

      replace_files("aside", Map())
      replace_files("db", stores[0])
      replace_files("twin", stores[1])
    }

    panic("no command makes that many file operations")
  })
}

test "what a killed add leaves of its stream is removed" with scenarios {
  with_store(() => {
    _ = simulate(only: [:crash], () => run_command("db add", input: lines("a", "on@0")))
    _ = howfar("seal {at(0)}")
    expect files_in("db").keys().all(name => name == "manifest" or name.ends_with(".blocks"))
  })
}

test "an add whose store is deleted fails, and leaves the next one there alone" with scenarios {
  with_store(() => {
    adding = start_command("db add")
    adding.type_text(lines("a", "on@0"))
    wait(1s)
    _ = run_command("twin init")
    remove_file("db/manifest")
    move_folder("twin", "db")
    adding.close_input()
    expect adding.wait_for_exit(5s) == 2
    expect howfar("events") == ""
  })
}

// Holds the reader up before this file operation, while others add this batch, and run and replace
// its query. They mustn't wait, and it has to print the store as it was before them or after.
// Returns whether it made that many operations.
fn expect_one_state(reader: Str, operation: Int, batch: Str) -> Bool {
  write_file("more", batch)
  write_file("query", boot_query)
  before = howfar(reader)
  (printed, writers) = sim.pause_at_file_operation(
    operation,
    1m,
    () => howfar(reader),
    _ => {
      for writer in ["add more", "run boot", "drop boot", "define boot query", "run boot"] {
        expect start_command("db {writer}").wait_for_exit(5s) == 0
      }
    },
  )

  expect printed == before or printed == howfar(reader)
  writers is not none
}

fn boots_from(first: Int, count: Int) -> Text {
  List.filled_by(count, n => line("a", first + n, "on")).join("")
}

// Adds batches of these sizes to a new store, whose segments hold 16 events, and runs "boot".
fn with_batches(sizes: [Int], scene: fn()) {
  with_machine(() => {
    _ = howfar("init --segment-size 384")
    _ = howfar("define boot", boot_query)
    for n, size in sizes { _ = howfar("add", boots_from(sizes[..n].sum(), size)) }
    _ = howfar("run boot")
    scene()
  })
}

// One more event merges the last three segments.
test "a reader holds up no writer, and prints one state, wherever it's held up" with scenarios {
  set_time_limit(300s)
  reader = each(readers()).arguments
  with_batches([16, 8, 3, 1], () => {
    files = files_in("db")
    var operation = 1
    while expect_one_state(reader, operation, boots_from(100, 1)) {
      replace_files("db", files)
      operation += 1
    }
  })
}

type BatchSize = Int where 1 <= it <= 20
type BatchSizes = List<BatchSize> where it.size <= 6

test "a reader loses no segment to a merge" (sizes: BatchSizes, more: BatchSize) with scenarios {
  set_time_limit(120s)
  with_batches(sizes.map(size => size), () => {
    for operation in 5..40 by 7 {
      _ = expect_one_state("events", operation, boots_from(100 * operation, more))
    }
  })
}
