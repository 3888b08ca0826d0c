// A file that's damaged, misplaced or missing is reported, and never changes an answer.
import server/scenarios { CommandResult, read_file_bytes, remove_file, run_command, write_file }
import ../helpers { howfar, line, lines }
import ../main { with_machine }
import ./actions { Action, readers, with_inputs }
import ./files { blocks_of, contents_of, files_in, store_file }
import ./stores { boot_query, first_log, first_store, with_boots, with_saved_store, with_store }

// What each command that reports on the store prints, once "boot" is up to date.
fn right_answers() -> Map<Action, Text> {
  _ = howfar("run boot")
  Map.of(readers() + [:run, :compare], action => (action, howfar(action.arguments)))
}

// While the file has these contents, `check` has to report it, and every other command has to
// either report it or give its right answer.
fn expect_damage_noticed(path: Str, broken: [u8], answers: Map<Action, Text>) {
  whole = contents_of(path)
  write_file(path, broken)

  damaged = CommandResult { exit_code: 3, stderr: "howfar: {path} is damaged\n" }
  expect run_command("db check") == damaged
  for action, right in answers {
    // What's printed before the damage is met has to be right too.
    answer = run_command(action.on("db"))
    expect answer == CommandResult { stdout: right }
      or (answer == CommandResult { ..damaged, stdout: answer.stdout }
        and right.starts_with(answer.stdout))
  }

  write_file(path, whole)
}

// Writes each of the store's blocks over each of this file's.
fn expect_misplaced_blocks_noticed(path: Str) {
  answers = right_answers()
  all_blocks = List.filled_by(6, n => blocks_of(store_file(n))).join([])
  own = blocks_of(path)
  for place, block in own {
    for other in all_blocks {
      // The manifest has no blocks after it that a change of size would break.
      if other == block or (other.size != block.size and own.size > 1) { continue }

      var broken = copy own
      broken[place] = other
      expect_damage_noticed(path, broken.join([]), answers)
    }
  }
}

test "a damaged manifest is reported, and isn't replaced" with scenarios {
  with_machine(() => {
    write_file("db/manifest", "not what it was")
    damaged = CommandResult { exit_code: 3, stderr: "howfar: db/manifest is damaged\n" }
    expect run_command("db status") == damaged
    expect run_command("db init") == damaged
  })
}

// With a run after it, the store's files are a manifest, a log and four segments.
test "a damaged file is reported, and never changes an answer" (position: u16, is_cut: Bool)
    with scenarios {
  set_time_limit(120s)
  with_boots(() => {
    answers = right_answers()
    for path in List.filled_by(6, n => store_file(n)) {
      var broken = contents_of(path)
      offset = Int(position) % broken.size
      if is_cut { broken.truncate(offset) } else { broken[offset] ^= 1 }
      expect_damage_noticed(path, broken, answers)
    }
  })
}

test "any block that's written over another is reported" with scenarios {
  set_time_limit(120s)
  path = store_file(each(0..6))
  with_boots(() => expect_misplaced_blocks_noticed(path))
}

test "a segment of another store is reported" with scenarios {
  with_store(() => {
    _ = howfar("define boot", boot_query)
    _ = howfar("add", lines("a", "on@1 rom@2"))
    _ = run_command("twin init")
    _ = run_command("twin add", input: lines("a", "on@1 rom@50"))
    expect_damage_noticed(store_file(2), contents_of("twin/00000001.blocks"), right_answers())
  })
}

test "a log whose blocks are repeated, swapped or missing is reported" with scenarios {
  with_store(() => {
    _ = howfar("define boot", boot_query)
    for boot in ["on@1 rom@2 kernel@3 login@4 off@5", "on@6 rom@7 kernel@8 login@9 off@10"] {
      _ = howfar("add", lines("a", boot))
      _ = howfar("run boot")
    }

    answers = right_answers()
    [first, second] = blocks_of(store_file(1)) else panic("each run saves a block")
    expect first.size == second.size
    for broken in [first + first, second + second, second + first, first, []] {
      expect_damage_noticed(store_file(1), broken, answers)
    }
  })
}

test "another query's log is reported" with scenarios {
  with_store(() => {
    _ = howfar("define boot", boot_query)
    _ = howfar("define other", boot_query.replace("kernel", "disk"))
    _ = howfar("add", lines("a", "on@10 rom@11 kernel@12 disk@13 login@14 off@15"))
    _ = howfar("run other")

    answers = right_answers()
    expect contents_of(store_file(1)).size == contents_of(store_file(2)).size
    expect_damage_noticed(store_file(1), contents_of(store_file(2)), answers)
  })
}

test "a missing file is reported, and a missing log isn't begun again" with scenarios {
  path = store_file(each(1..6))
  with_boots(() => {
    remove_file(path)
    missing = CommandResult { exit_code: 2, stderr: "howfar: {path}: no such file or folder\n" }
    expect run_command("db run boot") == missing
    expect run_command("db check") == missing
  })
}

test "a query whose log is lost can still be dropped and defined again" with scenarios {
  with_boots(() => {
    expected = howfar("run boot")
    remove_file(store_file(1))
    expect howfar("drop boot") == ""
    _ = howfar("define boot", boot_query)
    expect howfar("run boot") == expected
  })
}

test "an older manifest doesn't cost the only copy of the events" with scenarios {
  with_store(() => {
    _ = howfar("add", lines("a", "on@0"))
    older = contents_of("db/manifest")
    _ = howfar("add", lines("a", "rom@1"))  // Its segment replaces the first.
    newer = contents_of("db/manifest")

    write_file("db/manifest", older)
    _ = run_command("db run mistyped")
    write_file("db/manifest", newer)
    expect howfar("events") == lines("a", "on@0 rom@1")
  })
}

test "no command changes a file while the manifest is plainly the wrong one" with scenarios {
  action = each(Action.all)
  with_inputs(() => {
    older = contents_of("db/manifest")
    match each(0..3) {
      0 => _ = howfar("add", lines("b", "x@2"))  // This merges its last segment away.
      1 => for command in ["drop boot", "define boot query"] { _ = howfar(command) }
      else => {
        // Another store, which has used more numbers.
        _ = run_command("twin init")
        for second in 0..8 { _ = run_command("twin add", input: line("a", second, "x")) }
      }
    }

    write_file("db/manifest", read_file_bytes("twin/manifest") else older)
    files = files_in("db")
    answer = run_command(action.on("db"))
    expect files_in("db") == files
    if action.writes {
      expect answer.exit_code == 2 and answer.stderr.ends_with(".blocks: no such file or folder\n")
    }
  })
}

test "any block that's written over another is reported in the first release's files"
    with scenarios {
  set_time_limit(120s)
  path = store_file(each(0..6))
  with_saved_store(first_store, () => expect_misplaced_blocks_noticed(path))
}

test "a log from the first release is protected once its query has run" with scenarios {
  with_saved_store(first_store, () => {
    answers = right_answers()
    expect_damage_noticed(store_file(1), blocks_of(store_file(1)).reversed().join([]), answers)
  })
}

test "a repeated block in a log from the first release isn't counted twice" with scenarios {
  with_saved_store(first_log, () => {
    [first, second, _] = blocks_of(store_file(1)) else panic("each run saves a block")
    write_file(store_file(1), first + second + first)
    expect run_command("db run boot").exit_code == 3
  })
}

test "however an old log's blocks are arranged, it's reported or has each session once"
    with scenarios {
  order = [each(0..3), each(0..3), each(0..3)]
  with_saved_store(first_log, () => {
    printed = howfar("sessions boot")
    own = blocks_of(store_file(1))
    write_file(store_file(1), order.map(n => own[n]).join([]))

    // Runs could have saved b's boot before, between or after a's.
    if order is [1, 0, 2] | [0, 1, 2] | [0, 2, 1] {
      expect howfar("run boot").starts_with("3 finished sessions")
      expect howfar("sessions boot").lines().sorted() == printed.lines().sorted()
    } else {
      damaged = CommandResult { exit_code: 3, stderr: "howfar: {store_file(1)} is damaged\n" }
      for command in ["check", "sessions boot", "run boot"] {
        expect run_command("db {command}") == damaged
      }
    }
  })
}

test "a misplaced index is reported in a segment from the first release too" with scenarios {
  with_saved_store(first_store, () => {
    answers = right_answers()
    for place in 0..4 {
      var broken = blocks_of(store_file(2))
      broken[place] = blocks_of(store_file(each(2, 4)))[(place + 1) % 4]
      expect_damage_noticed(store_file(2), broken.join([]), answers)
    }
  })
}

test "a misplaced timeline is reported in a segment from the first release" with scenarios {
  with_saved_store(first_store, () => {
    var broken = blocks_of(store_file(2))
    broken[4] = blocks_of(store_file(4))[4]
    write_file(store_file(2), broken.join([]))

    _ = howfar("define fresh", `{"session": {"idle": "5s"}, "steps": ["login"], "within": "9s"}`)
    damaged = CommandResult { exit_code: 3, stderr: "howfar: {store_file(2)} is damaged\n" }
    for command in ["check", "run fresh"] { expect run_command("db {command}") == damaged }
  })
}
