// These tests run the real main on a simulated machine.
import server/scenarios { CommandResult, check_all_or_nothing, read_file, run_command, write_file }

fn with_machine(scene: fn()) { scenarios.run(main, autostart: false, scene) }

// Runs a command on the store "db", which has to succeed, and returns what it prints.
fn howfar(arguments: Str, input: Str = "") -> Text {
  answer = run_command("db {arguments}", input: input)
  expect (answer.exit_code, answer.stderr) == (0, "")
  answer.stdout
}

// Runs a command that has to be refused, and returns the reason.
fn refusal(arguments: Str, input: Str = "") -> Text {
  answer = run_command("db {arguments}", input: input)
  expect (answer.exit_code, answer.stdout) == (1, "")
  answer.stderr.trim_prefix("howfar: ").trim_end()
}

test "init makes an empty store, and is safe to run again" with scenarios {
  with_machine(() => {
    expect refusal("status") == "there's no store in that folder; `init` makes one"
    expect howfar("init") == ""
    expect howfar("init") == ""
    expect howfar("status") == "0 events in 0 segments\n"
  })
}

test "init doesn't adopt a folder that has other files" with scenarios {
  with_machine(() => {
    write_file("db/00000001.blocks", "precious")
    expect refusal("init") == "the folder isn't empty, and has no store's manifest"
    expect read_file("db/00000001.blocks") == "precious"
  })
}

test "init is all or nothing" with scenarios {
  with_machine(() => check_all_or_nothing("db init", reads: ["db status"]))
}

test "a damaged manifest is reported, and isn't replaced" with scenarios {
  with_machine(() => {
    write_file("db/manifest", "not what it was")
    damaged = CommandResult { exit_code: 3, stderr: "howfar: db/manifest is damaged\n" }
    expect run_command("db status") == damaged
    expect run_command("db init") == damaged
  })
}
