// Commands that write take turns, and each stays on the store that it began with.
import sim
import server/scenarios {
  CommandResult, check_concurrent, remove_file, run_command, start_command, wait,
}
import ../helpers { at, howfar, lines }
import ./actions { Action, reads_of, with_inputs, writers }
import ./files { files_in, move_folder, replace_files }
import ./stores { boot_query, with_store }

fn swap_stores() {
  move_folder("db", "aside")
  move_folder("twin", "db")
}

// What a command answered, and what the store in this folder holds after it.
fn outcome(answer: CommandResult, folder: Str) -> (CommandResult, List<CommandResult>) {
  (answer, reads_of(folder).map(command => run_command(command)))
}

test "a command that's waiting for its input holds up no other" with scenarios {
  action = each(Action.all)
  (command, input) = each(("add", lines("d", "on@0")), ("define third", "{boot_query}"))
  with_inputs(() => {
    waiting = start_command("db {command}")
    waiting.type_text(input)
    wait(1s)
    expect start_command(action.on("db")).wait_for_exit(5s) == 0

    waiting.close_input()
    expect waiting.wait_for_exit(5s) == 0
    expect howfar("check") == "ok\n"
  })
}

test "two commands at once act as if one ran after the other" with scenarios {
  set_time_limit(300s)
  first = each(writers() + [:events])
  second = each(writers() + [:events])
  with_inputs(() => check_concurrent(first.on("db"), second.on("db"), reads: reads_of("db")))
}

// Under this seal, the add is too late, and the run finishes a session that then stops the unseal.
test "unseal takes turns with the commands that its seal affects" with scenarios {
  set_time_limit(120s)
  other = each(Action.add, Action.run)
  with_inputs(() => {
    _ = howfar("seal {at(120)}")
    check_concurrent("db unseal", other.on("db"), reads: reads_of("db"))
  })
}

test "a command works wholly on one store, whenever another takes its name" with scenarios {
  set_time_limit(300s)
  arguments = each(Action.all.map(action => action.arguments) + ["add", "init"])
  input = lines("a", "x@30")
  with_inputs(() => {
    _ = run_command("twin init")
    _ = run_command("twin add", input: lines("a", "on@1 rom@2") + lines("z", "on@0"))
    _ = run_command("twin define boot query")
    stores = [files_in("db"), files_in("twin")]
    expected = stores.map(files => {
      replace_files("alone", files)
      outcome(run_command("alone {arguments}", input: input), "alone")
    })

    for operation in 1..1000 {
      (answer, swapped) = sim.pause_at_file_operation(
        operation,
        1m,
        () => run_command("db {arguments}", input: input),
        _ => swap_stores(),
      )
      if swapped is none { return }

      on_first = outcome(answer, "aside") == expected[0] and files_in("db") == stores[1]
      on_second = outcome(answer, "db") == expected[1] and files_in("aside") == stores[0]
      expect on_first or on_second

      replace_files("aside", Map())
      replace_files("db", stores[0])
      replace_files("twin", stores[1])
    }

    panic("no command makes that many file operations")
  })
}

test "an add whose store is deleted fails, and leaves the next one there alone" with scenarios {
  with_store(() => {
    adding = start_command("db add")
    adding.type_text(lines("a", "on@0"))
    wait(1s)
    _ = run_command("twin init")
    remove_file("db/manifest")
    move_folder("twin", "db")
    adding.close_input()
    expect adding.wait_for_exit(5s) == 2
    expect howfar("events") == ""
  })
}
