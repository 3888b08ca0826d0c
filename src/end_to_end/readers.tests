// A command that only reads holds up no writer, and prints the store as it was at one moment.
import sim
import server/scenarios { start_command, write_file }
import ../helpers { howfar, line }
import ../main { with_machine }
import ./actions { readers }
import ./files { files_in, replace_files }
import ./stores { boot_query }

type BatchSize = Int where 1 <= it <= 20
type BatchSizes = List<BatchSize> where it.size <= 6

fn boots_from(first: Int, count: Int) -> Text {
  List.filled_by(count, n => line("a", first + n, "on")).join("")
}

// Adds batches of these sizes to a new store, whose segments hold 16 events, and runs "boot".
fn with_batches(sizes: [Int], scene: fn()) {
  with_machine(() => {
    _ = howfar("init --segment-size 384")
    _ = howfar("define boot", boot_query)
    for n, size in sizes { _ = howfar("add", boots_from(sizes[..n].sum(), size)) }
    _ = howfar("run boot")
    scene()
  })
}

// Holds the reader up before this file operation, while others add this batch, and run and replace
// its query. They mustn't wait, and it has to print the store as it was before them or after.
// Returns whether it made that many operations.
fn expect_one_state(reader: Str, operation: Int, batch: Str) -> Bool {
  write_file("more", batch)
  write_file("query", boot_query)
  before = howfar(reader)
  (printed, writers) = sim.pause_at_file_operation(
    operation,
    1m,
    () => howfar(reader),
    _ => {
      for writer in ["add more", "run boot", "drop boot", "define boot query", "run boot"] {
        expect start_command("db {writer}").wait_for_exit(5s) == 0
      }
    },
  )

  expect printed == before or printed == howfar(reader)
  writers is not none
}

// One more event merges the last three segments.
test "a reader holds up no writer, and prints one state, wherever it's held up" with scenarios {
  set_time_limit(300s)
  reader = each(readers()).arguments
  with_batches([16, 8, 3, 1], () => {
    files = files_in("db")
    var operation = 1
    while expect_one_state(reader, operation, boots_from(100, 1)) {
      replace_files("db", files)
      operation += 1
    }
  })
}

test "a reader loses no segment to a merge" (sizes: BatchSizes, more: BatchSize) with scenarios {
  set_time_limit(120s)
  with_batches(sizes.map(size => size), () => {
    for operation in 5..40 by 7 {
      _ = expect_one_state("events", operation, boots_from(100 * operation, more))
    }
  })
}
