// The stores that tests begin with. Each is in the folder "db" of a new simulated machine.
import server/scenarios { write_file }
import ../helpers { howfar, lines }
import ../main { with_machine }

// Its segments hold four events each.
pub fn with_store(scene: fn()) {
  with_machine(() => {
    _ = howfar("init --segment-size 96")
    scene()
  })
}

pub const boot_query = `
  {"session": {"start": ["on"], "end": ["off"], "idle": "100s"},
   "steps": ["rom", "kernel", "login"], "within": "30s", "disqualify": ["panic"]}
  `

// The store has run the query "boot", and has had more events since.
pub fn with_boots(scene: fn()) {
  with_store(() => {
    _ = howfar("define boot", boot_query)
    _ = howfar("add", lines("a", "on@0 rom@1 kernel@2 login@3 on@10 rom@11"))
    _ = howfar("run boot")
    _ = howfar("add", lines("a", "kernel@12 panic@13 off@14") + lines("b", "on@0 rom@1"))
    scene()
  })
}

// Copies in a store of an old format (manifest.stet). Those below are never made again.
pub fn with_saved_store(files: [(Str, [u8])], scene: fn()) {
  with_machine(() => {
    for (name, contents) in files { write_file("db/{name}", contents) }
    scene()
  })
}

// Format 1. These are the files of `with_boots`.
pub const first_store = embed "../golden/first_store/"

// Format 1. "boot" ran after each of three boots, on a, b and a. So its log has three blocks of one
// size.
pub const first_log = embed "../golden/first_log/"

// Format 2. It was given `sealed_batches`, c was sealed at 500 and the others at 50, and then
// "boot" ran.
pub const sealed_store = embed "../golden/sealed_store/"

pub fn sealed_batches() -> List<Text> {
  [
    lines("a", "on@0 rom@1"),
    lines("c", "on@0"),
    lines("a", "x@1") + lines("b", "on@5"),
    lines("a", "y@1 y@1 y@1 y@1 y@1"),
  ]
}

// Format 3. It was given these events, and then "boot" ran. That has the steps p, q, r and s within
// 10s, and `reboot` is both a start and an end.
//   a: on@0 p@1 q@2 r@3 p@8 q@9 p@10
//   b: on@0 p@1 q@2 r@3 panic@4 p@5
//   c: on@0 p@1 q@2 reboot@3 p@4 q@5 r@6 s@7
pub const pending_store = embed "../golden/pending_store/"
