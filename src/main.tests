// These tests run the real main on a simulated machine. So do those in end_to_end/, which has a
// file for each subject.
import server/scenarios { read_file, write_file }
import ./helpers { howfar, refusal }

pub fn with_machine(scene: fn()) { scenarios.run(main, autostart: false, scene) }

test "init makes an empty store, and is safe to run again" with scenarios {
  with_machine(() => {
    expect refusal("status") == "there's no store in that folder; `init` makes one"
    expect howfar("init") == ""
    expect howfar("init") == ""
    expect howfar("status") == "0 events in 0 segments\n"
  })
}

test "init doesn't adopt a folder that has other files" with scenarios {
  with_machine(() => {
    write_file("db/00000001.blocks", "precious")
    expect refusal("init") == "the folder isn't empty, and has no store's manifest"
    expect read_file("db/00000001.blocks") == "precious"
  })
}
