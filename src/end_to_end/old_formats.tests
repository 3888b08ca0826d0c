// Stores in the old formats still work. damage.tests has what happens when they are damaged.
import json
import server/scenarios
import ../export
import ../helpers { at, began_where, howfar, line, lines, refusal }
import ./stores {
  boot_query, first_store, pending_store, sealed_batches, sealed_store, with_saved_store,
}

test "a store from the first release carries on where it was" with scenarios {
  with_saved_store(first_store, () => {
    expect howfar("check") == "ok\n"
    expect howfar("sessions boot").lines().size == 2
    expect howfar("add", lines("b", "kernel@2 off@3")) == "added 2 events\n"
    expect howfar("run boot").starts_with("3 finished sessions, 0 pending\n")

    _ = howfar("define fresh", boot_query)
    for command in ["run", "sessions"] {
      expect howfar("{command} boot") == howfar("{command} fresh")
    }
  })
}

test "sessions that the first release saved can be chosen and compared" with scenarios {
  with_saved_store(first_store, () => {
    expect began_where("login.x=(none)") == [0, 10]
    _ = howfar("add", line("b", 2, "banner", `{"build":7}`))
    _ = howfar("define fresh", boot_query)
    keys = "--by console --by banner.build"
    expect howfar("compare boot {keys}") == howfar("compare fresh {keys}")
    expect began_where("banner.build=7") == [0]
  })
}

test "an older release's seal can be taken back" with scenarios {
  with_saved_store(sealed_store, () => {
    expect refusal("unseal").starts_with("c can't be unsealed")
    expect howfar("unseal --console a --console b") == ""
    expect howfar("status").contains("a        {at(1)}\nb        {at(5)}\nc        {at(500)}\n")
    expect howfar("add", lines("a", "kernel@1 login@2 off@3")) == "added 3 events\n"
    expect howfar("run boot").contains("Reached every step: 1 session")
  })
}

test "a batch isn't stored twice after an older release's seal is taken back" with scenarios {
  with_saved_store(sealed_store, () => {
    for command in ["drop boot", "seal {at(60)}", "unseal"] { _ = howfar(command) }

    // None of these was stored in a row before the seal.
    fresh = ["rom@1 x@1", "x@1 y@1", "y@1 y@1 y@1 y@1 y@1 y@1", "p@1 q@1", "q@1"].map(
      script => lines("a", script)
    )
    for batch in fresh {
      for retry in sealed_batches()[1..] {
        expect howfar("add", retry) == "these events are already stored\n"
      }

      expect howfar("add", batch).starts_with("added")
      for command in ["seal {at(60)}", "unseal"] { _ = howfar(command) }
    }

    expect refusal("add", sealed_batches()[0]).contains("too late")
    expect howfar("events") == (sealed_batches() + fresh).join("")
  })
}

test "a batch is new if it has a console that was never unsealed, or is at a later time"
    with scenarios {
  with_saved_store(sealed_store, () => {
    _ = howfar("unseal --console a")
    expect howfar("add", lines("a", "y@1") + lines("d", "y@1")) == "added 2 events\n"
    _ = howfar("seal {at(60)} --console a")
    expect howfar("add", lines("a", "y@60")) == "added 1 event\n"
  })
}

test "an older release's competing attempts carry on, in a query that's now refused"
    with scenarios {
  with_saved_store(pending_store, () => {
    _ = howfar("add", lines("a", "r@12 s@13 off@14") + lines("b", "q@6 off@7"))
    _ = howfar("add", lines("c", "reboot@8 p@9"))
    _ = howfar("run boot")
    records = howfar("sessions boot").lines().map(text => json.decode<export.Record>(text))
    expect records.map(
      record => "{record.console} {record.steps.map(step => step.seconds())} {record.outcome}"
    )
      == [
        "c [1, 2] restarted",
        "c [] ended",
        "a [8, 9, 12, 13] complete",
        "b [1, 2, 3] disqualified",
        "c [] ended",
      ]
  })
}
