// Which batches `add` takes for ones that it has already stored.
import server/scenarios { write_file }
import ../helpers { at, howfar, lines, refusal }
import ./stores { with_store }

test "a batch is never stored twice" with scenarios {
  with_store(() => {
    spread = lines("a", "on@0 x@1")
    instant = lines("a", "y@1 y@1 y@1 y@1 y@1")  // The clock alone would let this in again.
    for batch in [spread, instant] { expect howfar("add", batch).starts_with("added") }
    for batch in [spread, instant, instant.replace("\n", "\r\n\n")] {
      expect howfar("add", batch) == "these events are already stored\n"
    }

    _ = howfar("add", lines("a", "z@2"))
    for batch in [spread, instant] { expect refusal("add", batch).contains("too late") }
    expect howfar("events") == spread + instant + lines("a", "z@2")
  })
}

test "a line that's sent again in a different batch is a second event" with scenarios {
  with_store(() => {
    _ = howfar("add", lines("a", "on@0 rom@1"))
    expect howfar("add", lines("a", "rom@1 kernel@2")) == "added 2 events\n"
    expect howfar("events") == lines("a", "on@0 rom@1 rom@1 kernel@2")
  })
}

test "a file and a stream of the same bytes are the same batch" with scenarios {
  batch = "\u{feff}".repeat(each(0..3))
    + lines("a", "x@1 y@1").replace("\n", each("\n", "\r\n", "\r\r\n", "\n\n"))
  with_store(() => {
    write_file("in", batch)
    expect howfar("add in") == "added 2 events\n"
    expect howfar("add", batch) == "these events are already stored\n"
  })
}

test "a batch that's sent again after a seal is too late" with scenarios {
  with_store(() => {
    _ = howfar("add", lines("a", "on@0"))
    _ = howfar("seal {at(10)}")
    expect refusal("add", lines("a", "on@0")).contains("too late")

    expect howfar("add", lines("a", "x@10")) == "added 1 event\n"
    expect howfar("add", lines("a", "x@10")) == "these events are already stored\n"
    expect refusal("add", lines("a", "on@0")).contains("too late")
  })
}

test "a batch isn't stored twice after its seal is taken back" with scenarios {
  with_store(() => {
    batches = [lines("a", "on@0 x@1"), lines("a", "y@1")]
    for batch in batches { _ = howfar("add", batch) }
    for command in ["seal {at(10)}", "seal {at(20)}", "unseal"] { _ = howfar(command) }
    for batch in batches {
      expect howfar("add", batch) == "these events are already stored\n"
    }

    expect howfar("add", lines("a", "x@1")) == "added 1 event\n"
    expect howfar("events") == lines("a", "on@0 x@1 y@1 x@1")
  })
}
