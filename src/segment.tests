import io
import system { FakeDisk }

with Fs, Disk, FileInfo, FileControl = FakeDisk.new()

type Kind = on | off | panic

fn saved(rows: [Row]) -> Summary {
  (contents, summary) = encode(rows, file: 1, first_id: 100)
  Fs.files["segment"] = contents
  summary
}

fn opened(summary: Summary) -> Segment { Segment.open(:own(io.open("segment")), summary) }
fn read_rows(summary: Summary) -> List<Row> { opened(summary).rows() }

fn sample() -> List<Row> {
  [
    Row { console: 0, time: Moment.from_seconds(1), kind: "on", fields: "" },
    Row { console: 1, time: Moment.from_seconds(2), kind: "panic", fields: `{"n":1}` },
    Row { console: 0, time: Moment.from_seconds(3), kind: "on", fields: "" },
  ]
}

test "rows read back, together and one at a time" (events: List<(u8, Moment, Kind, Text)>) {
  rows =
    events.map(((console, time, kind, fields)) => Row { console, time, kind: kind.name, fields })
  segment = opened(saved(rows))
  expect segment.rows() == rows
  for position, row in rows { expect segment.find_rows([100 + position]).values() == [row] }
}

test "a row's weight accounts for what it adds to a segment" (row: Row, repeats: u8) {
  times = Int(repeats) + 1
  large = Row { ..row, kind: row.kind.repeat(times), fields: row.fields.repeat(times) }
  (contents, summary) = encode([large], file: 1, first_id: 0)
  (least, _) = encode([Row { ..row, kind: "k", fields: "" }], file: 1, first_id: 0)

  // The two lengths and the two checksums may each take a few more bytes.
  expect contents.size - least.size <= summary.weight + 12
}

test "an index holds only its own kind" {
  segment = opened(saved(sample()))
  expect segment.listings().map(listing => segment.index(listing).ids) == [[100, 102], [101]]
}

test "damage to any byte is noticed, and so is a cut anywhere" {
  summary = saved(sample())
  whole = copy Fs.files["segment"]
  for at in 0..whole.size {
    Fs.files["segment"] = whole
    Fs.files["segment"][at] ^= 0x10
    expect read_rows(summary) fails blocks.Damaged { .. }

    Fs.files["segment"] = whole[..at]
    expect read_rows(summary) fails blocks.Damaged { .. }
  }
}

test "another segment's file is noticed" {
  summary = Summary { ..saved(sample()), first_id: 103 }
  expect read_rows(summary) fails blocks.Damaged { .. }
}
