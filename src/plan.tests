import io
import system { FakeDisk }
import ./blocks
import ./segment { Row }

with Fs, Disk, FileInfo, FileControl = FakeDisk.new()

// Its ids run from 10 to 16.
fn sample() -> Segment {
  events = [
    ("noise", ""),
    ("on", ""),
    ("stage", `{"n":2}`),
    ("noise", `{"n":1}`),
    ("stage", `{"n":1,"ok":false}`),
    ("stage", ""),
    ("noise", ""),
  ]
  rows = events.map(((kind, fields)) => Row { console: 0, time: Moment.epoch(), kind, fields })
  (contents, summary) = segment.encode(rows, file: 1, first_id: 10)
  Fs.files["segment"] = contents
  Segment.open(:own(io.open("segment")), summary)
}

fn signals(segment: Segment, boundaries: Str, from: Size = 0) -> List<Signal> {
  rest = `
    "steps": ["on", {"kind": "stage", "n": 1}, "stage"], "within": "1s",
    "disqualify": ["never", {"kind": "stage", "ok": false}, {"kind": "stage", "n": 1, "ok": false}]
    `
  var found = List<Signal>()
  plan = Plan.new(Query.parse("\{\"session\":\{{boundaries}},{rest}}"))
  plan.scan(segment, from, signal => found.push(signal))
  found
}

fn ids(found: [Signal]) -> List<Size> { found.map(signal => signal.sighting.mark.id) }

const starts = `"start":["on"]`

test "each event comes once, with all its roles" {
  found = signals(sample(), starts)
  expect ids(found) == [11, 12, 14, 15]
  expect found.map(signal => signal.is_start) == [true, false, false, false]
  expect found.map(signal => signal.sighting.steps) == [[0], [2], [1, 2], [2]]
  expect found.map(signal => signal.sighting.disqualifier) == [none, none, some(1), none]
}

test "the timeline supplies the other events if they matter" {
  boundaries = each(`"start":["on"],"idle":"1s"`, `"end":["on"]`)
  expect ids(signals(sample(), boundaries)) == [10, 11, 12, 13, 14, 15, 16]
  expect ids(signals(sample(), boundaries, from: 13)) == [13, 14, 15, 16]
}

test "a scan can begin inside a segment" {
  expect ids(signals(sample(), starts, from: 14)) == [14, 15]
  expect ids(signals(sample(), starts, from: 16)) == []
}

test "an index that the query doesn't name is never read" {
  noise_first = sample()
  Fs.files["segment"][20] ^= 1
  expect ids(signals(noise_first, starts)) == [11, 12, 14, 15]
  expect signals(noise_first, `"start":["noise"]`) fails blocks.Damaged { .. }
}
