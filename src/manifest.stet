// The manifest says all that a store holds. It's a plain value, which store.stet reads and commits.
//
// Stores of every format are still read. A store doesn't record its format, and may mix several,
// since a segment is only rewritten by a merge. The numbers are just names for comments and tests.
// Each old format also has the differences of those below it, and golden/ has stores of each.
// - Format 1, from the first release, doesn't say which checksum belongs at each place in a file.
//   segment.stet and session_log.stet check such files in other ways.
// - Format 2, from before `unseal`, has seals that erased their consoles' receipts (retry.stet).
// - Format 3 has a chain for each step of a pending session (attempts_v1.stet). Its queries may
//   have a start that's also an end, which `define` now refuses.
// - Format 4 is the one that's written today.
import bytes { Bytes }
import ./console_state { ConsoleState }
import ./event { Event, Name }
import ./query { Query }
import ./refusal { Refused }
import ./segment { Row, Summary }
import ./sessions { Splitter }

pub data SavedQuery {
  query: Query,
  log_file: Size,      // holds the finished sessions
  log_size: Size = 0,  // Any bytes past this weren't committed.
  next_id: Size = 0,   // the first event that it hasn't seen
  splitter: Splitter = Splitter.new(),
  // None until a run records it, which runs didn't in format 1.
  log_checksum: u32? = none,
}

pub data Manifest {
  segment_size: Size,
  next_file: Size = 1,
  consoles: List<ConsoleState> = [],  // A console's number is its position here.
  segments: List<Summary> = [],       // in the order of their ids, with no gaps
  queries: Map<Name, SavedQuery> = Map(),
}

Manifest is Bytes { is_saved = true }

pub fn Manifest.event_count(self) -> Size { @segments.last()?.end_id() else 0 }

// The segments that have this event or later ones.
pub fn Manifest.segments_from(self, id: Size) -> [Summary] {
  @segments[@segments.partition_point(summary => summary.end_id() <= id)..]
}

pub fn Manifest.query(self, name: Name) -> SavedQuery {
  @queries.get(name) else fail Refused { reason: "there's no query named {name}" }
}

pub fn Manifest.event(self, row: Row) -> Event {
  Event { time: row.time, console: @consoles[row.console].name, kind: row.kind, fields: row.fields }
}

// The numbers of the consoles with these names, or of them all if there are no names.
pub fn Manifest.select_consoles(self, names: [Text]) -> Set<Size> {
  claim if succeeds {
    every number, console in @consoles {
      result.has(number) == (names.is_empty() or names.has(console.name))
    }
  }

  var numbers = Set<Size>()
  for number, console in @consoles {
    if names.is_empty() or names.has(console.name) { numbers.add(number) }
  }

  for name in names {
    if not @consoles.any(console => console.name == name) {
      fail Refused { reason: "there's no console named {name}" }
    }
  }

  numbers
}

pub fn Manifest.files(self) -> Set<Size> {
  Set.of(@segments.map(summary => summary.file) + @queries.map((_, saved) => saved.log_file))
}

// The last segments, as many as fit in one together with new events of this weight. `add` merges no
// others away. More weight never gives more of them, so a reader asks with the least.
pub fn Manifest.mergeable_segments(self, added_weight: Size) -> [Summary] {
  var weight = added_weight
  for at, summary in reverse @segments {
    weight += summary.weight
    if weight > @segment_size { return @segments[at + 1..] }
  }

  @segments
}
