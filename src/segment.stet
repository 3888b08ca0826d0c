// A segment is a file that holds a run of consecutive events, and never changes. Its blocks are:
// - an index for each kind of event, which holds those events whole, in the order of their ids
// - a timeline, with just the console, time and kind of every event
// - a directory, which says where the others are
// The directory has the others' checksums, and the manifest has the directory's. Those are none for
// a segment of format 1 (manifest.stet).
import bytes { Bytes }
import ./blocks { Handle }
import ./event { Name }

// An event whose console has been replaced by its number.
pub data Row { console: Size, time: Moment, kind: Name, fields: Text }

// Roughly the bytes that it takes in a segment. Many rows share a short kind, but a long one may
// well be this row's alone.
pub fn Row.weight(self) -> Size { max(24, @kind.size) + @fields.size }

// What the manifest knows of a segment.
pub data Summary {
  file: Size,
  first_id: Size,
  count: Size,
  weight: Size,
  directory_at: Size,
  directory_checksum: u32? = none,
}

pub fn Summary.end_id(self) -> Size { @first_id + @count }

pub data Index {
  ids: List<Size> = [],
  consoles: List<Size> = [],
  times: List<Moment> = [],
  fields: List<Text> = [],
}

// `kinds` are positions in the directory's list.
pub data Timeline { consoles: List<Size> = [], times: List<Moment> = [], kinds: List<Size> = [] }

pub data Listing { kind: Name, count: Size, at: Size, checksum: u32? = none }

data Directory {
  first_id: Size,
  indexes: List<Listing>,
  timeline_at: Size,
  timeline_checksum: u32? = none,
}

Index is Bytes
Timeline is Bytes
Directory is Bytes

// Returns the contents of a segment's file.
pub fn encode(rows: [Row], file: Size, first_id: Size) -> (List<u8>, Summary) {
  var timeline = Timeline {}, kinds = Map<Name, Size>(), indexes = List<Index>()
  for position, row in rows {
    kind = kinds.get_or_insert(row.kind, indexes.size)
    if kind == indexes.size { indexes.push(Index {}) }

    edit index = indexes[kind]
    index.ids.push(first_id + position)
    index.consoles.push(row.console)
    index.times.push(row.time)
    index.fields.push(row.fields)

    timeline.consoles.push(row.console)
    timeline.times.push(row.time)
    timeline.kinds.push(kind)
  }

  var out = List<u8>(), listings = List<Listing>()
  for kind, position in kinds {
    at = out.size
    checksum = blocks.append(edit out, indexes[position])
    listings.push(Listing { kind, count: indexes[position].ids.size, at, checksum })
  }

  timeline_at = out.size
  timeline_checksum = blocks.append(edit out, timeline)

  directory = Directory { first_id, indexes: listings, timeline_at, timeline_checksum }
  directory_at = out.size
  directory_checksum = blocks.append(edit out, directory)

  weight = rows.sum(row => row.weight())
  (out, Summary { file, first_id, count: rows.size, weight, directory_at, directory_checksum })
}

pub type Segment {
  handle: Handle,
  directory: Directory,
  pub readonly summary: Summary,
  // In a segment without checksums, an index is known by the id that it begins with.
  first_ids: Map<Name, Size> = Map(),
}

pub fn Segment.open(take handle: Handle, summary: Summary) -> Segment {
  file = handle.file()
  directory = blocks.read_at<Directory>(file, summary.directory_at, summary.directory_checksum)

  // Without the directory's checksum, only this tells it from another of the store's segments.
  count = directory.indexes.sum(listing => listing.count)
  if directory.first_id != summary.first_id or count != summary.count { fail blocks.damaged(file) }

  var segment = Segment { handle, directory, summary }
  if summary.directory_checksum is none { segment.first_ids = segment.find_first_ids() }
  segment
}

fn Segment.find_first_ids(self) -> Map<Name, Size> {
  var first_ids = Map<Name, Size>()
  for position, kind in @read_timeline().kinds {
    // Kinds are listed in the order that they first appear.
    if kind == first_ids.size {
      listing = @listings().get(kind) else fail blocks.damaged(@handle.file())
      first_ids[listing.kind] = @summary.first_id + position
    }
  }

  first_ids
}

pub fn Segment.listings(self) -> [Listing] { @directory.indexes }

pub fn Segment.index(self, listing: Listing) -> Index {
  index = blocks.read_at<Index>(@handle.file(), listing.at, listing.checksum)
  if listing.checksum is none and index.ids.first() != @first_ids.get(listing.kind) {
    fail blocks.damaged(@handle.file())
  }

  index
}

pub fn Segment.timeline(self) -> Timeline {
  timeline = @read_timeline()
  if @directory.timeline_checksum is none and not @agrees_with(timeline) {
    fail blocks.damaged(@handle.file())
  }

  timeline
}

fn Segment.read_timeline(self) -> Timeline {
  blocks.read_at<Timeline>(@handle.file(), @directory.timeline_at, @directory.timeline_checksum)
}

// Without its checksum, only the indexes can tell a timeline from another segment's.
fn Segment.agrees_with(self, timeline: Timeline) -> Bool {
  for kind, listing in @listings() {
    index = @index(listing)
    for at, id in index.ids {
      position = id - @summary.first_id
      if timeline.kinds.get(position) != kind
          or timeline.consoles[position] != index.consoles[at]
          or timeline.times[position] != index.times[at] {
        return false
      }
    }
  }

  timeline.kinds.size == @summary.count
}

// Reads all of its events, in order.
pub fn Segment.rows(self) -> List<Row> {
  var indexes = List<Index>()
  for listing in @listings() { indexes.push(@index(listing)) }

  var used = List.filled(indexes.size, 0), rows = List<Row>()
  for kind in @timeline().kinds {
    rows.push(indexes[kind].row(used[kind], @listings()[kind].kind))
    used[kind] += 1
  }

  rows
}

// Reads the events with these ids, and each index that holds one of them just once.
pub fn Segment.find_rows(self, ids: [Size]) -> Map<Size, Row> {
  require ids.all(id => @summary.first_id <= id < @summary.end_id())

  kinds = @timeline().kinds
  var rows = Map<Size, Row>()
  for kind, wanted in ids.group_by(id => kinds[id - @summary.first_id]) {
    listing = @listings()[kind]
    index = @index(listing)
    for id in wanted {
      rows[id] = index.row(index.ids.partition_point(other => other < id), listing.kind)
    }
  }

  rows
}

fn Index.row(self, at: Size, kind: Name) -> Row {
  Row { console: @consoles[at], time: @times[at], kind, fields: @fields[at] }
}
