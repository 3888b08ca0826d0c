// Adds events to a store. No event is accepted behind its console's clock, which is what lets a
// query call a session finished.
import io
import sha256
import time
import ./attempts { Mark }
import ./console_state { ConsoleState, no_clock_goes_back }
import ./event { Event, Name }
import ./lookup
import ./manifest { Manifest }
import ./refusal { Refused }
import ./scratch
import ./segment { Row }
import ./store { Store }

// A clock can't go back past an event, so one wild timestamp would shut its console out for good.
// This leaves room for a bench that has the wrong time zone.
const max_lead = 24h

const write_size = 65_536

// A batch is repeated if it has the same lines as one that's stored, as when a command is run again
// after a crash.
pub type Added = events(Size) | repeated

// Waits for all of a batch, before the store is locked. A stream may stay open for days, or come
// from a command that needs the same store, so it's copied to a file first.
pub fn receive(folder: io.Folder, take input: io.Reader) -> io.Reader {
  if input.size() is not none { return input }

  file = scratch.create(folder)

  // Reading the copy drops one byte-order mark and each CR LF, which gives exactly these lines.
  var buffer = copy "\u{feff}".bytes, line_number = 0
  input.each_line(line => {
    line_number += 1

    // The sender hears of a bad line now, and not when the stream ends.
    if not line.trim().is_empty() { _ = parse_line(line, line_number) }

    buffer.extend(line)
    buffer.extend("\r\n")
    if buffer.size >= write_size {
      file.add(buffer)
      buffer.clear()
    }
  })

  file.add(buffer)
  file.into_reader()
}

// Adds every event of the input, or none of them.
pub fn add(edit store: Store, take input: io.Reader, now: Moment) -> Added {
  claim if succeeds {
    no_clock_goes_back(old store.manifest.consoles, store.manifest.consoles)
  }

  claim if succeeds and result is :events(_) { Batch.finish returned _ }

  // "Already stored" changes nothing, and takes a receipt for this batch's digest. The one
  // exception is a batch whose receipts may have been erased.
  claim if succeeds and result is :repeated {
    consoles = old store.manifest.consoles
    identical(store.manifest, old store.manifest)
      and ((any digest_of(_) returned digest {
        any console in consoles { console.has_receipt(digest) }
      })
        or any Batch.finish(batch, _, _, _) returned _ {
          may_lack_receipts(batch.accepted, consoles)
        })
  }

  before = copy store.manifest
  var batch = Batch.new(store), hash = sha256.Sha256.new(), line_number = 0
  var too_late: Refused? = none
  input.each_line(line => {
    invariant keeps_time(batch.accepted, before.consoles, store.manifest.consoles)

    line_number += 1
    if line.trim().is_empty() { return }

    hash.add(line)
    hash.add("\n")

    // A repeated batch looks late, and only its whole digest can tell the two apart.
    if too_late is not none { return }

    event = parse_line(line, line_number)
    if event.time > now + max_lead {
      fail line_refusal(line_number, "{time.format(event.time)} is more than a day in the future")
    }

    too_late = batch.push(edit store, event).map(reason => line_refusal(line_number, reason))
  })

  digest = digest_of(hash)
  if before.consoles.any(console => console.has_receipt(digest)) {
    store.manifest = before
    return :repeated
  }

  if too_late is some(refused) { fail refused }

  batch.finish(edit store, digest, proof_only(before.consoles))
  if repeats_without_receipt(store, before, batch.consoles) {
    store.manifest = before
    return :repeated
  }

  :events(store.manifest.event_count() - before.event_count())
}

// A claim can name this, but not the library's method.
fn digest_of(hash: sha256.Sha256) -> [u8; 32] { hash.digest() }

// Each row is at the last time of a console that was unsealed from an older release's seal.
spec fn may_lack_receipts(rows: [Row], consoles: [ConsoleState]) -> Bool {
  not rows.is_empty() and every row in rows {
    consoles.get(row.console) is some(console)
      and console.receipts_from > 0
      and not console.are_receipts_sealed
      and row.time == console.clock
  }
}

// Whether the batch that the store has gained since `before` could be one whose receipts were
// erased. Its digest can't be worked out again, so this looks for the same events in a row.
fn repeats_without_receipt(store: Store, before: Manifest, consoles: Set<Size>) -> Bool {
  is_in_doubt = consoles.all(
    number => before.consoles.get(number) is some(console)
      and console.receipts_from > 0
      and not console.are_receipts_sealed
      and console.clock == store.manifest.consoles[number].clock
  )
  if consoles.is_empty() or not is_in_doubt { return false }

  first_id = before.event_count()
  ids = lookup.all_ids_where(store, (number, Mark { id, time: moment }) => {
    console = before.consoles[number]
    id >= first_id
      or (id < console.receipts_from and moment == console.clock and consoles.has(number))
  })

  // Searching text takes linear time. A blank line stands for the events that were left out.
  rows = lookup.rows_by_id(store, ids)
  var stored = "\n", added = "\n"
  for id in ids {
    edit text = if id < first_id { stored } else { added }
    text.add(before.event(rows[id]).json() + "\n")
    if not rows.has(id + 1) { stored.add("\n") }
  }

  stored.contains(added)
}

fn parse_line(line: [u8], line_number: Int) -> Event {
  Event.parse(line) catch e { fail line_refusal(line_number, e.public_message()) }
}

fn line_refusal(line_number: Int, reason: Str) -> Refused {
  Refused { reason: "line {line_number}: {reason}" }
}

// Holds at most a segment's worth of events in memory.
type Batch {
  console_numbers: Map<Name, Size>,
  consoles: Set<Size> = Set(),  // those that it has events for
  rows: List<Row> = [],
  weight: Size = 0,
  accepted: ProofOnly<List<Row>> = proof_only([]),  // all its rows, even those that it has written
}
  claim every row in @accepted { @consoles.has(row.console) }
  claim @consoles.is_empty() == @accepted.is_empty()

// Each console's rows are in time order. None is before its clock as that was before the batch, or
// after its clock as it is now, and no clock has gone back. So the order holds across batches too.
spec fn keeps_time(rows: [Row], before: [ConsoleState], now: [ConsoleState]) -> Bool {
  no_clock_goes_back(before, now)
    and (every row in rows {
      row.console < now.size
        and row.time <= now[row.console].clock
        and (row.console >= before.size or row.time >= before[row.console].clock)
    })
    and every j in 0..rows.size {
      every i in 0..j {
        rows[i].console != rows[j].console or rows[i].time <= rows[j].time
      }
    }
}

fn Batch.new(store: Store) -> Batch {
  var console_numbers = Map<Name, Size>()
  for number, console in store.manifest.consoles { console_numbers[console.name] = number }
  Batch { console_numbers }
}

// Returns the reason if the event is too late to be added.
fn Batch.push(edit self, edit store: Store, take event: Event) -> Text? {
  claim every before: List<ConsoleState> {
    if keeps_time(old @accepted, before, old store.manifest.consoles) {
      keeps_time(@accepted, before, store.manifest.consoles)
    }
  }

  // Only an event that's behind its own console's clock is refused.
  claim if succeeds and result is not none {
    (old @console_numbers).get(event.console) is some(known)
      and (old store.manifest.consoles).get(known) is some(state)
      and event.time < state.clock
  }

  edit consoles = store.manifest.consoles
  number = @console_numbers.get_or_insert(event.console, consoles.size)
  if number == consoles.size {
    consoles.push(ConsoleState { name: event.console, clock: event.time })
  }

  edit console = consoles[number]
  if event.time < console.clock {
    return "{time.format(event.time)} is too late, since {console.name} is complete up to "
      + time.format(console.clock)
  }

  console.record_event(event.time)
  @consoles.add(number)

  row = Row { console: number, time: event.time, kind: event.kind, fields: event.fields }
  @weight += row.weight()
  @accepted = proof_only(@accepted + [row])
  @rows.push(row)
  if @weight >= store.manifest.segment_size { @flush(edit store) }
  none
}

fn Batch.finish(
  edit self,
  edit store: Store,
  digest: [u8; 32],
  before: ProofOnly<List<ConsoleState>>,
) {
  // A batch is only ever stored with its events in the order that the proofs of sessions need.
  proved require keeps_time(@accepted, before, store.manifest.consoles)

  @flush(edit store)
  for number in @consoles { store.manifest.consoles[number].receipts.push(digest) }
}

// Writes a segment, which takes in the last ones if they're not much larger. So many small batches
// make few files, and each event is rewritten a logarithmic number of times.
fn Batch.flush(edit self, edit store: Store) {
  if @rows.is_empty() { return }

  for last in store.manifest.mergeable_segments(@weight).reversed() {
    if last.weight >= 2 * @weight { break }

    var rows = store.segment(last).rows()
    rows.append(replace(edit @rows, []))
    @rows = rows
    @weight += last.weight
    _ = store.manifest.segments.pop()
  }

  store.add_segment(@rows)
  @rows.clear()
  @weight = 0
}
