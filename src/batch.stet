// The events of one `add`, on their way into a store. No event is accepted behind its console's
// clock, which is what lets a query call a session finished.
import sha256
import time
import ./console_state { ConsoleState, no_clock_goes_back }
import ./event { Event, Name }
import ./manifest { Manifest }
import ./refusal { Refused }
import ./segment { Row }
import ./store { Store }

// A clock can't go back past an event, so one wild timestamp would shut its console out for good.
// This leaves room for a bench that has the wrong time zone.
const max_lead = 24h

// It writes to a draft of the store, so there's nothing to undo if it's dropped. It holds at most a
// segment's worth of events in memory.
pub type Batch {
  pub readonly draft: Store,
  first_id: Size,
  console_numbers: Map<Name, Size>,
  hash: sha256.Sha256 = sha256.Sha256.new(),
  pub readonly consoles: Set<Size> = Set(),  // those that it has events for
  pub readonly too_late: Refused? = none,    // It takes no event after one that's too late.
  unwritten: List<Row> = [],
  weight: Size = 0,                                              // of the unwritten rows
  pub readonly accepted: ProofOnly<List<Row>> = proof_only([]),  // all its rows, written or not
  pub readonly before: ProofOnly<List<ConsoleState>>,            // the store's consoles without it
}
  claim every row in @accepted { @consoles.has(row.console) }
  claim @consoles.is_empty() == @accepted.is_empty()

  // A batch only ever has its events in the order that the proofs of sessions need.
  claim keeps_time(@accepted, @before, @draft.manifest.consoles)

// Each console's rows are in time order. None is before its clock as that was before the batch, or
// after its clock as it is now, and no clock has gone back. So the order holds across batches too.
pub spec fn keeps_time(rows: [Row], before: [ConsoleState], now: [ConsoleState]) -> Bool {
  no_clock_goes_back(before, now)
    and (every row in rows {
      row.console < now.size
        and row.time <= now[row.console].clock
        and (row.console >= before.size or row.time >= before[row.console].clock)
    })
    and every j in 0..rows.size {
      every i in 0..j {
        rows[i].console != rows[j].console or rows[i].time <= rows[j].time
      }
    }
}

pub fn Batch.new(store: Store) -> Batch {
  claim result.accepted.is_empty() and result.before == store.manifest.consoles

  var console_numbers = Map<Name, Size>()
  for number, console in store.manifest.consoles { console_numbers[console.name] = number }
  Batch {
    draft: store.draft(),
    first_id: store.manifest.event_count(),
    console_numbers,
    before: proof_only(store.manifest.consoles),
  }
}

// Takes a line that isn't blank.
pub fn Batch.add_line(edit self, line: [u8], line_number: Int, now: Moment) {
  @hash.add(line)
  @hash.add("\n")

  // A retry looks late, and only the digest of all its lines can tell the two apart.
  if @too_late is not none { return }

  event = parse_line(line, line_number)
  if event.time > now + max_lead {
    fail line_refusal(line_number, "{time.format(event.time)} is more than a day in the future")
  }

  @too_late = @push(event).map(reason => line_refusal(line_number, reason))
}

pub fn parse_line(line: [u8], line_number: Int) -> Event {
  Event.parse(line) catch e { fail line_refusal(line_number, e.public_message()) }
}

fn line_refusal(line_number: Int, reason: Str) -> Refused {
  Refused { reason: "line {line_number}: {reason}" }
}

// Returns the reason if the event is too late to be added.
fn Batch.push(edit self, take event: Event) -> Text? {
  // Only an event that's behind its own console's clock is refused.
  claim if succeeds and result is not none {
    (old @console_numbers).get(event.console) is some(known)
      and (old @draft.manifest.consoles).get(known) is some(state)
      and event.time < state.clock
  }

  edit consoles = @draft.manifest.consoles
  number = @console_numbers.get_or_insert(event.console, consoles.size)
  if number == consoles.size {
    consoles.push(ConsoleState { name: event.console, clock: event.time })
  }

  edit console = consoles[number]
  if event.time < console.clock {
    return "{time.format(event.time)} is too late, since {console.name} is complete up to "
      + time.format(console.clock)
  }

  console.record_event(event.time)
  @consoles.add(number)

  row = Row { console: number, time: event.time, kind: event.kind, fields: event.fields }
  @weight += row.weight()
  @accepted = proof_only(@accepted + [row])
  @unwritten.push(row)
  if @weight >= @draft.manifest.segment_size { @flush() }
  none
}

// Writes a segment, which takes in the last ones if they're not much larger. So many small batches
// make few files, and each event is rewritten a logarithmic number of times.
fn Batch.flush(edit self) {
  if @unwritten.is_empty() { return }

  for last in @draft.manifest.mergeable_segments(@weight).reversed() {
    if last.weight >= 2 * @weight { break }

    var rows = @draft.segment(last).rows()
    rows.append(replace(edit @unwritten, []))
    @unwritten = rows
    @weight += last.weight
    _ = @draft.manifest.segments.pop()
  }

  @draft.add_segment(@unwritten)
  @unwritten.clear()
  @weight = 0
}

// Batches with the same lines have the same digest.
pub fn Batch.digest(self) -> [u8; 32] { @hash.digest() }

// Passes on its events in order. It reads back those that it has written.
pub fn Batch.each_row(self, visit: fn(Row)) {
  for summary in @draft.manifest.segments_from(@first_id) {
    merged_in = max(@first_id - summary.first_id, 0)
    for row in @draft.segment(summary).rows()[merged_in..] { visit(row) }
  }

  for row in @unwritten { visit(row) }
}

// Writes the rest of it, and returns the manifest that has it all. Refuses it if it was too late.
pub fn Batch.finish(take self) -> Manifest {
  claim if succeeds { keeps_time(old @accepted, old @before, result.consoles) }

  if @too_late is some(refused) { fail refused }

  var batch = self
  batch.flush()
  digest = batch.digest()
  var manifest = batch.draft.manifest
  for number in batch.consoles { manifest.consoles[number].receipts.push(digest) }
  manifest
}
