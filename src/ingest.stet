// Adds events to a store. batch.stet says which are accepted, and retry.stet which batches are
// stored already.
import io
import ./batch { Batch, keeps_time, parse_line }
import ./console_state { ConsoleState, no_clock_goes_back }
import ./retry
import ./scratch
import ./segment { Row }
import ./store { Store }

const write_size = 65_536

pub type Added = events(Size) | repeated

pub fn receive_and_add(folder: io.Folder, take input: io.Reader) -> Added {
  // `add` uses the reader up, and a closure can't give away what it captures. But it can empty an
  // optional.
  var received: io.Reader? = receive(folder, input)
  store.change(folder, (edit db) => {
    add(edit db, received.take() else panic("a change runs once"), Clock.now())
  })
}

// Waits for all of a batch, before the store is locked. A stream may stay open for days, or come
// from a command that needs the same store, so it's copied to a file first.
fn receive(folder: io.Folder, take input: io.Reader) -> io.Reader {
  if input.size() is not none { return input }

  file = scratch.create(folder)

  // Reading the copy drops one byte-order mark and each CR LF, which gives exactly these lines.
  var buffer = copy "\u{feff}".bytes, line_number = 0
  input.each_line(line => {
    line_number += 1

    // The sender hears of a bad line now, and not when the stream ends.
    if not line.trim().is_empty() { _ = parse_line(line, line_number) }

    buffer.extend(line)
    buffer.extend("\r\n")
    if buffer.size >= write_size {
      file.add(buffer)
      buffer.clear()
    }
  })

  file.add(buffer)
  file.into_reader()
}

// Adds every event of the input, or none of them.
fn add(edit store: Store, take input: io.Reader, now: Moment) -> Added {
  claim if succeeds {
    no_clock_goes_back(old store.manifest.consoles, store.manifest.consoles)
  }

  // The batch that it stores is in time order, and behind none of the store's clocks.
  claim if succeeds and result is :events(_) {
    any Batch.finish(batch) returned _ {
      keeps_time(batch.accepted, old store.manifest.consoles, store.manifest.consoles)
    }
  }

  // "Already stored" changes nothing, and takes a receipt for this batch's digest. The one
  // exception is a batch whose receipts may have been erased.
  claim if succeeds and result is :repeated {
    consoles = old store.manifest.consoles
    identical(store.manifest, old store.manifest)
      and ((any Batch.digest(_) returned digest {
        any console in consoles { console.has_receipt(digest) }
      })
        or any retry.is_retry(_, batch) returned _ {
          batch.too_late is none and may_lack_receipts(batch.accepted, consoles)
        })
  }

  var batch = Batch.new(store), line_number = 0
  input.each_line(line => {
    line_number += 1
    if not line.trim().is_empty() { batch.add_line(line, line_number, now) }
  })

  if retry.is_retry(store, batch) { return :repeated }

  count_before = store.manifest.event_count()
  store.manifest = batch.finish()
  :events(store.manifest.event_count() - count_before)
}

// Each row is at the last time of a console that was unsealed from a seal of format 2.
spec fn may_lack_receipts(rows: [Row], consoles: [ConsoleState]) -> Bool {
  not rows.is_empty() and every row in rows {
    consoles.get(row.console) is some(console)
      and console.receipts_from > 0
      and not console.are_receipts_sealed
      and row.time == console.clock
  }
}
