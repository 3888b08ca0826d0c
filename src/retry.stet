// Tells a retry, as when `add` is run again after a crash, from a new batch. A console's clock
// refuses a second copy of most batches by itself, but not of one that lies at the clock's own
// time. So each ConsoleState has three more fields:
// - `receipts` has the digest of every batch that gave it an event at the time of its last one.
// - `are_receipts_sealed` is set while a seal has its clock past that time. Those batches are then
//   too late like any other, and their receipts count again after `unseal`.
// - `receipts_from` is the id of the first event that the receipts account for. It's 0, except
//   from when `unseal` takes back a seal of format 2 (manifest.stet), which erased them, until an
//   event moves the clock.
import ./batch { Batch }
import ./lookup
import ./segment { Row }
import ./store { Store }

// A batch is a retry if a console has its receipt. If its receipts may have been erased, its digest
// is no help, and it's a retry if the store has the same events in a row.
pub fn is_retry(store: Store, batch: Batch) -> Bool {
  digest = batch.digest()
  store.manifest.consoles.any(console => console.has_receipt(digest))
    or (is_in_doubt(store, batch) and is_stored_in_a_row(store, batch))
}

// Whether all of it lies at the last times of consoles whose receipts were erased.
fn is_in_doubt(store: Store, batch: Batch) -> Bool {
  if batch.too_late is not none or batch.consoles.is_empty() { return false }

  batch.consoles.all(
    number => store.manifest.consoles.get(number) is some(console)
      and console.receipts_from > 0
      and not console.are_receipts_sealed
      and console.clock == batch.draft.manifest.consoles[number].clock
  )
}

// Whether its events come one after another among those whose receipts were erased.
fn is_stored_in_a_row(store: Store, batch: Batch) -> Bool {
  ids = lookup.all_ids_where(store, (number, mark) => {
    console = store.manifest.consoles[number]
    mark.id < console.receipts_from and mark.time == console.clock and batch.consoles.has(number)
  })

  // Searching text takes linear time. A blank line stands for the events that were left out.
  rows = lookup.rows_by_id(store, ids)
  var stored = "\n", added = "\n"
  for id in ids {
    stored.add(line(store, rows[id]))
    if not rows.has(id + 1) { stored.add("\n") }
  }

  batch.each_row(row => added.add(line(store, row)))
  stored.contains(added)
}

fn line(store: Store, row: Row) -> Text { store.manifest.event(row).json() + "\n" }
