// Moves consoles' clocks without giving them events. A seal moves them forward, and `unseal` is the
// only command that moves one back.
import time
import ./console_state { no_clock_goes_back }
import ./executor
import ./lookup
import ./manifest { Manifest }
import ./refusal { Refused }
import ./store { Store }

// Records that these consoles have no more events to come before `until`. That's the only way to
// learn that a board has hung, since it sends nothing.
pub fn seal(edit store: Store, console_names: [Text], until: Moment, now: Moment) {
  claim no_clock_goes_back(old store.manifest.consoles, store.manifest.consoles)

  // It promises no more than it was told to, which would finish sessions that are still open.
  claim every n, console in old store.manifest.consoles {
    store.manifest.consoles[n].clock <= max(console.clock, until)
  }

  // A seal of every console works unless it's in the future, and one that's refused changes
  // nothing.
  claim if console_names.is_empty() and until <= now {
    succeeds and every console in store.manifest.consoles { console.clock >= until }
  }

  claim if fails { identical(store.manifest, old store.manifest) }

  if until > now {
    fail Refused { reason: "{time.format(until)} is in the future" }
  }

  for number in store.manifest.select_consoles(console_names) {
    store.manifest.consoles[number].seal(until)
  }
}

// Moves these consoles' clocks back to their last events.
pub fn unseal(edit store: Store, console_names: [Text]) {
  // It changes no event and no query, and one that's refused changes nothing.
  claim never uses files except [files.read]
  claim identical(store.manifest, Manifest {
    ..old store.manifest,
    consoles: store.manifest.consoles,
  })

  claim if fails { identical(store.manifest, old store.manifest) }

  // It leaves the other consoles alone, moves no clock forward, and forgets no batch. It puts
  // batches in doubt only where the receipts are gone already.
  claim store.manifest.consoles.size == (old store.manifest.consoles).size
  claim every n, before in old store.manifest.consoles {
    after = store.manifest.consoles[n]
    if console_names.is_empty() or console_names.has(before.name) {
      after.name == before.name
        and after.clock <= before.clock
        and after.receipts == before.receipts
        and (after.receipts_from == before.receipts_from or before.receipts.is_empty())
    } else {
      after == before
    }
  }

  var clocks = lookup.last_time_per_console(store, store.manifest.select_consoles(console_names))
  clocks.retain((number, clock) => clock < store.manifest.consoles[number].clock)
  check_none_reopens(store, clocks)

  next_id = store.manifest.event_count()
  for number, clock in clocks { store.manifest.consoles[number].unseal(clock, next_id) }
}

// Refuses to let consoles go back to these clocks if a saved session depends on a later one. New
// events could then belong to it, and a finished session never changes.
fn check_none_reopens(store: Store, clocks: Map<Size, Moment>) {
  if clocks.is_empty() { return }

  for name, saved in store.manifest.queries {
    if saved.query.session.idle is none { continue }

    executor.each_session(store, saved, session => {
      if clocks.get(session.console) is some(clock) and session.reopens_at(saved.query, clock) {
        console = store.manifest.consoles[session.console].name
        fail Refused {
          reason: "{console} can't be unsealed, since the query {name} has saved a session that "
            + "the seal finished; drop the query first",
        }
      }
    })
  }
}
