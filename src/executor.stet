// Runs saved queries. A run scans only the events that have come since the last one, adds the
// sessions that have finished to the query's log, and leaves the open ones in the manifest.
import ./event { Name }
import ./funnel { Tally }
import ./plan { Plan }
import ./query { Query }
import ./session_log
import ./sessions { Session }
import ./store { Refused, SavedQuery, Store }

// A query can't be changed, since its saved sessions would then be answers to another question.
pub fn define(edit store: Store, name: Name, query: Query) {
  if store.manifest.queries.get(name) is some(saved) {
    if saved.query == query { return }
    fail Refused { reason: "there's already a different query named {name}; drop it first" }
  }

  log_file = store.add_file([])
  store.manifest.queries[name] = SavedQuery { query, log_file }
}

// Returns whether it was there. A missing one isn't refused, so that a drop which was interrupted
// can be run again, and finish removing its file.
pub fn drop(edit store: Store, name: Name) -> Bool {
  was_there = store.manifest.queries.has(name)
  store.manifest.queries.retain((other, _) => other != name)
  was_there
}

// Brings a query up to date with the store's events and clocks.
pub fn catch_up(edit store: Store, name: Name) {
  var saved = store.manifest.query(name)
  var log = session_log.open_to_append(store, saved)

  plan = Plan.new(saved.query)
  var finished = List<Session>()
  for summary in store.manifest.segments_from(saved.next_id) {
    plan.scan(store.segment(summary), saved.next_id, signal => {
      saved.splitter.observe(saved.query, signal, edit finished)
    })

    log.append(replace(edit finished, []))
  }

  for number, console in store.manifest.consoles {
    saved.splitter.pass_time(saved.query, number, console.clock, edit finished)
  }

  log.append(replace(edit finished, []))
  log.sync()

  saved.next_id = store.manifest.event_count()
  saved.log_size = log.size
  saved.log_checksum = log.checksum
  store.manifest.queries[name] = saved
}

// Passes on the sessions as of the query's last run: the finished ones, and then the pending.
pub fn each_session<E>(store: Store, saved: SavedQuery, handle: fn(Session) fails E) {
  session_log.open_to_read(store, saved).each_session(handle)
  for session in saved.splitter.pending() { handle(session) }
}

pub fn tally(store: Store, saved: SavedQuery, max_examples: Size) -> Tally {
  var tally = Tally.new(saved.query.steps.size, max_examples)
  each_session(store, saved, session => tally.add(session))
  tally
}
