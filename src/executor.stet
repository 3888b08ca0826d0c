// Runs saved queries. A run scans only the events that have come since the last one, adds the
// sessions that have finished to the query's log, and leaves the open ones in the manifest.
import io
import ./blocks
import ./event { Name }
import ./funnel { Tally }
import ./plan { Plan }
import ./query { Query }
import ./sessions { Session }
import ./store { Refused, SavedQuery, Store }

// A query can't be changed, since its saved sessions would then be answers to another question.
pub fn define(edit store: Store, name: Name, query: Query) {
  if store.manifest.queries.get(name) is some(saved) {
    if saved.query == query { return }
    fail Refused { reason: "there's already a different query named {name}; drop it first" }
  }

  log_file = store.add_file([])
  store.manifest.queries[name] = SavedQuery { query, log_file }
}

// Returns whether it was there. A missing one isn't refused, so that a drop which was interrupted
// can be run again, and finish removing its file.
pub fn drop(edit store: Store, name: Name) -> Bool {
  was_there = store.manifest.queries.has(name)
  store.manifest.queries.retain((other, _) => other != name)
  was_there
}

// Brings a query up to date with the store's events and clocks.
pub fn catch_up(edit store: Store, name: Name) {
  var saved = store.manifest.query(name)
  log = io.open_to_write(store.path(saved.log_file), create: false)
  if log.size() < saved.log_size { fail blocks.damaged(log) }
  log.resize(saved.log_size)  // A run that didn't commit may have written more.

  plan = Plan.new(saved.query)
  var finished = List<Session>()
  for summary in store.manifest.segments_from(saved.next_id) {
    plan.scan(store.segment(summary), saved.next_id, signal => {
      saved.splitter.observe(saved.query, signal, edit finished)
    })

    write_sessions(log, edit finished)
  }

  for number, console in store.manifest.consoles {
    saved.splitter.pass_time(saved.query, number, console.clock, edit finished)
  }

  write_sessions(log, edit finished)
  log.sync()

  saved.next_id = store.manifest.event_count()
  saved.log_size = log.size()
  store.manifest.queries[name] = saved
}

fn write_sessions(log: io.File, edit sessions: List<Session>) {
  if sessions.is_empty() { return }

  var block = List<u8>()
  blocks.append(edit block, sessions)
  log.add(block)
  sessions.clear()
}

// Passes on the sessions as of the query's last run: the finished ones, and then the pending.
pub fn each_session<E>(store: Store, saved: SavedQuery, handle: fn(Session) fails E) {
  log = io.open(store.path(saved.log_file))
  var at: Size = 0
  while at < saved.log_size {
    for session in blocks.read<List<Session>>(log, edit at) { handle(session) }
  }

  for session in saved.splitter.pending() { handle(session) }
}

pub fn tally(store: Store, saved: SavedQuery, max_examples: Size) -> Tally {
  var tally = Tally.new(saved.query.steps.size, max_examples)
  each_session(store, saved, session => tally.add(session))
  tally
}
