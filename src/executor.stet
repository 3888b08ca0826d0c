// Runs saved queries. A run scans only the events that have come since the last one, adds the
// sessions that have finished to the query's log, and leaves the open ones in the manifest.
import io
import ./choice { Choice }
import ./comparison { Comparison, GroupKey }
import ./event { Name }
import ./funnel { Tally }
import ./manifest { SavedQuery }
import ./plan { Plan }
import ./query { Query }
import ./refusal { Refused }
import ./session_log
import ./sessions { Past, Run, Runner, Session }
import ./store { Store }
import ./values { Field, Finder, Value }

// A query can't be changed, since its saved sessions would then be answers to another question.
pub fn define(edit store: Store, name: Name, query: Query) {
  // A new query starts with no sessions, from the store's first event.
  claim if succeeds and not (old store.manifest.queries).has(name) {
    saved = store.manifest.queries[name]
    saved.query == query and saved.next_id == 0 and saved.log_size == 0 and every past: Past {
      if past.is_empty() { saved.splitter.has_split(query, past) }
    }
  }

  if store.manifest.queries.get(name) is some(saved) {
    if saved.query == query { return }
    fail Refused { reason: "there's already a different query named {name}; drop it first" }
  }

  log_file = store.add_file([])
  store.manifest.queries[name] = SavedQuery { query, log_file }
}

// Returns whether it was there. A missing one isn't refused, so that a drop which was interrupted
// can be run again, and finish removing its file.
pub fn drop(edit store: Store, name: Name) -> Bool {
  was_there = store.manifest.queries.has(name)
  store.manifest.queries.retain((other, _) => other != name)
  was_there
}

// Brings a query up to date with the store's events and clocks.
pub fn catch_up(edit store: Store, name: Name) -> ignorable ProofOnly<Run> {
  // The sessions that it logs, and those that it leaves open, are the right ones for the events
  // that it scanned and the store's clocks.
  claim if succeeds {
    before = old store.manifest.queries[name]
    after = store.manifest.queries[name]
    sessions.is_right_run(result, before.query, before.splitter, after.splitter)
      and result.clocks == store.manifest.consoles.map(console => console.clock)
  }

  // It takes no event twice, and none that an earlier or a later run takes.
  claim if succeeds {
    sessions.are_between(
      result.events,
      old store.manifest.queries[name].next_id,
      store.manifest.queries[name].next_id,
    )
  }

  // The next run carries on from the store's last event, with the same question.
  claim if succeeds {
    store.manifest.queries[name].next_id == store.manifest.event_count()
      and store.manifest.queries[name].query == old store.manifest.queries[name].query
  }

  // The log loses nothing, and what it has gained is durable.
  claim if succeeds {
    store.manifest.queries[name].log_size >= old store.manifest.queries[name].log_size
  }

  claim if succeeds {
    after io.File.write_at returned _ { io.File.sync returned _ }
  }

  // The manifest covers all that was written, or the next run would cut those sessions off.
  claim if succeeds {
    every io.File.write_at(_, at, block) returned _ {
      at + block.size <= store.manifest.queries[name].log_size
    }
  }

  var saved = store.manifest.query(name)
  var log = session_log.open_to_append(store, saved)
  end_id = store.manifest.event_count()
  var runner = Runner.new(saved.query, saved.splitter, saved.next_id, end_id)
  plan = Plan.new(saved.query)
  for summary in store.manifest.segments_from(saved.next_id) {
    invariant runner.run.clocks.is_empty(),
      log.appended == runner.taken,
      log.size >= store.manifest.queries[name].log_size,
      every io.File.write_at(_, at, block) returned _ { at + block.size <= log.size }

    plan.scan(store.segment(summary), saved.next_id, signal => {
      invariant runner.run.clocks.is_empty()

      runner.observe(signal)
    })

    log.append(runner.take_finished())
  }

  for number, console in store.manifest.consoles { runner.pass_time(number, console.clock) }

  log.append(runner.take_finished())
  log.sync()
  spec run = Run { ..runner.run, logged: log.appended }

  saved.splitter = runner.splitter
  saved.next_id = end_id
  saved.log_size = log.size
  saved.log_checksum = log.checksum
  _ = take log  // It borrows from the store.
  store.manifest.queries[name] = saved
  proof_only(run)
}

// Passes on the sessions as of the query's last run: the finished ones, and then the pending.
pub fn each_session<E>(store: Store, saved: SavedQuery, visit: fn(Session) fails E) {
  session_log.open_to_read(store, saved).each_session(visit)
  for session in saved.splitter.pending() { visit(session) }
}

// Passes on those that were chosen, in the same order, each with its values for these fields.
pub fn each_chosen<E>(
  store: Store,
  saved: SavedQuery,
  choice: Choice,
  fields: [Field],
  visit: fn(Session, [Value]) fails E,
) {
  needed = fields + choice.conditions.map(condition => condition.field)
  if needed.is_empty() {
    return each_session(store, saved, session => if choice.accepts_time_and_console(session) {
      visit(session, [])
    })
  }

  var finder = Finder.new(needed)
  each_session(store, saved, session => {
    if choice.accepts_time_and_console(session) { finder.add(session, saved.next_id) }
  })

  finder.search(store)
  each_session(store, saved, session => {
    if not choice.accepts_time_and_console(session) { return }

    found = finder.values(session)
    if choice.accepts_values(found[fields.size..]) { visit(session, found[..fields.size]) }
  })
}

pub fn tally(store: Store, saved: SavedQuery, choice: Choice, max_examples: Size) -> Tally {
  var tally = Tally.new(saved.query.steps.size, max_examples)
  each_chosen(store, saved, choice, [], (session, _) => tally.add(session))
  tally
}

pub fn compare(store: Store, saved: SavedQuery, choice: Choice, keys: [GroupKey]) -> Comparison {
  var compared = Comparison.new(saved.query.steps.size)
  each_chosen(store, saved, choice, comparison.fields(keys), (session, found) => {
    console = store.manifest.consoles[session.console].name
    compared.add(comparison.label(keys, console, found), session)
  })

  compared
}
