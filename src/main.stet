// The command line: howfar STORE COMMAND …
import cli
import io
import system
import ./blocks
import ./choice { Choice, Condition }
import ./comparison { GroupKey }
import ./event { Name, Stamp }
import ./executor
import ./export
import ./ingest
import ./manifest { Manifest, SavedQuery }
import ./places
import ./query { Query }
import ./refusal { Refused }
import ./report
import ./seals
import ./session_log
import ./store { Store }

// A command looks its store's name up once, and reaches every file through that open folder. So it
// never touches another store that's given the name meanwhile. Only its input is read by name.
claim never uses files except [
  open_folder,
  io.Folder.exists,
  io.Folder.list_names,
  io.Folder.lock,
  io.Folder.open,
  io.Folder.open_to_write,
  io.Folder.create_new,
  io.Folder.save,
  io.Folder.remove,
  io.File.size,
  io.File.read_exact,
  io.File.add,
  io.File.write_at,
  io.File.resize,
  io.File.sync,
  io.File.into_reader,
  io.reader_or_stdin,
  io.Reader.each_line,
  io.Reader.read_all,
]

// Stores events from serial consoles, and finds how far each boot got.
data Options { folder: cli.File, command: Command }

type Command =
  | init(Init)  // make an empty store
  | add(file: cli.File?)  // store events from JSON Lines, or from standard input
  | seal(time: Stamp, Consoles)  // promise that no more events will come before this time
  | unseal(Consoles)  // take back seals, so that each clock is at its console's last event
  | define(name: Name, file: cli.File?)  // save a query from JSON, or from standard input
  | run(name: Name, Run, Filters)  // bring a query up to date, and report how far sessions got
  // bring a query up to date, and compare groups of sessions
  | compare(name: Name, Compare, Filters)
  | sessions(name: Name, Filters)  // print the sessions of its last run as JSON Lines
  | explain(name: Name)            // show which indexes a query reads
  | drop(name: Name)               // remove a query and its sessions
  | events(Consoles)               // print the stored events as JSON Lines
  | status                         // list what the store holds
  | check                          // read every file, and fail if one is damaged

data Init {
  segment_size: Size = 16_777_216,  // start a new file after about this many bytes of events
}

data Run {
  examples: Size = 1,  // how many sessions to show for each place
}

data Compare {
  keys: List<GroupKey>,  // group sessions by console or by KIND.FIELD
}

data Consoles {
  console: List<Text>,  // only this console
}

data Filters {
  since: Stamp?,                // only sessions that began at or after this time
  until: Stamp?,                // only sessions that began before this time
  console: List<Text>,          // only sessions on this console
  conditions: List<Condition>,  // only sessions with this value, which is JSON or (none)
}

Options is cli.Cli { folder as "STORE", command as "COMMAND" }
Init is cli.Cli { segment_size as "--segment-size BYTES" }
Run is cli.Cli { examples as "--examples N" }
Compare is cli.Cli { keys as "--by KEY" }
Consoles is cli.Cli { console as "--console NAME" }

Filters is cli.Cli {
  since as "--since TIME",
  until as "--until TIME",
  console as "--console NAME",
  conditions as "--where KIND.FIELD=VALUE"
}

fn Filters.choice(self, manifest: Manifest) -> Choice {
  Choice {
    since: @since?.moment,
    until: @until?.moment,
    consoles: if @console.is_empty() { none } else { manifest.select_consoles(@console) },
    conditions: @conditions,
  }
}

fn open_folder(path: Path, command: Command) -> io.Folder {
  if command is :init(_) { return io.Folder.open_or_create(path) }

  only_reads = command is :sessions(_, _) | :explain(_) | :events(_) | :status | :check
  store.find(path, may_edit: not only_reads)
}

fn execute(path: Path, command: Command) {
  // A reader can't keep a writer waiting.
  claim if command is :sessions(_, _) | :explain(_) | :events(_) | :status | :check {
    io.Folder.lock never called
  }

  folder = open_folder(path, command)
  match command {
    :init(options) => store.create(folder, options.segment_size)
    :add(file) => add_events(folder, file?.path())
    :seal(until, options) => store.change(
      folder,
      (edit db) => seals.seal(edit db, options.console, until.moment, Clock.now()),
    )
    :unseal(options) => store.change(folder, (edit db) => seals.unseal(edit db, options.console))
    :define(name, file) => define_query(folder, name, file?.path())
    :run(name, options, filters) => run_query(folder, name, filters, options.examples)
    :compare(name, options, filters) => compare_groups(folder, name, filters, options.keys)
    :sessions(name, filters) => print_sessions(folder, name, filters)
    :explain(name) => explain_query(folder, name)
    :drop(name) => drop_query(folder, name)
    :events(options) => print_events(folder, options.console)
    :check => check_store(folder)
    :status => io.write_stdout(report.status(store.open_to_read(folder).manifest))
  }
}

fn add_events(folder: io.Folder, file: Path?) {
  added = ingest.receive_and_add(folder, io.reader_or_stdin(file))
  io.write_stdout(match added {
    :events(count) => "added {count.with_noun("event", "events")}\n"
    :repeated => "these events are already stored\n"
  })
}

fn define_query(folder: io.Folder, name: Name, file: Path?) {
  query = Query.parse(io.reader_or_stdin(file).read_all())
  store.change(folder, (edit db) => executor.define(edit db, name, query))
}

fn drop_query(folder: io.Folder, name: Name) {
  was_there = store.change(folder, (edit db) => executor.drop(edit db, name))
  if not was_there { io.write_stdout("there was no such query\n") }
}

fn run_query(folder: io.Folder, name: Name, filters: Filters, max_examples: Size) {
  catch_up_and_print(folder, name, filters, (db, saved, choice) => {
    tally = executor.tally(db, saved, choice, max_examples)
    report.overview(saved.query, tally.counts) + places.describe(db, saved.query, tally)
  })
}

fn compare_groups(folder: io.Folder, name: Name, filters: Filters, keys: [GroupKey]) {
  catch_up_and_print(folder, name, filters, (db, saved, choice) => {
    report.groups(saved.query, keys, executor.compare(db, saved, choice, keys))
  })
}

// Brings a query up to date, and prints a report of it once its sessions are durable.
fn catch_up_and_print<E>(
  folder: io.Folder,
  name: Name,
  filters: Filters,
  describe: fn(Store, SavedQuery, Choice) -> Text fails E,
) {
  io.write_stdout(store.change(folder, (edit db) => {
    choice = filters.choice(db.manifest)
    executor.catch_up(edit db, name)
    describe(db, db.manifest.query(name), choice)
  }))
}

fn print_sessions(folder: io.Folder, name: Name, filters: Filters) {
  db = store.open_to_read(folder, name)
  saved = db.manifest.query(name)
  choice = filters.choice(db.manifest)
  io.with_stdout(print => executor.each_chosen(db, saved, choice, [], (session, _) => {
    print(export.line(saved.query, db.manifest.consoles[session.console].name, session))
  }))
}

fn explain_query(folder: io.Folder, name: Name) {
  db = store.open_to_read(folder)
  saved = db.manifest.query(name)
  io.write_stdout(report.explain(db, saved.query, saved.next_id))
}

fn check_store(folder: io.Folder) {
  db = store.open_to_read(folder)
  for summary in db.manifest.segments { _ = db.segment(summary).rows() }
  for _, saved in db.manifest.queries { session_log.check(db, saved) }
  io.write_stdout("ok\n")
}

fn print_events(folder: io.Folder, console_names: [Text]) {
  db = store.open_to_read(folder)
  consoles = db.manifest.select_consoles(console_names)
  io.with_stdout(
    print => for summary in db.manifest.segments {
      for row in db.segment(summary).rows() {
        if consoles.has(row.console) { print(db.manifest.event(row).json() + "\n") }
      }
    }
  )
}

fn report_error(exit_code: u8, message: Str) -> u8 {
  io.report(exit_code, "howfar: {system.unquoted_line(message)}")
}

fn main() -> u8 {
  claim open_folder.calls.size <= 1

  options = cli.read<Options>("howfar") catch e { return cli.report(e) }
  execute(options.folder.path(), options.command) catch failure {
    return match failure {
      Refused(refused) => report_error(1, refused.reason)
      io.Error(error) => report_error(2, error.unquoted())
      blocks.Damaged(damaged) => report_error(3, "{damaged.file} is damaged")
    }
  }

  0
}
