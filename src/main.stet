// The command line: howfar STORE COMMAND …
import cli
import io
import system
import ./blocks
import ./report
import ./store

// Stores events from serial consoles, and finds how far each boot got.
data Options { folder: cli.File, command: Command }

type Command =
  | init(Init)  // make an empty store
  | status      // list what the store holds

data Init {
  segment_size: Size = 16_777_216,  // start a new file after about this many bytes of events
}

Options is cli.Cli { folder as "STORE", command as "COMMAND" }
Init is cli.Cli { segment_size as "--segment-size BYTES" }

fn execute(folder: Path, command: Command) {
  match command {
    :init(options) => store.create(folder, options.segment_size)
    :status => io.write_stdout(report.status(store.open_to_read(folder).manifest))
  }
}

fn report_error(exit_code: u8, message: Str) -> u8 {
  io.report(exit_code, "howfar: {system.unquoted_line(message)}")
}

fn main() -> u8 {
  options = cli.read<Options>("howfar") catch e { return cli.report(e) }
  execute(options.folder.path(), options.command) catch failure {
    return match failure {
      store.Refused(refused) => report_error(1, refused.reason)
      io.Error(error) => report_error(2, error.unquoted())
      blocks.Damaged(damaged) => report_error(3, "{damaged.file} is damaged")
    }
  }

  0
}
