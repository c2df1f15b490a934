// The command line, the files and the exit codes. No other module uses a port.
import cli
import io
import system
import ./listing
import ./logs { Dispatches }

// Fits the slow end of fire engine travel times, and shows which districts are reached in time.
// Each LOG is a CSV file, or - for standard input, with the columns incident, district, unit,
// unit_type, en_route, arrived, canceled and distance.
data Options {
  files: Files,
  engine: List<Text> = ["engine"],  // a unit_type that counts as an engine
}

type Files = List<cli.FileOrDash> where it.size > 0

Options is cli.Cli { files as "LOG", engine as "--engine TYPE" }

data Failure { exit_code: u8, message: Text }

fn read_logs(options: Options) -> Dispatches {
  var dispatches = Dispatches.new(options.engine)
  for file in options.files {
    bytes = io.reader_or_stdin(file.path()).read_all() catch e {
      fail Failure { exit_code: 2, message: "{e}" }
    }

    text = bytes.utf8() else fail Failure { exit_code: 1, message: "{file.text()}: not UTF-8 text" }
    dispatches.add_file(text) catch e {
      fail Failure { exit_code: 1, message: "{file.text()}:{e.line}: {e.message}" }
    }
  }

  dispatches
}

fn run(options: Options) {
  output = listing.to_csv(read_logs(options).incidents())
  io.with_stdout(add => add(output)) catch e {
    fail Failure { exit_code: 3, message: "the output is incomplete: {e}" }
  }
}

fn main() -> u8 {
  options = cli.read<Options>("firetimes") catch e { return cli.report(e) }
  run(options) catch e {
    return io.report(e.exit_code, "firetimes: {system.unquoted_line(e.message)}")
  }

  0
}
