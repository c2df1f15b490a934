// The command line, the files and the exit codes. No other module uses a port.
import cli
import io
import system
import time { Date }
import tzdata
import ./clock { Day }
import ./dates { Dates }
import ./listing
import ./logs { BadRow, Dispatches }
import ./percentiles { Percent }
import ./report
import ./standards { Positive, Standard }
import ./trips { MaxDistance }
import ./uncertainty { Confidence, Resamples, Resampling }

// Fits the slow end of fire engine travel times, and shows which districts are reached in time.
// Each LOG is a CSV file, or - for standard input, with the columns incident, district, unit,
// unit_type, en_route, arrived, canceled and distance.
data Options {
  files: Files,
  target: Positive = 240,           // the travel time to meet
  percentile: Percent = 90,         // the percentage of calls that have to meet it
  also: List<Percent> = [50, 95],   // another percentile to report, in place of 50 and 95
  min_incidents: Positive = 50,     // the fewest incidents with a trip that get a verdict
  confidence: Confidence = 95,      // how sure the intervals are, in percent
  resamples: Resamples = 1000,      // how many times to resample the incidents
  seed: Int = 1,                    // where the random numbers start
  periods: Day = Day.usual(),       // the hours at which the periods of the day begin
  zone: Text?,                      // the department's time zone, such as America/Chicago
  miles: Bool,                      // the distances are in miles, and not kilometers
  max_distance: MaxDistance = 50,   // the longest distance that the lines use, in the log's unit
  engine: List<Text> = ["engine"],  // a unit_type that counts as an engine, in place of "engine"
  from: Date?,                      // the first day to keep, such as 2026-03-01
  to: Date?,                        // the last day to keep
  compare: Date?,                   // compare the days before this one with those from it on
  trips: Bool,                      // list each incident's trip as CSV, in place of the report
  keep_going: Bool,                 // name each row with a cell that can't be read, and go on
}
  where not (from is some(first) and to is some(last) and last < first),
    "--from is later than --to",
    dates.each_side_has_a_day(from, to, compare), "--compare leaves one side with no days"

type Files = List<cli.FileOrDash> where it.size > 0

Options is cli.Cli {
  files as "LOG",
  target as "--target SECONDS",
  periods as "--periods HOURS",
  zone as "--zone NAME",
  engine as "--engine TYPE",
  from as "--from DATE",
  to as "--to DATE",
  compare as "--compare DATE"
}

fn Options.dates(self) -> Dates { Dates { from: @from, to: @to, compare: @compare } }

fn Options.standard(self) -> Standard {
  Standard {
    percent: @percentile,
    seconds: @target,
    other_percents: @also,
    min_incidents: @min_incidents,
    resampling: Resampling { resamples: @resamples, confidence: @confidence, seed: @seed },
  }
}

fn Options.report_settings(self) -> report.Settings {
  distance_unit = if @miles { "mi" } else { "km" }
  report.Settings {
    standard: @standard(),
    day: @periods,
    distance_unit,
    max_distance: @max_distance,
    dates: @dates(),
  }
}

data Failure { exit_code: u8, message: Text }

fn read_logs(options: Options) -> Dispatches {
  claim if succeeds {
    Dispatches.add_file.calls.size == options.files.size and Dispatches.add_file never failed
  }

  // There's one line on standard error for each row that's counted as bad.
  claim if succeeds { Stderr.write.calls.size == result.bad_rows.size }

  local = options.zone.map(name => {
    tzdata.load(name) else fail Failure { exit_code: 2, message: "no time zone is named {name}" }
  })

  var dispatches = Dispatches.new(options.engine, local, options.keep_going)
  for file in options.files {
    bytes = io.reader_or_stdin(file.path()).read_all() catch e {
      fail Failure { exit_code: 2, message: "{e}" }
    }

    text = bytes.utf8() else fail Failure { exit_code: 1, message: "{file.text()}: not UTF-8 text" }
    named = dispatches.bad_rows.size
    dispatches.add_file(text) catch e {
      name_rows(file, dispatches.bad_rows[named..])
      fail Failure { exit_code: 1, message: located(file, e.line, e.message) }
    }

    name_rows(file, dispatches.bad_rows[named..])
  }

  dispatches
}

fn located(file: cli.FileOrDash, line: Int, message: Str) -> Text {
  "{file.text()}:{line}: {message}"
}

// `Log.line` wouldn't say if a line was lost, and with `--trips` it's all that shows a bad row.
fn name_rows(file: cli.FileOrDash, rows: [BadRow]) {
  claim if succeeds { Stderr.write.calls.size == rows.size }

  for bad in rows {
    if Stderr.write("firetimes: {system.unquoted_line(located(file, bad.line, bad.message))}\n")
        is not :done {
      fail Failure { exit_code: 3, message: "a row with a bad cell couldn't be named" }
    }
  }
}

fn run(options: Options) {
  // All that was read goes into the report, and every incident into the list.
  claim before report.write(shown, _) { last read_logs(_) returned all and shown == all.logged() }
  claim before listing.to_csv(shown, _) {
    last read_logs(_) returned all and shown == all.incidents()
  }

  // Each is given the dates that were asked for.
  spec asked = Dates { from: options.from, to: options.to, compare: options.compare }
  claim before report.write(_, settings) { settings.dates == asked }
  claim before listing.to_csv(_, chosen) { chosen == asked }

  logged = read_logs(options).logged()
  output = if options.trips {
    listing.to_csv(logged.incidents, options.dates())
  } else {
    report.write(logged, options.report_settings())
  }

  io.with_stdout(add => add(output)) catch e {
    fail Failure { exit_code: 3, message: "the output is incomplete: {e}" }
  }
}

fn main() -> u8 {
  options = cli.read<Options>("firetimes") catch e { return cli.report(e) }
  run(options) catch e {
    return io.report(e.exit_code, "firetimes: {system.unquoted_line(e.message)}")
  }

  0
}
