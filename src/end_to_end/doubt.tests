// Verdicts that are withheld, as incidents in doubt could turn them.
import server/scenarios { CommandResult, run_command }
import /src/main { with_tool }
import ./helpers { header, lenient, line_of, row, rows_on, to_the_minute, verdict_rows }

pub const in_doubt_note =
  "In doubt: a bad row cost the trip, or times without seconds leave it near the target."

// Incidents whose trips of 6:40 are lost to a second engine's bad arrival, unless one is given.
fn lost_trips(day: Str, district: Str, count: Int, arrival: Str = "N/A") -> Text {
  var rows = ""
  for n in 0..count {
    id = "{district}/{day}/lost/{n}"
    rows.add(row(id, district, 400, 11, "2", day))
    rows.add("{id},{district},E2,engine,{day} 11:04:00,{arrival},{day} 11:07:00,2\n")
  }

  rows
}

test "a verdict doesn't stand if the trips that bad rows cost could turn it" with scenarios {
  day = "2026-01-01"
  canceled = List.filled_by(3, n => "C{n},South,E1,engine,{day} 11:00:00,,yes,2\n").join("")
  var input = header + canceled
  for (district, trips_taken, lost) in [
    ("East", [(180, 54), (400, 0)], 7),
    ("North", [(180, 80), (400, 0)], 20),
    ("South", [(180, 54), (400, 0)], 6),
    ("West", [(180, 20), (400, 30)], 5),
  ] {
    input.add(rows_on(day, district, trips_taken) + lost_trips(day, district, lost))
  }

  stdout = """
    Target: 90% of calls reached within 4:00 of travel

    District  Incidents  Trips  On time  50th  90th  95th  90th, 95% interval  Verdict
    East             61     54   100.0%  3:00  3:00  3:00        3:00 to 3:00  too close to call: 7 in doubt
    North           100     80   100.0%  3:00  3:00  3:00        3:00 to 3:00  too close to call: 20 in doubt
    South            63     54   100.0%  3:00  3:00  3:00        3:00 to 3:00  meets
    West             55     50    40.0%  6:40  6:40  6:40        6:40 to 6:40  misses

    No lines were fitted, as the distances don't vary enough.

    279 incidents with an engine sent gave 238 trips.
      3 gave none, as every engine was canceled.
      38 gave none, as a row couldn't be read.
    Rows with a cell that couldn't be read: 38.
    {in_doubt_note}
    Intervals use 1,000 resamples, with seed 1.

    """
  with_tool(() => {
    ran = run_command("- --keep-going", input: input)
    expect ran.exit_code == 0 and ran.stdout == stdout

    mended = header + rows_on(day, "North", [(180, 80)]) + lost_trips(day, "North", 20, "")
    expect verdict_rows(run_command("- --keep-going", input: mended).stdout)
      == ["North 100 100 80.0% 3:00 6:40 6:40 6:40 to 6:40 misses"]
  })
}

test "a log that's kept to the minute doesn't flatter a district" with scenarios {
  var exact = copy header
  for n in 0..2600 {
    left = Moment.from_seconds(n % 20 * 3)
    arrived = left + Duration.from_seconds(130 + n / 20)
    exact.add("{n},North,E1,engine,{left},{arrived},,\n")
  }

  with_tool(() => {
    expect line_of(run_command("- --resamples 100", input: exact).stdout, "North")
      .ends_with(" misses")
    expect line_of(run_command("- --resamples 100", input: to_the_minute(exact)).stdout, "North")
      .ends_with(" too close to call: 913 in doubt")
  })
}

test "a trip near the target is in doubt if its times have no seconds" with scenarios {
  day = "2026-01-01"
  input = header
    + to_the_minute(rows_on(day, "East", [(180, 54), (240, 6)]))
    + to_the_minute(rows_on(day, "North", [(180, 45), (240, 15)]))
    + rows_on(day, "South", [(180, 45), (240, 15)])
    + to_the_minute(rows_on(day, "West", [(240, 30), (300, 30)]))
  stdout = """
    Target: 90% of calls reached within 4:00 of travel

    District  Incidents  Trips  On time  50th  90th  95th  90th, 95% interval  Verdict
    East             60     60   100.0%  3:00  3:00  4:00        3:00 to 4:00  meets
    North            60     60   100.0%  3:00  4:00  4:00        4:00 to 4:00  too close to call: 15 in doubt
    South            60     60   100.0%  3:00  4:00  4:00        4:00 to 4:00  meets
    West             60     60    50.0%  4:00  5:00  5:00        5:00 to 5:00  misses

    No lines were fitted, as the distances don't vary enough.

    240 incidents with an engine sent gave 240 trips.
    {in_doubt_note}
    Intervals use 1,000 resamples, with seed 1.

    """
  with_tool(() => expect run_command("-", input: input) == CommandResult { stdout })
}

test "each side of a comparison has its own doubts, which leave the findings alone" with scenarios {
  (early, late) = ("2026-01-01", "2026-07-01")
  input = header
    + to_the_minute(rows_on(early, "North", [(180, 30), (300, 30)]))
    + to_the_minute(rows_on(late, "North", [(180, 54), (240, 6)]))
    + rows_on(early, "South", [(180, 54)])
    + lost_trips(early, "South", 6)
    + rows_on(late, "South", [(180, 54)])
    + to_the_minute(rows_on(late, "South", [(240, 4)]))
    + lost_trips(late, "South", 3)
  stdout = """
    Target: 90% of calls reached within 4:30 of travel, up to 2026-06-30

    District  Incidents  Trips  On time  50th  90th  95th  90th, 95% interval  Verdict
    North            60     60    50.0%  3:00  5:00  5:00        5:00 to 5:00  too close to call: 30 in doubt
    South            60     54   100.0%  3:00  3:00  3:00        3:00 to 3:00  meets

    Target: 90% of calls reached within 4:30 of travel, from 2026-07-01

    District  Incidents  Trips  On time  50th  90th  95th  90th, 95% interval  Verdict
    North            60     60   100.0%  3:00  3:00  4:00        3:00 to 4:00  meets
    South            61     58   100.0%  3:00  3:00  4:00        3:00 to 4:00  too close to call: 7 in doubt

    Change in the 90th percentile

    District  Before  After  Change    95% interval  Finding
    North       5:00   3:00   -2:00  -2:00 to -1:00  faster
    South       3:00   3:00    0:00   0:00 to +1:00  no clear change

    241 incidents with an engine sent gave 232 trips.
      9 gave none, as a row couldn't be read.
    Rows with a cell that couldn't be read: 9.
    {in_doubt_note}
    Intervals use 1,000 resamples, with seed 1.

    """
  with_tool(() => {
    ran = run_command("- --keep-going --target 270 --compare {late}", input: input)
    expect ran.exit_code == 0 and ran.stdout == stdout
  })
}

test "doubt is explained just when a verdict that's printed is withheld for it" with scenarios {
  input = header
    + to_the_minute(rows_on("2027-12-31", "North", [(240, 1)]))
    + to_the_minute(rows_on("2028-02-29", "North", [(240, 1)]))
  with_tool(() => {
    expect run_command("- {lenient}", input: input).stdout.count(in_doubt_note) == 1
    expect not run_command("- {lenient} --compare 2028-02-29", input: input).stdout
      .contains("doubt")
  })
}

type Second = Int where 0 <= it < 60
type Nearby = Int where 150 <= it <= 330

// A trip as it really was, and which of its times lost their seconds.
data Timed { start: Second, seconds: Nearby, is_start_cut: Bool, is_end_cut: Bool }

fn Timed.csv(self, id: Str, district: Int) -> Text {
  cells = [(@start, @is_start_cut), (@start + @seconds, @is_end_cut)].map(((second, is_cut)) => {
    whole = "{Moment.from_seconds(second)}"
    if is_cut { to_the_minute(whole) } else { whole }
  })

  "{id},D{district},E1,engine,{cells.join(",")},,\n"
}

type Sample = List<Timed> where 1 <= it.size <= 4
type Samples = List<Sample> where 1 <= it.size <= 9

test "whatever seconds a log leaves out, a verdict agrees with the true trips" (
  samples: Samples,
  target: Nearby,
) with scenarios {
  set_time_limit(120s)

  // Each trip is made several times, so that its district's interval is narrow.
  var input = copy header
  for district, sample in samples {
    for n in 0..5 * sample.size { input.add(sample[n / 5].csv("{district}-{n}", district)) }
  }

  with_tool(() => {
    rows = verdict_rows(run_command("- {lenient} --target {target}", input: input).stdout)
    for district, sample in samples {
      is_slow = 2 * sample.count(it => it.seconds <= target) < sample.size
      expect not rows[district].ends_with(if is_slow { "meets" } else { "misses" })
      if sample.all(it => not it.is_start_cut and not it.is_end_cut) {
        expect not rows[district].ends_with("in doubt")
      }
    }
  })
}
