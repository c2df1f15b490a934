// Choosing incidents with `--from` and `--to`.
import server/scenarios { CommandResult, run_command }
import /src/main { with_tool }
import ./helpers { Few, header, lenient, line_of, rows_on }

test "an incident is kept or left out whole, by the earliest day on its engines' rows"
    with scenarios {
  rows = """
    A,North,E1,engine,2025-12-31 23:59:00,,2026-01-01 00:00:10,1
    A,North,E2,engine,2026-01-01 00:00:30,2026-01-01 00:04:30,,3
    B,North,E1,engine,2026-01-01 00:00:00,2026-01-01 00:02:00,,1
    B,North,M1,medic,2025-12-31 23:50:00,2025-12-31 23:55:00,,1
    C,North,E1,engine,2026-01-31 23:58:00,2026-02-01 00:09:00,,4
    C,North,E2,engine,2026-02-01 00:01:00,2026-02-01 00:10:00,,5
    D,North,E1,engine,2026-02-01 00:00:00,2026-02-01 00:01:00,,1
    E,North,E1,engine,,,2026-01-15 10:00:00,
    F,North,E1,engine,,,yes,
    G,North,E1,engine,,2026-01-16 10:00:00,,2
    """
  stdout = """
    incident,district,unit,hour,distance,seconds,left_out
    B,North,E1,0,1,120,
    C,North,E1,23,4,660,
    E,North,,,,,every engine was canceled
    G,North,,,,,the first engine has no usable en route time

    """
  with_tool(() => {
    expect run_command("- --from 2026-01-01 --to 2026-01-31 --trips", input: header + rows)
      == CommandResult { stdout }
  })
}

test "the report counts what the dates left out, and still lists every district" with scenarios {
  rows = """
    A,North,E1,engine,2025-12-30 10:00:00,2025-12-30 10:02:00,,
    B,North,E1,engine,2025-12-31 10:00:00,,yes,1
    C,North,E1,engine,,,,
    \u{feff}Incident,District,Unit,Unit_Type,En_Route,Arrived,Canceled,Distance
    D,North,E1,engine,2026-01-01 10:00:00,2026-01-01 10:03:00,,9999
    D,North,M1,medic,2026-01-01 10:00:00,2026-01-01 10:02:00,,1
    E,Hill,E2,engine,2026-01-02 10:00:00,2026-01-02 10:06:00,,4
    """
  stdout = """
    Target: 90% of calls reached within 4:00 of travel, up to 2025-12-31

    District  Incidents  Trips  On time  50th  90th  95th  90th, 95% interval  Verdict
    Hill              0      0        -     -     -     -                   -  no verdict: no engine was sent
    North             2      1        -     -     -     -                   -  no verdict: under 50 trips

    No lines were fitted, as no period of the day has enough trips with a distance.

    2 incidents with an engine sent gave 1 trip.
      1 gave none, as every engine was canceled.
    Trips with no distance count for their district, but not for the lines: 1.
    Incidents outside the dates were left out: 2.
    Incidents with no date were left out: 1.
    Rows for other types of unit were passed over: "medic" (1).
    Intervals use 1,000 resamples, with seed 1.

    """
  with_tool(() => {
    expect run_command("- --to 2025-12-31", input: header + rows) == CommandResult { stdout }
  })
}

test "the lines are fitted to the kept incidents alone" with scenarios {
  kept = [1, 2, 3, 4].map(km => rows_on("2026-01-01", "North", [(30 + 60 * km, 25)], km)).join("")
  earlier = rows_on("2025-12-31", "North", [(900, 20)], 9)
  stdout = """
    Target: 90% of calls reached within 4:00 of travel, from 2026-01-01

    District  Incidents  Trips  On time  50th  90th  95th  90th, 95% interval  Verdict
    North           100    100    75.0%  2:30  4:30  4:30        4:30 to 4:30  misses

    Fitted lines, with 95% intervals: time = base + seconds per km x distance, up to 4 km

                       Trips                 50th                 90th                 95th
    Seconds per km       100  60.0 (60.0 to 60.0)  60.0 (60.0 to 60.0)  60.0 (60.0 to 60.0)
    Base, 10:00-16:00    100  0:30 (0:30 to 0:30)  0:30 (0:30 to 0:30)  0:30 (0:30 to 0:30)
    06:00-10:00 has too few trips with a distance for a line.
    16:00-20:00 has too few trips with a distance for a line.
    20:00-06:00 has too few trips with a distance for a line.

    Reach: how far an engine gets within 4:00, by each district's own 90th percentile line

    District       Seconds per km  Period       Trips                 Base            Reach, km
    (all)     60.0 (60.0 to 60.0)  10:00-16:00    100  0:30 (0:30 to 0:30)  3.50 (3.50 to 3.50)
    North     60.0 (60.0 to 60.0)  10:00-16:00    100  0:30 (0:30 to 0:30)  3.50 (3.50 to 3.50)

    100 incidents with an engine sent gave 100 trips.
    Incidents outside the dates were left out: 20.
    Intervals use 1,000 resamples, with seed 1.

    """
  with_tool(() => {
    expect run_command("- --from 2026-01-01", input: header + kept + earlier)
      == CommandResult { stdout }
  })
}

test "a row outside the dates is still checked" with scenarios {
  rows = """
    A,North,E1,engine,2026-01-05 10:00:00,2026-01-05 10:02:00,,1
    B,North,E1,engine,2025-06-01 10:00:00,2025-06-01 10:02:00,,far
    """
  stderr = "firetimes: -:3: distance is \"far\", but has to be a number from 0 to 20000\n"
  with_tool(() => {
    expect run_command("- --from 2026-01-01", input: header + rows)
      == CommandResult { exit_code: 1, stderr }
  })
}

pub fn check_refused(options: Str, named: Str) {
  refused = run_command("small.csv {options}")
  expect refused.exit_code == 2 and refused.stdout == "" and refused.stderr.contains(named)
}

test "a date has to be a real day, and --from can't be later than --to" with scenarios {
  with_tool(() => {
    for bad in ["2026-02-29", "2026-13-01", "2026-3-1", "20260301", "2026-03-01T00:00", "today"] {
      for option in ["--from", "--to"] { check_refused("{option} {bad}", option) }
    }

    check_refused("--from 2026-03-01 --to 2026-02-28", "--from is later than --to")
    for (first, last) in [("2026-03-01", "2026-03-01"), ("0000-01-01", "9999-12-31")] {
      output = run_command("small.csv --from {first} --to {last}").stdout
      expect line_of(output, "Target").ends_with(" of travel, from {first} to {last}")
      expect output.contains("\n4 incidents with an engine sent")
    }
  })
}

const few_days: List<Text> = ["2027-12-31", "2028-01-01", "2028-02-29", "2028-03-01"]

// An incident with one engine. With no day it has no times, and with no seconds it's canceled.
pub data Call { district: Few, day: Few?, seconds: u8? }

pub fn Call.csv(self, id: Int) -> Text {
  left = @day.map(n => "{few_days[n]} 11:00") else ""
  arrived = if @day is some(n) and @seconds is some(seconds) {
    "{few_days[n]} 11:0{seconds / 60}:{(seconds % 60).zero_pad(2)}"
  } else {
    ""
  }

  "{id},D{@district},E1,engine,{left},{arrived},{@seconds is none},{id % 3 * 30}\n"
}

fn day_option(name: Str, day: Few?) -> Text { day.map(n => " {name} {few_days[n]}") else "" }

test "choosing dates gives what a log that's cut by hand would" (
  calls: List<Call>,
  from: Few?,
  to: Few?,
) with scenarios {
  set_time_limit(120s)
  options = "{lenient}{day_option("--from", from)}{day_option("--to", to)}"
  if (from else 0) > (to else 3) { return with_tool(() => check_refused(options, "--from")) }

  // In the cut log, a medic's row names each district.
  medics = Set.of(calls.map(call => call.district)).map(n => "M,D{n},M1,medic,,,,\n")
  var whole = header + "M,,M1,medic,,,,\n".repeat(medics.size), cut = header + medics.join("")
  var outside = 0, undated = 0
  for id, call in calls {
    whole.add(call.csv(id))
    match call.day {
      none if from is not none or to is not none => undated += 1
      some(day) if not ((from else 0) <= day <= (to else 3)) => outside += 1
      else => cut.add(call.csv(id))
    }
  }

  ending = (from.map(n => ", from {few_days[n]}") else "")
    + (to.map(n => "{if from is none { ", up" } else { "" }} to {few_days[n]}") else "")
  var counts = ""
  if outside > 0 {
    counts.add("Incidents outside the dates were left out: {outside}.\n")
  }

  if undated > 0 {
    counts.add("Incidents with no date were left out: {undated}.\n")
  }

  with_tool(() => {
    expect run_command("- --trips {options}", input: whole) == run_command("- --trips", input: cut)
    stdout = run_command("- {lenient}", input: cut).stdout
      .replace("of travel", "of travel{ending}")
      .replace("Rows for other", "{counts}Rows for other")
    expect run_command("- {options}", input: whole) == CommandResult { stdout }
  })
}
