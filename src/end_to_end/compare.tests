// Comparing the days before and after a date, with `--compare`.
import server/scenarios { CommandResult, run_command }
import /src/figures
import /src/main { with_tool }
import ./date_range { Call, check_refused }
import ./doubt { in_doubt_note }
import ./helpers { header, lenient, line_of, rows_on, verdict_rows }

test "--compare gives each side's verdicts, and each district's change" with scenarios {
  var log = header
    + rows_on("2025-12-31", "Hill", [(100, 50)])
    + rows_on("2026-01-01", "Hill", [(400, 49)])
    + "X,Hill,E1,engine,2026-01-01 09:00:00,,yes,2\n"
  for (district, day, low, middle, high) in [
    ("North", "2025-12-31", 170, 180, 200),
    ("North", "2026-01-01", 250, 280, 320),
    ("South", "2025-12-31", 200, 230, 260),
    ("South", "2026-01-01", 140, 150, 190),
    ("East", "2025-12-31", 150, 160, 200),
    ("East", "2026-01-01", 180, 210, 220),
    ("West", "2025-12-31", 170, 180, 210),
    ("West", "2026-01-01", 195, 225, 235),
  ] {
    log.add(rows_on(day, district, [(low, 42), (middle, 5), (high, 3)]))
  }

  stdout = """
    Target: 90% of calls reached within 4:00 of travel, up to 2025-12-31

    District  Incidents  Trips  On time  50th  90th  95th  90th, 95% interval  Verdict
    East             50     50   100.0%  2:30  2:40  3:20        2:30 to 3:20  meets
    Hill             50     50   100.0%  1:40  1:40  1:40        1:40 to 1:40  meets
    North            50     50   100.0%  2:50  3:00  3:20        2:50 to 3:20  meets
    South            50     50    94.0%  3:20  3:50  4:20        3:20 to 4:20  too close to call
    West             50     50   100.0%  2:50  3:00  3:30        2:50 to 3:30  meets

    Target: 90% of calls reached within 4:00 of travel, from 2026-01-01

    District  Incidents  Trips  On time  50th  90th  95th  90th, 95% interval  Verdict
    East             50     50   100.0%  3:00  3:30  3:40        3:00 to 3:40  meets
    Hill             50     49        -     -     -     -                   -  no verdict: under 50 trips
    North            50     50     0.0%  4:10  4:40  5:20        4:10 to 5:20  misses
    South            50     50   100.0%  2:20  2:30  3:10        2:20 to 3:10  meets
    West             50     50   100.0%  3:15  3:45  3:55        3:15 to 3:55  meets

    Change in the 90th percentile

    District  Before  After  Change    95% interval  Finding
    East        2:40   3:30   +0:50   0:00 to +1:05  no clear change
    Hill           -      -       -               -  no finding: too few trips
    North       3:00   4:40   +1:40  +1:03 to +2:22  slower
    South       3:50   2:30   -1:20  -1:52 to -0:30  faster
    West        3:00   3:45   +0:45  +0:02 to +1:00  slower

    500 incidents with an engine sent gave 499 trips.
      1 gave none, as every engine was canceled.
    Intervals use 1,000 resamples, with seed 1.

    """
  with_tool(() => {
    expect run_command("- --compare 2026-01-01", input: log) == CommandResult { stdout }
  })
}

test "a comparison keeps to the dates and the standard" with scenarios {
  log = header
    + rows_on("2028-02-29", "North", [(280, 14), (300, 3), (330, 3)])
    + rows_on("2028-03-01", "North", [(290, 14), (300, 3), (301, 3)])
    + rows_on("2028-02-29", "South", [(200, 20)])
    + rows_on("2028-03-01", "South", [(199, 20)])
    + rows_on("2028-01-31", "Hill", [(500, 1)])
    + rows_on("2028-04-01", "North", [(900, 2)])
    + "X,South,E1,engine,,,yes,\n"
  options = "--from 2028-02-01 --to 2028-03-31 --compare 2028-03-01 "
    + "--percentile 80 --confidence 90 --target 300 --min-incidents 20"
  stdout = """
    Target: 80% of calls reached within 5:00 of travel, from 2028-02-01 to 2028-02-29

    District  Incidents  Trips  On time  50th  80th  95th  80th, 90% interval  Verdict
    Hill              0      0        -     -     -     -                   -  no verdict: no engine was sent
    North            20     20    85.0%  4:40  5:00  5:30        4:40 to 5:30  too close to call
    South            20     20   100.0%  3:20  3:20  3:20        3:20 to 3:20  meets

    Target: 80% of calls reached within 5:00 of travel, from 2028-03-01 to 2028-03-31

    District  Incidents  Trips  On time  50th  80th  95th  80th, 90% interval  Verdict
    Hill              0      0        -     -     -     -                   -  no verdict: no engine was sent
    North            20     20    85.0%  4:50  5:00  5:01        4:50 to 5:01  too close to call
    South            20     20   100.0%  3:19  3:19  3:19        3:19 to 3:19  meets

    Change in the 80th percentile

    District  Before  After  Change    90% interval  Finding
    Hill           -      -       -               -  no finding: too few trips
    North       5:00   5:00    0:00  -0:32 to +0:21  no clear change
    South       3:20   3:19   -0:01  -0:01 to -0:01  faster

    80 incidents with an engine sent gave 80 trips.
    Incidents outside the dates were left out: 3.
    Incidents with no date were left out: 1.
    Intervals use 1,000 resamples, with seed 1.

    """
  with_tool(() => expect run_command("- {options}", input: log) == CommandResult { stdout })
}

test "--trips gives each incident's side, by the days of --zone" with scenarios {
  rows = """
    A,North,E1,engine,2026-07-01T04:59:00Z,2026-07-01T05:03:00Z,,2
    B,North,E1,engine,2026-07-01T05:00:00Z,2026-07-01T05:02:30Z,,1.5
    C,North,E1,engine,2026-06-30 12:00:00,,yes,
    D,North,E1,engine,2026-06-30T04:59:59Z,2026-06-30T05:01:00Z,,1
    E,North,E1,engine,2026-07-02T04:00:00Z,2026-07-02T04:05:00Z,,3
    F,North,E1,engine,2026-07-02T05:00:00Z,2026-07-02T05:01:00Z,,1
    """
  options = "--zone America/Chicago --from 2026-06-30 --compare 2026-07-01 --to 2026-07-01 --trips"
  stdout = """
    incident,district,unit,hour,distance,seconds,left_out,side
    A,North,E1,23,2,240,,before
    B,North,E1,0,1.5,150,,after
    C,North,,,,,every engine was canceled,before
    E,North,E1,23,3,300,,after

    """
  with_tool(() => {
    expect run_command("- {options}", input: header + rows) == CommandResult { stdout }
  })
}

test "--compare has to leave each side a day" with scenarios {
  with_tool(() => {
    for options in [
      "--from 2026-01-01 --compare 2026-01-01",
      "--from 2026-01-02 --compare 2026-01-01",
      "--to 2025-12-31 --compare 2026-01-01",
      "--compare 0000-01-01",
      "--compare 2026-02-29",
    ] {
      check_refused(options, "--compare")
    }

    for (day, eve) in [("0000-01-02", "0000-01-01"), ("9999-12-31", "9999-12-30")] {
      expect line_of(run_command("small.csv --compare {day}").stdout, "Target")
        .ends_with(", up to {eve}")
    }
  })
}

test "trips of centuries can be compared" with scenarios {
  log = header
    + rows_on("1026-01-01", "Moor", [(0, 47), (24_000_000_000, 3)])
    + rows_on("2026-01-01", "Moor", [(0, 42), (18_000_000_000, 8)])
  with_tool(() => {
    output = run_command("- --compare 2026-01-01", input: log).stdout
    expect line_of(output.cut_text("Change in").1 else "", "Moor")
      == "Moor 0:00 300000000:00 +300000000:00 -200000000:00 to +300000000:00 no clear change"
  })
}

fn seconds_in(cell: Str) -> Int {
  (some(minutes), some(seconds)) =
    (cell.cut(':').0.to_int(), cell.cut(':').1?.to_int()) else panic("it's a time")
  60 * minutes + seconds
}

// Works out a district's change from its two printed rows of verdicts, as a reader would.
fn model_change_row(earlier: Str, later: Str) -> Text {
  (old_row, new_row) = (earlier.words().list(), later.words().list())
  if earlier.contains("no verdict") or later.contains("no verdict") {
    return "{old_row[0]} - - - - no finding: too few trips"
  }

  // The columns are those of `lenient`: the 50th, the 95th, and the 50th's interval.
  [before, before_low, before_high] = [4, 6, 8].map(at => seconds_in(old_row[at])) else panic("3")
  [after, after_low, after_high] = [4, 6, 8].map(at => seconds_in(new_row[at])) else panic("3")
  var low = after - before, high = after - before
  while (after - before - low).pow(2) < (after - after_low).pow(2) + (before_high - before).pow(2) {
    low -= 1
  }

  while (high - after + before).pow(2)
      < (after_high - after).pow(2) + (before - before_low).pow(2) {
    high += 1
  }

  finding = if low <= 0 <= high {
    "no clear change"
  } else if after > before {
    "slower"
  } else {
    "faster"
  }

  shown = [after - before, low, high].map(n => figures.signed_minutes(n))
  "{old_row[0]} {old_row[4]} {new_row[4]} {shown[0]} {shown[1]} to {shown[2]} {finding}"
}

test "a comparison is what the reports and lists for its two sides would give" (
  drawn: List<Call>,
  has_from: Bool,
  has_to: Bool,
) with scenarios {
  set_time_limit(120s)

  // These give one district a verdict on both sides.
  calls = drawn + List.filled_by(4, n => Call { district: 0, day: 1 + n % 2, seconds: 100 })
  input = header + List.filled_by(calls.size, id => calls[id].csv(id)).join("") + "M,Z,M1,medic,,,,"
  from = if has_from { "--from 2028-01-01" } else { "" }
  to = if has_to { "--to 2028-02-29" } else { "" }
  both = "{from} {to} --compare 2028-02-29"
  sides = [("{from} --to 2028-02-28", "before"), ("--from 2028-02-29 {to}", "after")]
  with_tool(() => {
    reports = sides.map(((dates, _)) => run_command("- {lenient} {dates}", input: input).stdout)
    parts = run_command("- {lenient} {both}", input: input).stdout.split_text("\n\n").list()
    expect parts.size == 7
    expect parts[..4] == reports.flat_map(it => it.split_text("\n\n").list()[..2])

    (earlier, later) = (verdict_rows(reports[0]), verdict_rows(reports[1]))
    expect verdict_rows(parts[4..].join("\n\n"))
      == List.filled_by(earlier.size, i => model_change_row(earlier[i], later[i]))

    together = "{if has_from { from } else { "--from 0000-01-01" }} {to}"
    counts = run_command("- {lenient} {together}", input: input).stdout.split_text("\n\n").last()
    note = if (earlier + later).any(row => row.ends_with(" in doubt")) {
      in_doubt_note + "\n"
    } else {
      ""
    }

    expect counts?.replace("{in_doubt_note}\n", "").replace("Intervals use", "{note}Intervals use")
      == parts[6]

    listed = sides.flat_map(((dates, side)) => {
      run_command("- --trips {dates}", input: input).stdout.lines()[1..].map(it => "{it},{side}")
    })

    expect run_command("- --trips {both}", input: input).stdout.lines()[1..].map(it => "{it}")
      == listed.sorted()
  })
}
