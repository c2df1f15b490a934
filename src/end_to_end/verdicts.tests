// The table of verdicts, and the counts that close the report.
import server/scenarios { CommandResult, run_command, write_file }
import /src/main { with_tool }
import ./helpers { Few, header, line_of, row, verdict_rows }

test "each district is reported with its verdict" with scenarios {
  expected = """
    Target: 90% of calls reached within 4:00 of travel

    District  Incidents  Trips  On time  50th  90th  95th  90th, 95% interval  Verdict
    Edge            100    100    90.0%  3:20  4:00  4:05        3:53 to 4:06  too close to call
    Far             100    100    40.0%  4:10  4:50  4:55        4:43 to 4:56  misses
    Isle             49     49        -     -     -     -                   -  no verdict: under 50 trips
    Near            100    100   100.0%  2:30  3:10  3:15        3:03 to 3:16  meets

    """
  with_tool(() => expect run_command("town.csv").stdout.starts_with(expected))
}

test "--min-incidents is raised to the fewest that can bound the percentile" with scenarios {
  var input = copy header
  for (district, count, seconds) in [("East", 35, 240), ("North", 36, 240), ("West", 36, 241)] {
    for n in 0..count { input.add(row("{district}{n}", district, seconds)) }
  }

  stdout = """
    Target: 90% of calls reached within 4:00 of travel

    District  Incidents  Trips  On time  50th  90th  95th  90th, 95% interval  Verdict
    East             35     35        -     -     -     -                   -  no verdict: under 36 trips
    North            36     36   100.0%  4:00  4:00  4:00        4:00 to 4:00  meets
    West             36     36     0.0%  4:01  4:01  4:01        4:01 to 4:01  misses

    No lines were fitted, as no period of the day has enough trips with a distance.

    107 incidents with an engine sent gave 107 trips.
    Trips with no distance count for their district, but not for the lines: 107.
    Intervals use 1,000 resamples, with seed 1.

    """
  with_tool(
    () => expect run_command("- --min-incidents 5", input: input) == CommandResult { stdout }
  )
}

test "trips of no time, or of years, count from the log to the report" with scenarios {
  (slow, shown) = each((86_401, "1440:01"), (600_000_000, "10000000:00"))
  rows = List.filled_by(50, n => {
    row("{n}", "Moor", if n < 35 { 0 } else { slow }, distance: "{1 + n % 5}")
  })

  with_tool(() => {
    output = run_command("- --resamples 100", input: header + rows.join("")).stdout
    expect line_of(output, "Moor")
      == "Moor 50 50 70.0% 0:00 {shown} {shown} {shown} to {shown} misses"
    expect line_of(output, "Base, 10:00-16:00").starts_with("Base, 10:00-16:00 50 0:00 (")
    expect line_of(output, "Base, 10:00-16:00").contains(") {shown} (")
  })
}

test "districts are judged even if no line can be fitted" with scenarios {
  with_tool(() => {
    output = run_command("town.csv").stdout
    expect line_of(output, "No lines")
      == "No lines were fitted, as no period of the day has enough trips with a distance."
    expect line_of(output, "Trips with no distance").ends_with(": 349.")
  })
}

test "a district that was sent no engine is listed" with scenarios {
  rows = """
    A,North,E1,engine,2026-03-01 10:00:00,2026-03-01 10:02:00,,1
    B,Hill,Q7,quint,2026-03-01 11:00:00,2026-03-01 11:06:00,,4
    C,North,M1,medic,2026-03-01 12:00:00,2026-03-01 12:03:00,,2
    D,,M1,medic,2026-03-01 13:00:00,2026-03-01 13:03:00,,2
    """
  stdout = """
    Target: 90% of calls reached within 4:00 of travel

    District  Incidents  Trips  On time  50th  90th  95th  90th, 95% interval  Verdict
    Hill              0      0        -     -     -     -                   -  no verdict: no engine was sent
    North             1      1        -     -     -     -                   -  no verdict: under 50 trips

    No lines were fitted, as no period of the day has enough trips with a distance.

    1 incident with an engine sent gave 1 trip.
    Rows for other types of unit were passed over: "medic" (2), "quint" (1).
    Intervals use 1,000 resamples, with seed 1.

    """
  with_tool(() => expect run_command("-", input: header + rows) == CommandResult { stdout })
}

test "each district that any row names has one row of verdicts, in order of name" (
  engines: List<(Few, Bool)>,
  others: List<(Few, Few?)>,
) with scenarios {
  engine_rows = engines.map(((n, is_canceled)) => "{n},D{n},E1,engine,,,{is_canceled},\n")
  other_rows = others.map(((incident, district)) => {
    "{incident}, {district.map(n => "D{n}") else ""},Q1,quint,?,?,?,?\n"
  })

  var expected = List<Text>()
  for n in 0..=3 {
    if engines.any(engine => engine.0 == n) {
      expected.push("D{n} 1 0 - - - - - no verdict: under 50 trips")
    } else if others.any(other => other.1 == n) {
      expected.push("D{n} 0 0 - - - - - no verdict: no engine was sent")
    }
  }

  with_tool(() => {
    write_file("a.csv", header + engine_rows.join(""))
    write_file("b.csv", header + other_rows.join(""))
    for files in ["a.csv b.csv", "b.csv a.csv"] {
      expect verdict_rows(run_command(files).stdout) == expected
    }
  })
}

test "the report accounts for what it left out" with scenarios {
  expected = """
    4 incidents with an engine sent gave 2 trips.
      1 gave none, as every engine was canceled.
      1 gave none, as the first engine has no usable en route time.
    Rows for other types of unit were passed over: "quint" (1).

    """
  with_tool(() => {
    expect run_command("small.csv").stdout.contains(expected)
    expect run_command("-", input: header).stdout.contains("0 incidents with an engine sent")
  })
}
