// The limit on distance, which keeps a trip from the lines but not from its verdict.
import server/scenarios { CommandResult, run_command }
import /src/figures
import /src/main { with_tool }
import /src/trips { Hour }
import ./helpers { header, line_of, row, verdict_rows }
import ./lines { steady_log }

test "a placeholder distance counts toward the verdict, but doesn't flatten the lines"
    with scenarios {
  log = steady_log([25, 25, 25, 25]) + row("X", "North", 150, 11, "9999")
  stdout = """
    Target: 90% of calls reached within 4:00 of travel

    District  Incidents  Trips  On time  50th  90th  95th  90th, 95% interval  Verdict
    North           101    101    75.2%  2:30  4:30  4:30        4:30 to 4:30  misses

    Fitted lines, with 95% intervals: time = base + seconds per km x distance, up to 4 km

                       Trips                 50th                 90th                 95th
    Seconds per km       100  60.0 (60.0 to 60.0)  60.0 (60.0 to 60.0)  60.0 (60.0 to 60.0)
    Base, 10:00-16:00    100  0:30 (0:30 to 0:30)  0:30 (0:30 to 0:30)  0:30 (0:30 to 0:30)
    06:00-10:00 has too few trips with a distance for a line.
    16:00-20:00 has too few trips with a distance for a line.
    20:00-06:00 has too few trips with a distance for a line.

    Reach: how far an engine gets within 4:00, by each district's own 90th percentile line

    District       Seconds per km  Period       Trips                 Base            Reach, km
    (all)     60.0 (60.0 to 60.0)  10:00-16:00    100  0:30 (0:30 to 0:30)  3.50 (3.50 to 3.50)
    North     60.0 (60.0 to 60.0)  10:00-16:00    100  0:30 (0:30 to 0:30)  3.50 (3.50 to 3.50)

    101 incidents with an engine sent gave 101 trips.
    Trips over 50 km count for their district, but not for the lines: 1.
    Intervals use 1,000 resamples, with seed 1.

    """
  with_tool(() => expect run_command("-", input: log) == CommandResult { stdout })
}

test "--max-distance keeps trips at the limit, and counts those over it apart" with scenarios {
  log = steady_log([25, 25, 25, 25])
  strays = row("X", "North", 900, 11, "4.001")
    + row("Y", "North", 100, 11, "35.4")
    + row("Z", "North", 120, 11)
  ending = """
    103 incidents with an engine sent gave 103 trips.
    Trips with no distance count for their district, but not for the lines: 1.
    Trips over 4 mi count for their district, but not for the lines: 2.
    Intervals use 1,000 resamples, with seed 1.

    """
  with_tool(() => {
    output = run_command("- --miles --max-distance 4", input: log + strays).stdout
    expect verdict_rows(output) == ["North 103 103 74.7% 2:30 4:30 4:30 4:30 to 4:30 misses"]
    expect line_of(output, "Fitted lines").ends_with("up to 4 mi")
    expect line_of(output, "Seconds") == "Seconds per mi 100" + " 60.0 (60.0 to 60.0)".repeat(3)
    expect output.count("100  0:30 (0:30 to 0:30)  3.50 (3.50 to 3.50)\n") == 2
    expect output.ends_with(ending)
  })
}

test "--trips shows distances over the limit" with scenarios {
  log = header + row("1", "North", 150, 11, "9999") + row("2", "North", 900, 11, "4.001")
  with_tool(() => {
    expect run_command("- --trips --max-distance 4", input: log).stdout
      .ends_with("left_out\n1,North,E1,11,9999,150,\n2,North,E1,11,4.001,900,\n")
  })
}

test "--max-distance is a whole number from 1 to 20000, and is printed as plain digits"
    with scenarios {
  log = header + row("1", "North", 150, 11, "20000")
  with_tool(() => {
    for limit in [1, 19_999, 20_000] {
      ran = run_command("- --max-distance {limit}", input: log)
      expect ran.exit_code == 0
      expect ran.stdout.contains("Trips over {limit} km") == (limit < 20_000)
    }

    for bad in ["0", "-1", "20001", "4.5", "far"] {
      refused = run_command("small.csv --max-distance {bad}")
      expect refused.exit_code == 2 and refused.stdout == ""
      expect refused.stderr.contains("max-distance")
    }
  })
}

type Excess = Int where 1 <= it <= 19_950_000  // in thousandths, over the limit

test "a trip over --max-distance gives the verdicts, lines and reach of one with no distance" (
  strays: List<(Bool, u16, Hour, Excess)>,
) with scenarios {
  set_time_limit(120s)
  var far = steady_log([20, 20, 20])
  var blank = copy far
  for n, (is_north, seconds, hour, excess) in strays {
    district = if is_north { "North" } else { "South" }
    far.add(row("X{n}", district, seconds, hour, figures.distance(50_000 + excess)))
    blank.add(row("X{n}", district, seconds, hour))
  }

  with_tool(() => {
    stdout = run_command("- --resamples 100", input: blank).stdout
      .replace("Trips with no distance", "Trips over 50 km")
    expect stdout.contains("Fitted lines")
    expect run_command("- --resamples 100", input: far) == CommandResult { stdout }
  })
}
