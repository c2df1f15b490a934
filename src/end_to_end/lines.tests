// The fitted lines, and how far they reach.
import server/scenarios { CommandResult, run_command }
import /src/main { with_tool }
import ./helpers { header, line_of, row }

// At each distance out to 5 km, a third of the trips take 40, 50 and 60 seconds for each km. They
// start with 20 seconds in the morning, and with 90 at night.
fn fanned_rows() -> List<Text> {
  var rows = List<Text>()
  for (hour, base) in [(7, 20), (23, 90)] {
    for n in 0..300 {
      (km, pace) = (1 + n % 5, 40 + 10 * (n % 3))
      district = if km <= 2 { "Inner" } else { "Outer" }
      rows.push(row("{hour}-{n}", district, base + km * pace, hour, "{km}"))
    }
  }

  rows
}

pub fn fanned_report(options: Str) -> Text {
  run_command("- --resamples 100 {options}", input: header + fanned_rows().join("")).stdout
}

test "the lines are reported, with how far they reach" with scenarios {
  expected = """
    Fitted lines, with 95% intervals: time = base + seconds per km x distance, up to 5 km

                       Trips                 50th                 90th                 95th
    Seconds per km       600  50.0 (50.0 to 50.0)  60.0 (60.0 to 60.0)  60.0 (60.0 to 60.0)
    Base, 06:00-10:00    300  0:20 (0:20 to 0:20)  0:20 (0:20 to 0:20)  0:20 (0:20 to 0:20)
    Base, 20:00-06:00    300  1:30 (1:30 to 1:30)  1:30 (1:30 to 1:30)  1:30 (1:30 to 1:30)
    10:00-16:00 has too few trips with a distance for a line.
    16:00-20:00 has too few trips with a distance for a line.

    Reach: how far an engine gets within 4:00, by each district's own 90th percentile line

    District       Seconds per km  Period       Trips                 Base               Reach, km
    (all)     60.0 (60.0 to 60.0)  06:00-10:00    300  0:20 (0:20 to 0:20)     3.66 (3.66 to 3.66)
                                   20:00-06:00    300  1:30 (1:30 to 1:30)     2.50 (2.50 to 2.50)
    Inner     60.0 (60.0 to 60.0)  06:00-10:00    120  0:20 (0:20 to 0:20)  2.00+ (2.00+ to 2.00+)
                                   20:00-06:00    120  1:30 (1:30 to 1:30)  2.00+ (2.00+ to 2.00+)
    Outer     60.0 (60.0 to 60.0)  06:00-10:00    180  0:20 (0:20 to 0:20)     3.66 (3.66 to 3.66)
                                   20:00-06:00    180  1:30 (1:30 to 1:30)     2.50 (2.50 to 2.50)

    """
  with_tool(() => expect fanned_report("").contains(expected))
}

test "the periods and the unit can be chosen" with scenarios {
  with_tool(() => {
    output = fanned_report("--periods 0,12 --miles --target 330")
    expect line_of(output, "Seconds").starts_with("Seconds per mi 600 50.0")
    expect line_of(output, "(all)")
      .ends_with("00:00-12:00 300 0:20 (0:20 to 0:20) 5.00+ (5.00+ to 5.00+)")
    expect line_of(output, "Base, 12:00-24:00").contains(" 300 1:30 ")
    expect output.contains("4.00 (4.00 to 4.00)")
    expect run_command("town.csv --periods 24").exit_code == 2
  })
}

test "a period runs on past midnight, and a district too small for a line is in the department's"
    with scenarios {
  var input = header + row("X", "Isle", 90, 18, "1")
  for (hour, km, seconds, count) in [
    (7, 1, 90, 20),
    (7, 2, 150, 20),
    (7, 3, 210, 20),
    (6, 1, 150, 20),
    (6, 2, 210, 20),
    (6, 3, 270, 40),
  ] {
    for n in 0..count {
      input.add(row("{hour}-{km}-{n}", "North", seconds, hour, "{km}"))
    }
  }

  stdout = """
    Target: 90% of calls reached within 4:00 of travel

    District  Incidents  Trips  On time  90th  99th  90th, 95% interval  Verdict
    Isle              1      1        -     -     -                   -  no verdict: under 50 trips
    North           140    140    71.4%  4:30  4:30        4:30 to 4:30  misses

    Fitted lines, with 95% intervals: time = base + seconds per km x distance, up to 3 km

                       Trips                 90th                  99th
    Seconds per km       141  60.0 (60.0 to 60.0)  60.0 (too few trips)
    Base, 07:00-19:00     61  0:30 (0:30 to 0:30)  0:30 (too few trips)
    Base, 19:00-07:00     80  1:30 (1:30 to 1:30)  1:30 (too few trips)

    Reach: how far an engine gets within 4:00, by each district's own 90th percentile line

    District       Seconds per km  Period       Trips                 Base               Reach, km
    (all)     60.0 (60.0 to 60.0)  07:00-19:00     61  0:30 (0:30 to 0:30)  3.00+ (3.00+ to 3.00+)
                                   19:00-07:00     80  1:30 (1:30 to 1:30)     2.50 (2.50 to 2.50)
    North     60.0 (60.0 to 60.0)  07:00-19:00     60  0:30 (0:30 to 0:30)  3.00+ (3.00+ to 3.00+)
                                   19:00-07:00     80  1:30 (1:30 to 1:30)     2.50 (2.50 to 2.50)
    Isle has no line, as no period of the day has enough trips with a distance.

    141 incidents with an engine sent gave 141 trips.
    Intervals use 200 resamples, with seed 7.

    """
  with_tool(() => {
    expect run_command("- --periods 19,7 --also 99 --resamples 200 --seed 7", input: input)
      == CommandResult { stdout }
  })
}

test "a district with slow streets has its own line, and a small one has none" with scenarios {
  lanes = List.filled_by(50, n => row("L{n}", "Lanes", 40 + 100 * (1 + n % 4), 7, "{1 + n % 4}"))
  log = header + (fanned_rows() + lanes + [row("I", "Isle", 100, 7, "1")]).join("")
  with_tool(() => {
    output = run_command("- --resamples 100", input: log).stdout
    reaches = output.cut_text("Reach:").1 else panic("there are lines")
    expect line_of(reaches, "Lanes")
      == "Lanes 100.0 (100.0 to 100.0) 06:00-10:00 50 0:40 (0:40 to 0:40) 2.00 (2.00 to 2.00)"
    expect line_of(reaches, "Isle")
      == "Isle has no line, as no period of the day has enough trips with a distance."
  })
}

test "a district that was sent no engine is said to have no line" with scenarios {
  log = header + fanned_rows().join("") + "Q,Hill,Q7,quint,,,,\n"
  with_tool(() => {
    expect line_of(run_command("- --resamples 100", input: log).stdout, "Hill has")
      == "Hill has no line, as no period of the day has enough trips with a distance."
  })
}

test "a line has no interval where its trips are too few for its percentile" with scenarios {
  with_tool(() => {
    output = fanned_report("--also 99")
    expect line_of(output, "Seconds")
      == "Seconds per km 600 60.0 (60.0 to 60.0) 60.0 (60.0 to 60.0)"
    expect line_of(output, "Base")
      == "Base, 06:00-10:00 300 0:20 (0:20 to 0:20) 0:20 (too few trips)"
  })
}

// There are this many trips at 1 km, at 2 km and so on. Each takes 30 seconds, and 60 for each km.
pub fn steady_log(counts: [Int]) -> Text {
  var log = copy header
  for i, count in counts {
    km = i + 1
    for n in 0..count { log.add(row("{km}-{n}", "North", 30 + 60 * km, 11, "{km}")) }
  }

  log
}

test "a base has no interval if too few trips are away from the median distance" with scenarios {
  // The 95th percentile needs 72 trips. The period always has that many, but those at 2 km may not.
  (near, far, slope, base) = each(
    (60, 40, "too few trips", "too few trips"),
    (80, 71, "too few trips", "too few trips"),
    (80, 72, "60.0 to 60.0", "0:30 to 0:30"),
  )
  with_tool(() => {
    output = run_command("-", input: steady_log([near, far])).stdout
    expect line_of(output, "Seconds")
      == "Seconds per km {near + far} {"60.0 (60.0 to 60.0) ".repeat(2)}60.0 ({slope})"
    expect line_of(output, "Base")
      == "Base, 10:00-16:00 {near + far} {"0:30 (0:30 to 0:30) ".repeat(2)}0:30 ({base})"
  })
}
