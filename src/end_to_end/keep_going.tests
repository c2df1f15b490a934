// Going on past bad cells, with `--keep-going`.
import server/scenarios { CommandResult, run_command, write_file }
import /src/main { with_tool }
import ./first_engines { Sent }
import ./helpers { header, lenient }
import ./lines { fanned_report }

const a_time = "but has to be a time such as 2026-03-01 14:05:30"
const a_recall = "but has to be yes, no or a time"
const a_distance = "but has to be a number from 0 to 20000"

test "--keep-going names each row with a bad cell, and goes on" with scenarios {
  rows = """
    A1,North,E1,engine,2026-03-01 14:00:00,2026-03-01 14:03:00,,1.5
    A2,North,E1,engine,2026-03-02 14:00:00,2026-03-02 14:6O:00,,1.5
    A3,North,E1,engine,N/A,2026-03-03 14:03:00,,1.5
    A4,North,E1,engine,2026-03-04 14:00:00,2026-03-04 14:03:00,maybe,1.5
    A5,North,E1,engine,2026-03-05 09:00:00,2026-03-05 09:07:00,,N/A
    A6,North,E1,engine,2026-03-06 14:00:00,2026-03-06 14:03:00,yes,-1
    A7,North,E2,engine,2026-03-07 22:00:00,2026-03-07 22:05:00,,2
    A7,North,E1,engine,2026-03-07 22:00:00,2026-03-07 22:02:00,,99999
    """
  stdout = """
    incident,district,unit,hour,distance,seconds,left_out
    A1,North,E1,14,1.5,180,
    A2,North,,,,,a row couldn't be read
    A3,North,,,,,a row couldn't be read
    A4,North,,,,,a row couldn't be read
    A5,North,E1,9,,420,
    A6,North,,,,,every engine was canceled
    A7,North,E1,22,,120,

    """
  stderr = """
    firetimes: log.csv:3: arrived is "2026-03-02 14:6O:00", {a_time}
    firetimes: log.csv:4: en_route is "N/A", {a_time}
    firetimes: log.csv:5: canceled is "maybe", {a_recall}
    firetimes: log.csv:6: distance is "N/A", {a_distance}
    firetimes: log.csv:7: distance is "-1", {a_distance}
    firetimes: log.csv:9: distance is "99999", {a_distance}

    """
  with_tool(() => {
    write_file("log.csv", header + rows)
    expect run_command("log.csv --keep-going --trips") == CommandResult { stdout, stderr }
    expect run_command("log.csv --trips")
      == CommandResult { exit_code: 1, stderr: "{stderr.lines()[0]}\n" }
  })
}

test "the report counts the rows with a bad cell, and the incidents that they leave with no trip"
    with scenarios {
  var log = copy header
  for (letter, district) in [("E", "East"), ("W", "West")] {
    for n in 0..50 {
      id = "{letter}{n + 1}"
      day = "2026-0{3 + n / 25}-{(1 + n % 25).zero_pad(2)}"
      (hour, km) = (if id == "W11" { 25 } else { 14 }, if id == "E8" { "N/A" } else { "1" })
      log.add("{id},{district},E1,engine,{day} 14:00:00,{day} {hour}:03:00,,{km}\n")
    }
  }

  ending = """
    H1,Hill,E3,engine,soon,later,perhaps,far
    E51,East,E1,engine,2026-05-01 14:00:00,,yes,1
    E1,East,M1,medic,junk,junk,junk,junk
    """
  stdout = """
    Target: 90% of calls reached within 4:00 of travel

    District  Incidents  Trips  On time  50th  90th  95th  90th, 95% interval  Verdict
    East             51     50   100.0%  3:00  3:00  3:00        3:00 to 3:00  meets
    Hill              1      0        -     -     -     -                   -  no verdict: under 50 trips
    West             50     49        -     -     -     -                   -  no verdict: under 50 trips

    No lines were fitted, as the distances don't vary enough.

    102 incidents with an engine sent gave 99 trips.
      1 gave none, as every engine was canceled.
      2 gave none, as a row couldn't be read.
    Trips with no distance count for their district, but not for the lines: 1.
    Rows with a cell that couldn't be read: 3.
    Rows for other types of unit were passed over: "medic" (1).
    Intervals use 1,000 resamples, with seed 1.

    """
  stderr = """
    firetimes: log.csv:9: distance is "N/A", {a_distance}
    firetimes: log.csv:62: arrived is "2026-03-11 25:03:00", {a_time}
    firetimes: log.csv:102: en_route is "soon", {a_time}

    """
  with_tool(() => {
    write_file("log.csv", log + ending)
    expect run_command("log.csv --keep-going") == CommandResult { stdout, stderr }
  })
}

test "a bad row is dated by what can be read, and is counted whatever its date" with scenarios {
  first = """
    B1,North,E1,engine,2026-02-27 10:00:00,N/A,,1
    B2,North,E1,engine,2026-03-10 10:00:00,2026-03-10 10:03:00,,1
    B3,North,E1,engine,2026-03-31 23:59:00,2026-04-01 00:02:00,maybe,1
    """
  second = """
    B4,North,E1,engine,N/A,2026-04-01 00:02:00,,1
    B5,South,E2,engine,N/A,N/A,,1
    B6,North,M1,medic,,,,
    """
  listed = """
    incident,district,unit,hour,distance,seconds,left_out,side
    B2,North,E1,10,1,180,,before
    B3,North,,,,,a row couldn't be read,before
    B4,North,,,,,a row couldn't be read,after

    """
  stdout = """
    Target: 90% of calls reached within 4:00 of travel, from 2026-03-01 to 2026-03-31

    District  Incidents  Trips  On time  50th  90th  95th  90th, 95% interval  Verdict
    North             2      1        -     -     -     -                   -  no verdict: under 50 trips
    South             0      0        -     -     -     -                   -  no verdict: no engine was sent

    Target: 90% of calls reached within 4:00 of travel, from 2026-04-01

    District  Incidents  Trips  On time  50th  90th  95th  90th, 95% interval  Verdict
    North             1      0        -     -     -     -                   -  no verdict: under 50 trips
    South             0      0        -     -     -     -                   -  no verdict: no engine was sent

    Change in the 90th percentile

    District  Before  After  Change  95% interval  Finding
    North          -      -       -             -  no finding: too few trips
    South          -      -       -             -  no finding: too few trips

    3 incidents with an engine sent gave 1 trip.
      2 gave none, as a row couldn't be read.
    Incidents outside the dates were left out: 1.
    Incidents with no date were left out: 1.
    Rows with a cell that couldn't be read: 4.
    Rows for other types of unit were passed over: "medic" (1).
    Intervals use 1,000 resamples, with seed 1.

    """
  stderr = """
    firetimes: a.csv:2: arrived is "N/A", {a_time}
    firetimes: a.csv:4: canceled is "maybe", {a_recall}
    firetimes: b.csv:2: en_route is "N/A", {a_time}
    firetimes: b.csv:3: en_route is "N/A", {a_time}

    """
  command = "a.csv b.csv --keep-going --from 2026-03-01 --compare 2026-04-01"
  with_tool(() => {
    write_file("a.csv", header + first)
    write_file("b.csv", header + second)
    expect run_command("{command} --trips") == CommandResult { stdout: listed, stderr }
    expect run_command(command) == CommandResult { stdout, stderr }
  })
}

test "a mistake that isn't a bad cell stops --keep-going, once the bad rows before it are named"
    with scenarios {
  (cells, message) = each(
    ("C1,South,E2,engine,2026-03-01 14:00:00,N/A,,1", "incident C1 is in both North and South"),
    (
      "C2,North,E2,engine,2026-03-02 14:00:00",
      "a row has a different number of cells than the header",
    ),
  )
  (km, named) =
    each(("1", ""), ("far", "firetimes: log.csv:2: distance is \"far\", {a_distance}\n"))
  first = "C1,North,E1,engine,2026-03-01 14:00:00,2026-03-01 14:03:00,,{km}\n"
  with_tool(() => {
    write_file("log.csv", "{header}{first}{cells}\n")
    expect run_command("log.csv --keep-going")
      == CommandResult { exit_code: 1, stderr: "{named}firetimes: log.csv:3: {message}\n" }
  })
}

test "a bad cell takes one line to name, whatever it holds" with scenarios {
  input = "{header}1,North,E1,engine,,,,\"{each("a\nb", "\u{1b}[2J", "x".repeat(5000))}\"\n"
  with_tool(() => {
    named = run_command("- --keep-going", input: input).stderr
    expect named == run_command("-", input: input).stderr and named.count("\n") == 1
  })
}

test "--keep-going changes nothing for a log with no mistakes" (rows: List<Sent>) with scenarios {
  set_time_limit(120s)
  input = header + rows.map(sent => sent.csv()).join("") + "0,North,M1,medic,?,?,?,?\n"
  with_tool(() => {
    for options in ["--trips", lenient, "{lenient} --compare 2026-03-01"] {
      expect run_command("- {options} --keep-going", input: input)
        == CommandResult { stdout: run_command("- {options}", input: input).stdout }
    }
  })
}

test "--keep-going doesn't change the lines of a log with no mistakes" with scenarios {
  with_tool(() => expect fanned_report("--keep-going") == fanned_report(""))
}

test "a bad row neither lets a second engine or a canceled run count, nor costs a certain trip"
    with scenarios {
  rows = """
    A,North,E1,engine,N/A,2026-03-01 10:02,,1
    A,North,E2,engine,2026-03-01 10:00,2026-03-01 10:06,,3
    B,North,E1,engine,2026-03-01 10:00,2026-03-01 10:O2,,1
    B,North,E2,engine,2026-03-01 10:00,2026-03-01 10:06,,3
    C,North,E1,engine,2026-03-01 10:00,2026-03-01 10:02,,1
    C,North,E1,engine,2026-03-01 10:00,N/A,yes,1
    D,North,E1,engine,2026-03-01 10:00,2026-03-01 10:02,,1
    D,North,E1,engine,2026-03-01 10:00,N/A,yes,1
    D,North,E2,engine,2026-03-01 10:00,2026-03-01 10:06,,3
    E,North,E1,engine,2026-03-01 10:00,2026-03-01 10:02,,1
    E,North,E2,engine,N/A,2026-03-01 10:06,maybe,3
    E,North,E3,engine,2026-03-01 10:03,N/A,,3
    F,North,E1,engine,2026-03-01 10:00,2026-03-01 10:02,,1
    F,North,E1,engine,2026-03-01 10:00,2026-03-01 10:O2,,1
    """
  stdout = """
    incident,district,unit,hour,distance,seconds,left_out
    A,North,,,,,a row couldn't be read
    B,North,,,,,a row couldn't be read
    C,North,,,,,a row couldn't be read
    D,North,E2,10,3,360,
    E,North,E1,10,1,120,
    F,North,E1,10,1,120,

    """
  with_tool(
    () => expect run_command("- --keep-going --trips", input: header + rows).stdout == stdout
  )
}

test "a quicker engine doesn't stand in for a bad row that arrived with it" with scenarios {
  rows = """
    A,North,E1,engine,2026-03-01 14:00,2026-03-01 14:06,n0,1
    A,North,E2,engine,2026-03-01 14:03,2026-03-01 14:06,,2
    B,North,E1,engine,N/A,2026-03-02 14:06,,1
    B,North,E2,engine,2026-03-02 14:03,2026-03-02 14:06,,2
    C,North,E1,engine,2026-03-03 14:04,2026-03-03 14:06,n0,1
    C,North,E2,engine,2026-03-03 14:03,2026-03-03 14:06,,2
    D,North,E1,engine,N/A,2026-03-04 14:06,yes,1
    D,North,E2,engine,2026-03-04 14:03,2026-03-04 14:06,,2
    E,North,E1,engine,,2026-03-05 14:06,,1
    E,North,E2,engine,2026-03-05 14:03,2026-03-05 14:06,,2
    F,North,E1,engine,2026-03-06 14:00,2026-03-06 14:06,,1
    F,North,E1,engine,2026-03-06 14:00,,n0,1
    F,North,E2,engine,2026-03-06 14:03,2026-03-06 14:06,,2
    G,North,E1,engine,2026-03-07 14:00,2026-03-07 14:07,n0,1
    G,North,E2,engine,2026-03-07 14:03,2026-03-07 14:06,,2
    """
  stdout = """
    incident,district,unit,hour,distance,seconds,left_out
    A,North,,,,,a row couldn't be read
    B,North,,,,,a row couldn't be read
    C,North,E2,14,2,180,
    D,North,E2,14,2,180,
    E,North,E2,14,2,180,
    F,North,,,,,a row couldn't be read
    G,North,E2,14,2,180,

    """
  with_tool(() => {
    ran = run_command("- --keep-going --trips", input: header + rows)
    expect ran.exit_code == 0 and ran.stdout == stdout
  })
}
