// Reading files: their columns, joined exports, reused names and the order of their rows.
import random
import server/scenarios { CommandResult, run_command, write_file }
import /src/main { with_tool }
import ./helpers { busy_rows, header, row }

test "a spreadsheet's export is read, and its incidents are listed in order of name"
    with scenarios {
  input = [
    ",,,,,,,,",
    "Distance,Note,Arrived,En_Route,Canceled,Unit_Type,Unit,District,Incident",
    `2,"smoke, light",2026-03-01 08:03:10,2026-03-01 08:00:00,no,Engine, E1 ,"Hill, upper",7`,
    ",,,,,,,,",
    ",,2026-03-01 23:59:59,2026-03-01 23:55:00,,engine,E2,North,10",
    "",
  ].join("\r\n")
  stdout = """
    incident,district,unit,hour,distance,seconds,left_out
    10,North,E2,23,,299,
    7,"Hill, upper",E1,8,2,190,

    """
  with_tool(() => expect run_command("- --trips", input: input) == CommandResult { stdout })
}

test "a log that lacks a column is refused, with that column's name" with scenarios {
  input = header.replace("canceled", "status")
    + "A,North,E1,engine,2026-03-01 08:00:00,2026-03-01 08:03:00,,1\n"
  stderr = "firetimes: -:1: there is no column named canceled\n"
  with_tool(() => expect run_command("-", input: input) == CommandResult { exit_code: 1, stderr })
}

test "files with and without offsets need --zone, even with --keep-going" with scenarios {
  stderr = "firetimes: b.csv:2: some times have a UTC offset and some don't, so --zone is needed\n"
  with_tool(() => {
    write_file("a.csv", "{header}A,North,E1,engine,2026-03-01 08:00:00,2026-03-01 08:03:00,,1\n")
    write_file("b.csv", "{header}B,North,E1,engine,2026-03-01T15:00:00Z,2026-03-01T15:03:00Z,,1\n")
    expect run_command("a.csv b.csv --keep-going") == CommandResult { exit_code: 1, stderr }
  })
}

const moved_columns = "this header's columns aren't where the first one has them, so give each export as a separate file"

test "joined exports whose columns are in another order are refused" with scenarios {
  first = header + "A,North,E1,engine,2026-01-01 13:00:00,2026-01-01 13:03:00,,1\n"
  second = """
    \u{feff}Incident,District,Unit,Unit_Type,"Arrived",En_Route,Canceled,Distance
    B,North,E1,engine,2026-01-02 13:09:00,2026-01-02 13:00:00,,1
    """
  options = each("", "--keep-going", "--trips --to 2020-01-01")
  with_tool(() => {
    write_file("log.csv", first + second)
    expect run_command("log.csv {options}")
      == CommandResult { exit_code: 1, stderr: "firetimes: log.csv:3: {moved_columns}\n" }

    write_file("a.csv", first)
    write_file("b.csv", second)
    expect run_command("a.csv b.csv --trips").stdout
      .ends_with("\nA,North,E1,13,1,180,\nB,North,E1,13,1,540,\n")
  })
}

test "joined exports may name their other columns differently" with scenarios {
  input = """
    incident,district,unit,unit_type,en_route,arrived,canceled,distance,notes
    A,North,E1,engine,2026-01-01 13:00:00,2026-01-01 13:03:00,,1,arrived
    INCIDENT,DISTRICT,UNIT,UNIT_TYPE,EN_ROUTE,ARRIVED,CANCELED,DISTANCE,REMARKS
    B,North,E1,engine,2026-01-02 13:00:00,2026-01-02 13:09:00,,1,
    """
  stdout = """
    Target: 90% of calls reached within 4:00 of travel

    District  Incidents  Trips  On time  50th  90th  95th  90th, 95% interval  Verdict
    North             2      2        -     -     -     -                   -  no verdict: under 50 trips

    No lines were fitted, as no period of the day has enough trips with a distance.

    2 incidents with an engine sent gave 2 trips.
    Intervals use 1,000 resamples, with seed 1.

    """
  with_tool(() => expect run_command("-", input: input) == CommandResult { stdout })
}

test "an incident number that's used again stops the run" with scenarios {
  first = "1,North,E1,engine,2025-03-01 14:00:00,2025-03-01 14:03:00,,1\n"
  second = """
    2,North,E1,engine,2026-03-01 09:00:00,2026-03-01 09:02:00,,1
    1,North,E1,engine,2026-03-01 14:00:00,2026-03-01 14:09:00,,1
    """
  options = each("", "--keep-going --from 2026-01-01 --trips", "--to 2020-01-01")
  (files, place) = each(("a.csv b.csv", "b.csv:3"), ("b.csv a.csv", "a.csv:2"))
  stderr = "firetimes: {place}: incident 1 has en route times more than 30 days apart, "
    + "but each incident needs a name of its own\n"
  with_tool(() => {
    write_file("a.csv", header + first)
    write_file("b.csv", header + second)
    expect run_command("{files} {options}") == CommandResult { exit_code: 1, stderr }
  })
}

test "exactly 30 days, a far arrival or another unit's row doesn't stop the run" with scenarios {
  rows = """
    A,North,E1,engine,2026-03-01 14:00:00,2026-03-01 14:03:00,,1
    A,North,E2,engine,2026-03-31 14:00:00,2026-03-31 14:09:00,,2
    B,North,E1,engine,2026-03-01 15:00:00,2026-04-10 15:00:00,,1
    C,North,E1,engine,2026-03-01 16:00,2026-03-01 16:04,,1
    C,North,M1,medic,2025-03-01 16:00:00,2025-03-01 16:02:00,,1
    """
  stdout = """
    incident,district,unit,hour,distance,seconds,left_out
    A,North,E1,14,1,180,
    B,North,E1,15,1,3456000,
    C,North,E1,16,1,240,

    """
  with_tool(() => expect run_command("- --trips", input: header + rows) == CommandResult { stdout })
}

test "the order of the rows and files, and repeated rows, don't change the report" with scenarios {
  var rng = random.new(each(1, 2))
  var rows = List.filled_by(300, n => {
    row("{n / 2}", "D{n / 2 % 2}", 100 + rng.below(150), 7, "{1 + rng.below(4)}")
  })

  with_tool(() => {
    first = run_command("- --resamples 100", input: header + rows.join(""))
    expect first.stdout.contains("150 incidents with an engine sent gave 150 trips")
    expect first.stdout.contains("Fitted lines")
    expect run_command("- --resamples 100 --seed 2", input: header + rows.join("")).stdout
        .cut_text("Intervals").0
      != first.stdout.cut_text("Intervals").0

    rng.shuffle(edit rows)
    write_file("a.csv", header + rows[100..].join(""))
    write_file("b.csv", header + rows[..200].join(""))
    expect run_command("a.csv b.csv --resamples 100") == first
  })
}

test "shuffling a log with ties and gaps changes neither the report nor the list" with scenarios {
  var rng = random.new(each(1, 2, 3))
  var rows = busy_rows(rng.below(1000))
  options = each("--resamples 100 --confidence 60 --min-incidents 20", "--trips")
  with_tool(() => {
    first = run_command("- {options}", input: header + rows.join(""))
    expect first.exit_code == 0

    rng.shuffle(edit rows)
    write_file("a.csv", header + rows[..300].join(""))
    write_file("b.csv", header + rows[300..].join(""))
    expect run_command("a.csv b.csv {options}") == first
    expect run_command("b.csv a.csv {options}") == first
  })
}
