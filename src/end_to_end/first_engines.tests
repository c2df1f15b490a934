// Which trip each incident gets, as `--trips` lists it.
import server/scenarios { CommandResult, run_command, write_file }
import /src/main { with_tool }
import ./helpers { Few, header, small_log }

test "each incident is listed with its trip, or the reason why it has none" with scenarios {
  expected = """
    incident,district,unit,hour,distance,seconds,left_out
    1,North,E2,8,2.5,260,
    2,North,,,,,every engine was canceled
    3,South,E3,22,10,10800,
    4,South,,,,,the first engine has no usable en route time

    """
  with_tool(() => {
    expect run_command("--trips small.csv") == CommandResult { stdout: expected }
    expect run_command("--trips - small.csv", input: small_log)
      == CommandResult { stdout: expected }
  })
}

test "--engine says which units are engines" with scenarios {
  with_tool(() => {
    listed = run_command("--trips small.csv --engine Quint --engine engine").stdout
    expect listed.contains("1,North,E2,") and listed.contains("4,South,Q1,12,,120,\n")
    expect not run_command("--trips small.csv --engine quint").stdout.contains("North")
  })
}

test "the types that --engine names take the place of `engine`, whatever their case"
    with scenarios {
  rows = """
    A,North,P1,PUMPER,2026-03-01 08:00:00,2026-03-01 08:04:00,,2
    A,North,Q1,quint,2026-03-01 08:00:30,2026-03-01 08:03:00,,1.25
    B,North,E1,engine,2026-03-01 09:00:00,2026-03-01 09:01:00,,0.5
    B,North,P1,pumper,2026-03-01 09:00:00,2026-03-01 09:05:00,,3
    C,South,E2,engine,2026-03-01 10:00:00,2026-03-01 10:02:00,,1
    """
  stdout = """
    incident,district,unit,hour,distance,seconds,left_out
    A,North,Q1,8,1.25,150,
    B,North,P1,9,3,300,

    """
  with_tool(() => {
    expect run_command("- --engine pumper --engine Quint --trips", input: header + rows)
      == CommandResult { stdout }
  })
}

test "ties, fractions, odd times and rows that disagree each give the trip that the rules say"
    with scenarios {
  rows = """
    A,North,E1,engine,2026-03-01 08:00:00,2026-03-01 08:04:00.001,,1.2346
    B,North,E1,engine,2026-03-01 09:00:00,2026-03-01 09:00:00,,0
    C,North,E1,engine,2026-03-01 10:00:00,2026-03-01 10:02:00,2026-03-01 10:02:00,1
    D,North,E1,engine,2026-03-01 11:05:00,2026-03-01 11:02:00,,1
    D,North,E2,engine,2026-03-01 11:00:00,2026-03-01 11:06:00,,2
    E,North,E1,engine,2026-03-01 12:00:00,,,1
    F,North,E1,engine,2026-03-01 13:02:00,2026-03-01 13:05:00,,1
    F,North,E2,engine,2026-03-01 12:59:00,2026-03-01 13:05:00,,4
    G,North,E1,engine,2026-03-01 14:00:00,2026-03-01 14:07:00,,3
    G,North,E1,engine,2026-03-01 14:00:00,2026-03-01 14:01:00,,1
    H,North,E1,engine,2026-03-01 15:00:00,2026-03-01 15:03:00,,9999
    H,North,E1,engine,2026-03-01 15:00:00,2026-03-01 15:03:00,,1.2
    """
  stdout = """
    incident,district,unit,hour,distance,seconds,left_out
    A,North,E1,8,1.235,241,
    B,North,E1,9,0,0,
    C,North,,,,,every engine was canceled
    D,North,,,,,the first engine has no usable en route time
    E,North,,,,,no engine arrived
    F,North,E2,12,4,360,
    G,North,E1,14,1,60,
    H,North,E1,15,9999,180,

    """
  with_tool(() => {
    expect run_command("- --trips", input: header + rows) == CommandResult { stdout }
  })
}

test "a run that one export says was canceled doesn't count from another" with scenarios {
  first = """
    A,North,E1,engine,2026-03-01 10:00:00,2026-03-01 10:02:00,,1
    A,North,E2,engine,2026-03-01 10:00:00,2026-03-01 10:06:00,,3
    B,North,E1,engine,2026-03-01 11:00:00,2026-03-01 11:02:00,no,1
    """
  second = """
    A,North,E1,engine,2026-03-01 10:00:00,2026-03-01 10:02:00,yes,1
    B,North,E1,engine,2026-03-01T11:00:00,,2026-03-01T11:01:00,1
    """
  stdout = """
    incident,district,unit,hour,distance,seconds,left_out
    A,North,E2,10,3,360,
    B,North,,,,,every engine was canceled

    """
  with_tool(() => {
    write_file("a.csv", header + first)
    write_file("b.csv", header + second)
    expect run_command("a.csv b.csv --trips") == CommandResult { stdout }
    expect run_command("b.csv a.csv --trips") == CommandResult { stdout }
  })
}

test "a cancellation spares other runs, and a row that had already arrived" with scenarios {
  rows = """
    C,North,E1,engine,2026-03-01 12:00:00,,2026-03-01 12:05:00,1
    C,North,E1,engine,2026-03-01 12:00:00,2026-03-01 12:02:00,,1
    D,North,E1,engine,2026-03-01 13:00:00,,yes,2
    D,North,E1,engine,2026-03-01 13:04:00,2026-03-01 13:07:00,,2
    E,North,,engine,2026-03-01 14:00:00,,yes,1
    E,North,,engine,2026-03-01 14:00:00,2026-03-01 14:05:00,,4
    F,North,E1,engine,,,yes,1
    F,North,E1,engine,2026-03-01 15:00:00,2026-03-01 15:01:00,,1
    G,North,E1,engine,2026-03-01 16:00:00,,yes,1
    H,North,E1,engine,2026-03-01 16:00:00,2026-03-01 16:04:00,,2
    """
  stdout = """
    incident,district,unit,hour,distance,seconds,left_out
    C,North,E1,12,1,120,
    D,North,E1,13,2,180,
    E,North,,14,4,300,
    F,North,E1,15,1,60,
    G,North,,,,,every engine was canceled
    H,North,E1,16,2,240,

    """
  with_tool(() => expect run_command("- --trips", input: header + rows) == CommandResult { stdout })
}

test "--zone sets the local clock" with scenarios {
  with_tool(() => {
    input = "{header}1,North,E1,engine,1970-01-01T12:00:00Z,1970-01-01T12:01:00Z,,\n"
    listed = run_command("--trips --zone Asia/Tokyo -", input: input)
    expect listed.stdout.ends_with("1,North,E1,21,,60,\n")
    expect run_command("--zone Atlantis small.csv")
      == CommandResult { exit_code: 2, stderr: "firetimes: no time zone is named Atlantis\n" }
  })
}

test "with --zone, a change of the clocks or an offset changes neither a trip nor who was first"
    with scenarios {
  rows = """
    A,North,E1,engine,2026-03-08 01:58:00,2026-03-08 03:02:00,,1
    B,North,E1,engine,2026-11-01 01:57:00,2026-11-01 01:02:00,,2
    B,North,E2,engine,2026-11-01 01:03:00,2026-11-01 01:06:00,,3
    C,North,E1,engine,2026-07-01T03:00:00Z,2026-06-30 22:03:30,,1
    """
  stdout = """
    incident,district,unit,hour,distance,seconds,left_out
    A,North,E1,1,1,240,
    B,North,E1,1,2,300,
    C,North,E1,22,1,210,

    """
  with_tool(() => {
    expect run_command("- --zone America/Chicago --trips", input: header + rows)
      == CommandResult { stdout }
  })
}

pub table Unit | cell: Str {
  first        | "E1"
  second       | "E2"
  blank        | ""
}

pub type Recall = no | yes | at(Few)

pub data Sent {
  incident: Few,
  is_engine: Bool,
  unit: Unit,
  left: Few?,
  arrived: Few?,
  canceled: Recall,
  offset: Few,  // how many hours ahead of UTC its times are written
}

fn Sent.time(self, minute: Few?) -> Text {
  minute.map(n => "2026-03-01 0{5 + @offset}:0{n}+0{@offset}:00") else ""
}

pub fn Sent.csv(self) -> Text {
  canceled: Text = if @canceled is :at(minute) { @time(minute) } else { "{@canceled == :yes}" }
  "{@incident},North,{@unit.cell},{if @is_engine { "engine" } else { "medic" }},"
    + "{@time(@left)},{@time(@arrived)},{canceled},\n"
}

pub fn Sent.is_same_run(self, other: Sent) -> Bool {
  if @unit == :blank or @left is none { return self == other }
  @unit == other.unit and @left == other.left
}

// Plays an incident out minute by minute, as the spec tells it, and returns the trip's seconds.
pub fn model_trip(engines: [Sent]) -> Int? {
  var on_the_way = copy engines
  for minute in 0..=3 {
    recalled = engines.filter(engine => engine.canceled == :yes or engine.canceled == :at(minute))
    on_the_way.retain(engine => not recalled.any(other => engine.is_same_run(other)))
    there = on_the_way.filter(engine => engine.arrived == minute)
    if there.is_empty() { continue }
    left = try there.filter_map(engine => engine.left).min()
    return if left <= minute { 60 * (minute - left) } else { none }
  }

  none
}

fn check_trips(rows: [Sent]) {
  var expected = List<Text>()
  for incident in 0..=3 {
    engines = rows.filter(sent => sent.incident == incident and sent.is_engine)
    if engines.is_empty() { continue }
    expected.push("{incident}:{model_trip(engines).map(n => "{n}") else ""}")
  }

  with_tool(() => {
    output = run_command("--trips -", input: header + rows.map(sent => sent.csv()).join("")).stdout
    listed = output.lines()[1..].map(line => {
      cells = line.split(',').list()
      "{cells[0]}:{cells[5]}"
    })

    expect listed == expected
  })
}

test "the trips match a simple model" (rows: List<Sent>) with scenarios { check_trips(rows) }

test "the trips of runs whose rows disagree match a simple model" (runs: List<(Sent, Sent)>)
    with scenarios {
  check_trips(runs.flat_map(((one, other)) => [
    Sent { ..one, is_engine: true },
    Sent { ..other, incident: one.incident, unit: one.unit, left: one.left },
  ]))
}
