// The helpers here set up a reader for the tests of exports, cells and responses too.
import time { Date }
import tzdata
import ./trips { Distance, Outcome }

pub const header = "incident,district,unit,unit_type,en_route,arrived,canceled,distance\n"

pub fn cells_of(line: Str) -> List<Text> { line.split(',').map(cell => "{cell}") }

const usual_engines: List<Text> = ["engine", "Quint"]

pub fn load(
  files: [Text],
  zone_name: Str? = none,
  keeps_going: Bool = false,
  engines: [Text] = usual_engines,
) -> Dispatches {
  local = zone_name.map(name => tzdata.load(name) else panic("it's a zone"))
  var dispatches = Dispatches.new(engines, local, keeps_going)
  for file in files { dispatches.add_file(file) }
  dispatches
}

// The outcome of an incident with one engine, given the last four cells of its row.
pub fn outcome_of(cells: Str) -> Outcome {
  load(["{header}1,North,E1,engine,{cells}"]).incidents()[0].outcome
}

pub fn trip(seconds: trips.Seconds, hour: trips.Hour, distance: Distance?) -> Outcome {
  :trip(trips.Trip { unit: "E1", seconds, hour, distance })
}

pub const times = "2026-03-01 23:58:00,2026-03-02 00:01:30"
pub const march_first = Date { year: 2026, month: 3, day: 1 }

// In each export, the engines are named E1, E2 and so on.
pub fn first_in_chicago(engines: [Text], second_export: [Text] = []) -> Outcome {
  var files = List<Text>()
  for rows in [engines, second_export] {
    for i, cells in rows { files.push("{header}1,North,E{i + 1},engine,{cells}") }
  }

  load(files, "America/Chicago").incidents()[0].outcome
}

pub fn outcome_in_chicago(cells: Str) -> Outcome { first_in_chicago([cells]) }

test "a unit that isn't an engine is passed over, though it arrives first" {
  medic = "1,North,M1,Medic,2026-03-01 23:58,2026-03-01 23:59,,1\n"
  dispatches = load(["{header}{medic}1,North,E1,engine,{times},,2\n2,,M2,medic,?,?,?,?\n"])
  expect dispatches.incidents().map(it => it.outcome) == [trip(210, 23, 2000)]
  expect dispatches.other_units == Map.of_pairs([("medic", 2)])
}

test "a unit's type ignores the case of accented letters too" {
  dispatches = load(["{header}1,North,E1,LÖSCHFAHRZEUG,{times},,2"], engines: ["Löschfahrzeug"])
  expect dispatches.incidents().map(it => it.outcome) == [trip(210, 23, 2000)]
}

test "a no-break space after its name doesn't make an incident count twice" {
  rows = "1,North,E1,engine,{times},,2\n1\u{a0},North,E2,engine,{times},,2"
  expect load([header + rows]).incidents().size == 1
}

test "no kind of space around a cell matters, nor the case of a type in any alphabet" {
  (given, logged) = each(
    ("engine", "ENGINE"),
    ("Автоцистерна", "АВТОЦИСТЕРНА"),
    ("ΑΝΤΛΊΑ", "αντλία"),
    ("camión", "Camio\u{301}n"),
  )
  space = each(" ", "\t", "\u{a0}", "\u{2003}", "\u{202f}", "\u{3000}")
  var cells = cells_of("{header.trim()},7,North,E1,{logged},{times},,2")
  padded = each(0..16)
  cells[padded] = "{space}{cells[padded]}{space}"

  text = "{cells[..8].join(",")}\n{space}\n{cells[8..].join(",")}"
  expect load([text], engines: [given]).incidents()
    == [Incident { id: "7", district: "North", outcome: trip(210, 23, 2000), date: march_first }]
}

pub fn complaint(text: Str) -> Text {
  _ = load([text]) catch e { return "{e.line}: {e.message}" }
  "accepted"
}

test "a row that can't be read is refused, with its line" {
  start = "{header}1,North,E1,engine,{times},,2\n"
  expect complaint("{start},North,E1,engine,,,,") == "3: incident is blank"
  expect complaint("{start}2,,E1,engine,,,,") == "3: district is blank"
  expect complaint("{start}1,South,E2,engine,,,,") == "3: incident 1 is in both North and South"
  expect complaint("{start}2,North,E1,engine,,,maybe,")
    == `3: canceled is "maybe", but has to be yes, no or a time`
  expect complaint("{start}2,North,E1,engine,2026-03-01T10:00Z,,,")
    == "3: some times have a UTC offset and some don't, so --zone is needed"
  expect complaint("{start}2,North,E1,engine,,,2026-03-01T10:00Z,")
    == "3: some times have a UTC offset and some don't, so --zone is needed"
  expect complaint("{start}2,North").starts_with("3: ")

  time = each("2026-03-01", "14:05", "2026-02-30 14:05")
  expect complaint("{start}2,North,E1,engine,,{time},,")
    == "3: arrived is \"{time}\", but has to be a time such as 2026-03-01 14:05:30"
}

test "a damaged log is read or refused, and never crashes" (position: u16, byte: u8) {
  var input = copy "{header}1,North,E1,engine,{times},2026-03-02 00:09,2.5\n".bytes
  input[Int(position) % input.size] = byte
  _ = complaint(input.utf8_lossy())
}

pub fn complaints(text: Str) -> List<Text> {
  dispatches = load([text], keeps_going: true) catch e {
    return ["stopped at {e.line}: {e.message}"]
  }

  dispatches.bad_rows.map(bad => "{bad.line}: {bad.message}")
}

test "a damaged log is read past its bad cells, or refused, and never crashes" (
  position: u16,
  byte: u8,
) {
  var input = copy "{header}1,North,E1,engine,{times},2026-03-02 00:09,2.5\n".bytes
  input[Int(position) % input.size] = byte
  text = input.utf8_lossy()
  expect complaints(text).is_empty() == (complaint(text) == "accepted")
}
