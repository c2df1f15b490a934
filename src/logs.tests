import time { Date }
import tzdata
import ./stamps
import ./trips { Distance, Outcome }

pub const header = "incident,district,unit,unit_type,en_route,arrived,canceled,distance\n"

pub fn cells_of(line: Str) -> List<Text> { line.split(',').map(cell => "{cell}") }

const usual_engines: List<Text> = ["engine", "Quint"]

pub fn load(
  files: [Text],
  zone_name: Str? = none,
  keeps_going: Bool = false,
  engines: [Text] = usual_engines,
) -> Dispatches {
  local = zone_name.map(name => tzdata.load(name) else panic("it's a zone"))
  var dispatches = Dispatches.new(engines, local, keeps_going)
  for file in files { dispatches.add_file(file) }
  dispatches
}

// The outcome of an incident with one engine, given the last four cells of its row.
pub fn outcome_of(cells: Str) -> Outcome {
  load(["{header}1,North,E1,engine,{cells}"]).incidents()[0].outcome
}

pub fn trip(seconds: trips.Seconds, hour: trips.Hour, distance: Distance?) -> Outcome {
  :trip(trips.Trip { unit: "E1", seconds, hour, distance })
}

pub const times = "2026-03-01 23:58:00,2026-03-02 00:01:30"
pub const march_first = Date { year: 2026, month: 3, day: 1 }

// In each export, the engines are named E1, E2 and so on.
pub fn first_in_chicago(engines: [Text], second_export: [Text] = []) -> Outcome {
  var files = List<Text>()
  for rows in [engines, second_export] {
    for i, cells in rows { files.push("{header}1,North,E{i + 1},engine,{cells}") }
  }

  load(files, "America/Chicago").incidents()[0].outcome
}

pub fn outcome_in_chicago(cells: Str) -> Outcome { first_in_chicago([cells]) }

// The date of an incident, given the en route, arrived and canceled cells of each engine's row.
fn date_of(engines: [Text], zone_name: Str? = none) -> Text {
  medic = "{header}1,North,M1,medic,2020-01-01 00:00,,,"
  files = [medic] + engines.map(cells => "{header}1,North,E1,engine,{cells},")
  load(files, zone_name).incidents()[0].date.map(date => "{date}") else "undated"
}

test "an incident's date is the earliest day of any time on its engines' rows" {
  (early, late) = ("2026-02-28 23:59:59.9999", "2026-03-01 00:00")
  odd_one =
    each("{early},{late},{late}", "{late},{early},yes", "{late},{late},{early}", ",,{early}")
  var rows: List<Text> = ["{late},{late},", "{late},,yes", ",,"]
  expect date_of(rows) == "2026-03-01"
  rows.insert(each(0..4), odd_one)
  expect date_of(rows) == "2026-02-28"
}

test "an incident with no time on an engine's row has no date" {
  expect date_of([",,", ",,{each("", "yes", "no", "1")}"]) == "undated"
}

test "with no zone, the earliest day is as written, and needn't be that of the earliest moment" {
  rows: List<Text> = ["2026-03-02T00:10Z,,", "2026-03-01T19:20-05:00,,"]
  expect date_of(rows) == "2026-03-01" and date_of(rows, "UTC") == "2026-03-02"
}

test "a time's day goes by the same clock as its hour" {
  expect date_of(["2026-03-01 24:00,,"]) == "2026-03-02"
  expect date_of(["2026-11-01 01:30,,"], "America/Chicago") == "2026-11-01"
  expect date_of(["2026-03-28 23:30,,"], "America/Nuuk") == "2026-03-29"  // That hour is skipped.
}

type Hours = Int where 0 <= it < 96
type Ahead = Int where 0 <= it <= 9

test "an incident's date matches a simple model" (
  first: (Hours?, Hours?, Hours?, Ahead),
  others: List<(Hours?, Hours?, Hours?, Ahead)>,
  is_in_tokyo: Bool,
) {
  var rows = List<Text>(), days = List<Int>()
  for (left, arrived, canceled, ahead) in others + [first] {
    cells: List<Hours?> = [left, arrived, canceled]
    rows.push(
      cells
        .map(cell => {
          cell.map(n => "2026-07-0{1 + n / 24}T{(n % 24).zero_pad(2)}:30+0{ahead}:00") else ""
        })
        .join(",")
    )
    shift = if is_in_tokyo { 9 - ahead } else { 0 }
    days.extend(cells.filter_map(cell => cell.map(n => 1 + (n + shift) / 24)))
  }

  expect date_of(rows, if is_in_tokyo { "Asia/Tokyo" } else { none })
    == (days.min().map(day => "2026-07-0{day}") else "undated")
}

// Takes the en route, arrived and canceled cells of each engine's row.
fn lacks_seconds(engines: [Text]) -> Bool {
  rows = engines.map(cells => "1,North,E1,engine,{cells},\n").join("")
  medic = "1,North,M1,medic,2026-03-01 14:00,2026-03-01 14:01,,\n"
  load([header + medic + rows], "UTC", keeps_going: true).incidents()[0].lacks_seconds
}

test "a time has seconds only if they're written, whatever its form or offset" {
  (clock, has_seconds) =
    each(("14", false), ("14:06", false), ("14:06:00", true), ("14:06:00.5", true))
  offset = each("Z[GMT+08:00]", "+01:00", "-05:00")
  usual = "{each("2026-03-01 ", "2026-03-01T", "2026-W09-7t", "2026-060T")}{clock}"
  basic = "20260301T{clock.replace(":", "")}{offset}"
  var cells: List<Text> = [usual + offset, "{usual} {offset}", basic]
  if clock.has(':') { cells.extend([usual, "{usual}+0100"]) }
  for cell in cells {
    expect stamps.parse(cell) is not none
    expect lacks_seconds(["{cell},,"]) != has_seconds and lacks_seconds([",{cell},"]) != has_seconds
  }
}

test "an incident lacks seconds if any engine's en route time or arrival does" {
  rough = "2026-03-01 14:06"
  var rows: List<Text> = ["{times},", ",,{rough}", "2026-03-01 14:6O,N/A,", ",,"]
  expect not lacks_seconds(rows)
  rows.insert(each(0..5), each("{rough},,yes", ",{rough},", "{rough},?,?"))
  expect lacks_seconds(rows)
}

test "an incident counts once, though its rows are repeated and in several files" {
  first = "{header}1,North,E1,engine,{times},,2\n"
  second = "{header}1,North,E2,engine,2026-03-01 23:58,2026-03-02 00:05,,3\n"
  expect load([second, first, first]).incidents().map(it => it.outcome) == [trip(210, 23, 2000)]
}

test "a unit that isn't an engine is passed over, though it arrives first" {
  medic = "1,North,M1,Medic,2026-03-01 23:58,2026-03-01 23:59,,1\n"
  dispatches = load(["{header}{medic}1,North,E1,engine,{times},,2\n2,,M2,medic,?,?,?,?\n"])
  expect dispatches.incidents().map(it => it.outcome) == [trip(210, 23, 2000)]
  expect dispatches.other_units == Map.of_pairs([("medic", 2)])
}

test "a unit's type ignores the case of accented letters too" {
  dispatches = load(["{header}1,North,E1,LÖSCHFAHRZEUG,{times},,2"], engines: ["Löschfahrzeug"])
  expect dispatches.incidents().map(it => it.outcome) == [trip(210, 23, 2000)]
}

test "a no-break space after its name doesn't make an incident count twice" {
  rows = "1,North,E1,engine,{times},,2\n1\u{a0},North,E2,engine,{times},,2"
  expect load([header + rows]).incidents().size == 1
}

test "no kind of space around a cell matters, nor the case of a type in any alphabet" {
  (given, logged) = each(
    ("engine", "ENGINE"),
    ("Автоцистерна", "АВТОЦИСТЕРНА"),
    ("ΑΝΤΛΊΑ", "αντλία"),
    ("camión", "Camio\u{301}n"),
  )
  space = each(" ", "\t", "\u{a0}", "\u{2003}", "\u{202f}", "\u{3000}")
  var cells = cells_of("{header.trim()},7,North,E1,{logged},{times},,2")
  padded = each(0..16)
  cells[padded] = "{space}{cells[padded]}{space}"

  text = "{cells[..8].join(",")}\n{space}\n{cells[8..].join(",")}"
  expect load([text], engines: [given]).incidents()
    == [Incident { id: "7", district: "North", outcome: trip(210, 23, 2000), date: march_first }]
}

pub fn complaint(text: Str) -> Text {
  _ = load([text]) catch e { return "{e.line}: {e.message}" }
  "accepted"
}

test "a row that can't be read is refused, with its line" {
  start = "{header}1,North,E1,engine,{times},,2\n"
  expect complaint("{start},North,E1,engine,,,,") == "3: incident is blank"
  expect complaint("{start}2,,E1,engine,,,,") == "3: district is blank"
  expect complaint("{start}1,South,E2,engine,,,,") == "3: incident 1 is in both North and South"
  expect complaint("{start}2,North,E1,engine,,,maybe,")
    == `3: canceled is "maybe", but has to be yes, no or a time`
  expect complaint("{start}2,North,E1,engine,2026-03-01T10:00Z,,,")
    == "3: some times have a UTC offset and some don't, so --zone is needed"
  expect complaint("{start}2,North,E1,engine,,,2026-03-01T10:00Z,")
    == "3: some times have a UTC offset and some don't, so --zone is needed"
  expect complaint("{start}2,North").starts_with("3: ")

  time = each("2026-03-01", "14:05", "2026-02-30 14:05")
  expect complaint("{start}2,North,E1,engine,,{time},,")
    == "3: arrived is \"{time}\", but has to be a time such as 2026-03-01 14:05:30"
}

test "a damaged log is read or refused, and never crashes" (position: u16, byte: u8) {
  var input = copy "{header}1,North,E1,engine,{times},2026-03-02 00:09,2.5\n".bytes
  input[Int(position) % input.size] = byte
  _ = complaint(input.utf8_lossy())
}

pub fn complaints(text: Str) -> List<Text> {
  dispatches = load([text], keeps_going: true) catch e {
    return ["stopped at {e.line}: {e.message}"]
  }

  dispatches.bad_rows.map(bad => "{bad.line}: {bad.message}")
}

test "a damaged log is read past its bad cells, or refused, and never crashes" (
  position: u16,
  byte: u8,
) {
  var input = copy "{header}1,North,E1,engine,{times},2026-03-02 00:09,2.5\n".bytes
  input[Int(position) % input.size] = byte
  text = input.utf8_lossy()
  expect complaints(text).is_empty() == (complaint(text) == "accepted")
}

type Days = Int where 0 <= it <= 4

// A row's en route time is so many times 15 days in, and perhaps a microsecond more.
data Spaced { is_second: Bool, days: Days?, is_after: Bool, is_canceled: Bool, is_bad: Bool }

test "a log is refused at the first row that's over 30 days from another of its incident" (
  rows: List<Spaced>,
) {
  var text = copy header, seen = List<(Bool, Moment)>(), line: Int? = none
  for n, row in rows {
    left = row.days.map(days => Moment.epoch() + 360h * days + 1us * Int(row.is_after))
    cell = left.map(at => "{at}") else if row.is_bad { "?" } else { "" }
    arrival = if row.is_bad { "?" } else { "2026-01-01T00:00Z" }
    text.add("{row.is_second},North,E{n},engine,{cell},{arrival},{row.is_canceled},\n")
    at = left else continue
    is_far = seen.any(((id, other)) => id == row.is_second and max(at - other, other - at) > 720h)
    if is_far and line is none { line = n + 2 }
    seen.push((row.is_second, at))
  }

  var stopped: Int? = none
  _ = load([text], keeps_going: true) catch e { stopped = e.line }
  expect stopped == line
}

test "30 days are 720 hours, even when the clocks change" {
  (zone_name, last, is_refused) = each(
    ("UTC", "2026-11-14 14:00:00", false),
    ("America/Chicago", "2026-11-14 13:00:00", false),
    ("America/Chicago", "2026-11-14 13:00:01", true),
  )
  text = "{header}1,North,E1,engine,2026-10-15 14:00:00,,,\n1,North,E2,engine,{last},,,"
  expect (load([text], zone_name, keeps_going: true).incidents().size catch _ { 0 })
    == Int(not is_refused)
}
