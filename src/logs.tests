import time { Date }
import tzdata
import ./stamps
import ./trips { Distance, Outcome }

pub const header = "incident,district,unit,unit_type,en_route,arrived,canceled,distance\n"

pub fn cells_of(line: Str) -> List<Text> { line.split(',').map(cell => "{cell}") }

const usual_engines: List<Text> = ["engine", "Quint"]

pub fn load(
  files: [Text],
  zone_name: Str? = none,
  keeps_going: Bool = false,
  engines: [Text] = usual_engines,
) -> Dispatches {
  local = zone_name.map(name => tzdata.load(name) else panic("it's a zone"))
  var dispatches = Dispatches.new(engines, local, keeps_going)
  for file in files { dispatches.add_file(file) }
  dispatches
}

// The outcome of an incident with one engine, given the last four cells of its row.
pub fn outcome_of(cells: Str) -> Outcome {
  load(["{header}1,North,E1,engine,{cells}"]).incidents()[0].outcome
}

pub fn trip(seconds: trips.Seconds, hour: trips.Hour, distance: Distance?) -> Outcome {
  :trip(trips.Trip { unit: "E1", seconds, hour, distance })
}

pub const times = "2026-03-01 23:58:00,2026-03-02 00:01:30"
pub const march_first = Date { year: 2026, month: 3, day: 1 }

// In each export, the engines are named E1, E2 and so on.
fn first_in_chicago(engines: [Text], second_export: [Text] = []) -> Outcome {
  var files = List<Text>()
  for rows in [engines, second_export] {
    for i, cells in rows { files.push("{header}1,North,E{i + 1},engine,{cells}") }
  }

  load(files, "America/Chicago").incidents()[0].outcome
}

pub fn outcome_in_chicago(cells: Str) -> Outcome { first_in_chicago([cells]) }

test "around the repeated hour, a trip is the shortest that its times allow" {
  // These are minutes on the wall clock. Each from 60 to 119 comes twice, an hour apart.
  wall = [30, 59, 60, 61, 90, 119, 120, 150]
  (left, arrived) = (wall[each(0..8)], wall[each(0..8)])
  cells = [left, arrived].map(n => "2026-11-01 0{n / 60}:{(n % 60).zero_pad(2)}").join(",")
  lengths = readings(left).flat_map(start => readings(arrived).map(end => end - start))
  expect outcome_in_chicago("{cells},,") == match lengths.filter(it => it >= 0).min() {
    some(minutes) => trip(60 * minutes, left / 60, none)
    none => :gap(:untimed)
  }
}

fn readings(minute: Int) -> List<Int> {
  if minute < 60 { [minute] } else if minute < 120 { [minute, minute + 60] } else { [minute + 60] }
}

test "in the repeated hour, times that tie are the same moment" {
  expect outcome_in_chicago("2026-11-01 01:10,2026-11-01 01:14,2026-11-01 01:10,")
    == :gap(:canceled)
  expect outcome_in_chicago("2026-11-01 01:10,2026-11-01T01:10-06:00,,") == trip(0, 1, none)
}

test "a cancellation in the repeated hour comes after the departure" {
  expect outcome_in_chicago("2026-11-01 01:54,2026-11-01 01:58,2026-11-01 01:05,")
    == trip(240, 1, none)
  expect outcome_in_chicago("2026-11-01 01:58,2026-11-01 01:02,2026-11-01 01:01,")
    == :gap(:canceled)
}

test "an engine that sets out after the clocks go back isn't put ahead of the first" {
  (left, arrived) = each(("01:58", "01:02"), ("01:55", "01:59"))
  first = "2026-11-01 {left},2026-11-01 {arrived},,"
  second = "{each("2026-11-01 01:03", "")},2026-11-01 01:09,,"
  expect first_in_chicago([first, second]) == trip(240, 1, none)
}

test "a slow trip in the repeated hour keeps its length, whichever hour it's put in" {
  other = each("00:59", "01:59", "02:00")
  runs: List<Text> = [
    "2026-11-01 01:01,2026-11-01 01:59,,",
    "2026-11-01 {other},2026-11-01 02:05,,",
  ]
  expect first_in_chicago(runs) == trip(58 * 60, 1, none)
}

type Minutes = Int where 0 <= it < 60
type Delay = Int where 0 <= it < 30

// The delay runs from the alarm, and the other times from when the engine set out.
data Sent { delay: Delay, arrived: Minutes?, canceled: Minutes? }

fn Sent.cells(self, alarm: Moment, show: fn(Moment) -> Text) -> Text {
  minutes: List<Minutes?> = [0, @arrived, @canceled]
  minutes.map(time => time.map(n => show(alarm + 1m * (@delay + n))) else "").join(",") + ","
}

type Fleet = List<Sent> where 2 <= it.size <= 5

test "whenever the clocks change, local times give the same outcome as UTC" (engines: Fleet) {
  chicago = tzdata.load("America/Chicago") else panic("it's a zone")
  for day in ["2026-03-08", "2026-11-01"] {
    evening = stamps.parse("{day}T05:00Z")?.moment() else panic("it's a time")
    for minute in 0..200 by 3 {
      alarm = evening + 1m * minute
      local = engines.map(sent => sent.cells(alarm, at => chicago.format("%Y-%m-%d %H:%M", at)))
      utc = engines.map(sent => sent.cells(alarm, at => "{at}"))
      expect first_in_chicago(local) == first_in_chicago(utc)
    }
  }
}

test "whenever the clocks change, a cancellation holds from another row, in local time or UTC" (
  engines: Fleet,
  are_arrivals_local: Bool,
  are_cancellations_local: Bool,
) {
  set_time_limit(120s)
  chicago = tzdata.load("America/Chicago") else panic("it's a zone")
  for day in ["2026-03-08", "2026-11-01"] {
    evening = stamps.parse("{day}T05:00Z")?.moment() else panic("it's a time")
    for minute in 0..200 by 7 {
      alarm = evening + 1m * minute
      arrivals = engines.map(sent => {
        Sent { ..sent, canceled: none }.cells(alarm, at => written(at, chicago, are_arrivals_local))
      })

      cancellations = engines.map(sent => {
        Sent { ..sent, arrived: none }.cells(
          alarm,
          at => written(at, chicago, are_cancellations_local),
        )
      })

      whole = first_in_chicago(engines.map(sent => sent.cells(alarm, at => "{at}")))
      expect first_in_chicago(arrivals, cancellations) == whole
      expect first_in_chicago(cancellations, arrivals) == whole
    }
  }
}

fn written(at: Moment, local: zone.Zone, is_local: Bool) -> Text {
  if is_local { local.format("%Y-%m-%d %H:%M", at) } else { "{at}" }
}

test "in the repeated hour, a run's rows stay together though only one has an arrival" {
  arrived = "2026-11-01 01:58,2026-11-01 {each("01:59", "01:02", "02:02")},,"
  expect first_in_chicago([arrived], ["2026-11-01 01:58,,yes,"]) == :gap(:canceled)
}

test "an engine that's sent at the same time in both repeated hours makes two runs" {
  arrived = "2026-11-01T01:58{each("-05:00", "")},2026-11-01 01:02,,"
  expect first_in_chicago([arrived], ["2026-11-01T01:58-06:00,,yes,"]) == trip(240, 1, none)
}

// The date of an incident, given the en route, arrived and canceled cells of each engine's row.
fn date_of(engines: [Text], zone_name: Str? = none) -> Text {
  medic = "{header}1,North,M1,medic,2020-01-01 00:00,,,"
  files = [medic] + engines.map(cells => "{header}1,North,E1,engine,{cells},")
  load(files, zone_name).incidents()[0].date.map(date => "{date}") else "undated"
}

test "an incident's date is the earliest day of any time on its engines' rows" {
  (early, late) = ("2026-02-28 23:59:59.9999", "2026-03-01 00:00")
  odd_one =
    each("{early},{late},{late}", "{late},{early},yes", "{late},{late},{early}", ",,{early}")
  var rows: List<Text> = ["{late},{late},", "{late},,yes", ",,"]
  expect date_of(rows) == "2026-03-01"
  rows.insert(each(0..4), odd_one)
  expect date_of(rows) == "2026-02-28"
}

test "an incident with no time on an engine's row has no date" {
  expect date_of([",,", ",,{each("", "yes", "no", "1")}"]) == "undated"
}

test "with no zone, the earliest day is as written, and needn't be that of the earliest moment" {
  rows: List<Text> = ["2026-03-02T00:10Z,,", "2026-03-01T19:20-05:00,,"]
  expect date_of(rows) == "2026-03-01" and date_of(rows, "UTC") == "2026-03-02"
}

test "a time's day goes by the same clock as its hour" {
  expect date_of(["2026-03-01 24:00,,"]) == "2026-03-02"
  expect date_of(["2026-11-01 01:30,,"], "America/Chicago") == "2026-11-01"
  expect date_of(["2026-03-28 23:30,,"], "America/Nuuk") == "2026-03-29"  // That hour is skipped.
}

type Hours = Int where 0 <= it < 96
type Ahead = Int where 0 <= it <= 9

test "an incident's date matches a simple model" (
  first: (Hours?, Hours?, Hours?, Ahead),
  others: List<(Hours?, Hours?, Hours?, Ahead)>,
  is_in_tokyo: Bool,
) {
  var rows = List<Text>(), days = List<Int>()
  for (left, arrived, canceled, ahead) in others + [first] {
    cells: List<Hours?> = [left, arrived, canceled]
    rows.push(
      cells
        .map(cell => {
          cell.map(n => "2026-07-0{1 + n / 24}T{(n % 24).zero_pad(2)}:30+0{ahead}:00") else ""
        })
        .join(",")
    )
    shift = if is_in_tokyo { 9 - ahead } else { 0 }
    days.extend(cells.filter_map(cell => cell.map(n => 1 + (n + shift) / 24)))
  }

  expect date_of(rows, if is_in_tokyo { "Asia/Tokyo" } else { none })
    == (days.min().map(day => "2026-07-0{day}") else "undated")
}

// Takes the en route, arrived and canceled cells of each engine's row.
fn lacks_seconds(engines: [Text]) -> Bool {
  rows = engines.map(cells => "1,North,E1,engine,{cells},\n").join("")
  medic = "1,North,M1,medic,2026-03-01 14:00,2026-03-01 14:01,,\n"
  load([header + medic + rows], "UTC", keeps_going: true).incidents()[0].lacks_seconds
}

test "a time has seconds only if they're written, whatever its form or offset" {
  (clock, has_seconds) =
    each(("14", false), ("14:06", false), ("14:06:00", true), ("14:06:00.5", true))
  offset = each("Z[GMT+08:00]", "+01:00", "-05:00")
  usual = "{each("2026-03-01 ", "2026-03-01T", "2026-W09-7t", "2026-060T")}{clock}"
  basic = "20260301T{clock.replace(":", "")}{offset}"
  var cells: List<Text> = [usual + offset, "{usual} {offset}", basic]
  if clock.has(':') { cells.extend([usual, "{usual}+0100"]) }
  for cell in cells {
    expect stamps.parse(cell) is not none
    expect lacks_seconds(["{cell},,"]) != has_seconds and lacks_seconds([",{cell},"]) != has_seconds
  }
}

test "an incident lacks seconds if any engine's en route time or arrival does" {
  rough = "2026-03-01 14:06"
  var rows: List<Text> = ["{times},", ",,{rough}", "2026-03-01 14:6O,N/A,", ",,"]
  expect not lacks_seconds(rows)
  rows.insert(each(0..5), each("{rough},,yes", ",{rough},", "{rough},?,?"))
  expect lacks_seconds(rows)
}

test "an incident counts once, though its rows are repeated and in several files" {
  first = "{header}1,North,E1,engine,{times},,2\n"
  second = "{header}1,North,E2,engine,2026-03-01 23:58,2026-03-02 00:05,,3\n"
  expect load([second, first, first]).incidents().map(it => it.outcome) == [trip(210, 23, 2000)]
}

test "a unit that isn't an engine is passed over, though it arrives first" {
  medic = "1,North,M1,Medic,2026-03-01 23:58,2026-03-01 23:59,,1\n"
  dispatches = load(["{header}{medic}1,North,E1,engine,{times},,2\n2,,M2,medic,?,?,?,?\n"])
  expect dispatches.incidents().map(it => it.outcome) == [trip(210, 23, 2000)]
  expect dispatches.other_units == Map.of_pairs([("medic", 2)])
}

test "a unit's type ignores the case of accented letters too" {
  dispatches = load(["{header}1,North,E1,LÖSCHFAHRZEUG,{times},,2"], engines: ["Löschfahrzeug"])
  expect dispatches.incidents().map(it => it.outcome) == [trip(210, 23, 2000)]
}

test "a no-break space after its name doesn't make an incident count twice" {
  rows = "1,North,E1,engine,{times},,2\n1\u{a0},North,E2,engine,{times},,2"
  expect load([header + rows]).incidents().size == 1
}

test "no kind of space around a cell matters, nor the case of a type in any alphabet" {
  (given, logged) = each(
    ("engine", "ENGINE"),
    ("Автоцистерна", "АВТОЦИСТЕРНА"),
    ("ΑΝΤΛΊΑ", "αντλία"),
    ("camión", "Camio\u{301}n"),
  )
  space = each(" ", "\t", "\u{a0}", "\u{2003}", "\u{202f}", "\u{3000}")
  var cells = cells_of("{header.trim()},7,North,E1,{logged},{times},,2")
  padded = each(0..16)
  cells[padded] = "{space}{cells[padded]}{space}"

  text = "{cells[..8].join(",")}\n{space}\n{cells[8..].join(",")}"
  expect load([text], engines: [given]).incidents()
    == [Incident { id: "7", district: "North", outcome: trip(210, 23, 2000), date: march_first }]
}

pub fn complaint(text: Str) -> Text {
  _ = load([text]) catch e { return "{e.line}: {e.message}" }
  "accepted"
}

test "a row that can't be read is refused, with its line" {
  start = "{header}1,North,E1,engine,{times},,2\n"
  expect complaint("{start},North,E1,engine,,,,") == "3: incident is blank"
  expect complaint("{start}2,,E1,engine,,,,") == "3: district is blank"
  expect complaint("{start}1,South,E2,engine,,,,") == "3: incident 1 is in both North and South"
  expect complaint("{start}2,North,E1,engine,,,maybe,")
    == `3: canceled is "maybe", but has to be yes, no or a time`
  expect complaint("{start}2,North,E1,engine,2026-03-01T10:00Z,,,")
    == "3: some times have a UTC offset and some don't, so --zone is needed"
  expect complaint("{start}2,North,E1,engine,,,2026-03-01T10:00Z,")
    == "3: some times have a UTC offset and some don't, so --zone is needed"
  expect complaint("{start}2,North").starts_with("3: ")

  time = each("2026-03-01", "14:05", "2026-02-30 14:05")
  expect complaint("{start}2,North,E1,engine,,{time},,")
    == "3: arrived is \"{time}\", but has to be a time such as 2026-03-01 14:05:30"
}

test "a damaged log is read or refused, and never crashes" (position: u16, byte: u8) {
  var input = copy "{header}1,North,E1,engine,{times},2026-03-02 00:09,2.5\n".bytes
  input[Int(position) % input.size] = byte
  _ = complaint(input.utf8_lossy())
}

pub fn complaints(text: Str) -> List<Text> {
  dispatches = load([text], keeps_going: true) catch e {
    return ["stopped at {e.line}: {e.message}"]
  }

  dispatches.bad_rows.map(bad => "{bad.line}: {bad.message}")
}

test "in the repeated hour, a bad row still belongs to its run" {
  good = "1,North,E1,engine,2026-11-01 01:58,2026-11-01 {each("01:59", "01:02", "02:02")},,\n"
  whole = load([header + good], "America/Chicago", keeps_going: true).incidents()[0].outcome
  expect whole is :trip(_)
  for (cells, expected) in [
    ("2026-11-01 01:58,?,", whole),
    ("2026-11-01 01:58,?,yes", :gap(:bad_row)),
    ("2026-11-01 01:58,,?", :gap(:bad_row)),
    ("?,,2026-11-01 01:58:30", :gap(:bad_row)),
  ] {
    text = "{header}{good}1,North,E1,engine,{cells},"
    expect load([text], "America/Chicago", keeps_going: true).incidents()[0].outcome == expected
  }
}

test "in the repeated hour, a bad row isn't taken as canceled when it may have arrived first" {
  rows = """
    1,North,E1,engine,?,2026-11-01 01:58,2026-11-01 01:05,
    1,North,E2,engine,2026-11-01 01:55,2026-11-01 01:02,,
    """
  expect load([header + rows], "America/Chicago", keeps_going: true).incidents()[0].outcome
    == :gap(:bad_row)
}

test "a damaged log is read past its bad cells, or refused, and never crashes" (
  position: u16,
  byte: u8,
) {
  var input = copy "{header}1,North,E1,engine,{times},2026-03-02 00:09,2.5\n".bytes
  input[Int(position) % input.size] = byte
  text = input.utf8_lossy()
  expect complaints(text).is_empty() == (complaint(text) == "accepted")
}

type Days = Int where 0 <= it <= 4

// A row's en route time is so many times 15 days in, and perhaps a microsecond more.
data Spaced { is_second: Bool, days: Days?, is_after: Bool, is_canceled: Bool, is_bad: Bool }

test "a log is refused at the first row that's over 30 days from another of its incident" (
  rows: List<Spaced>,
) {
  var text = copy header, seen = List<(Bool, Moment)>(), line: Int? = none
  for n, row in rows {
    left = row.days.map(days => Moment.epoch() + 360h * days + 1us * Int(row.is_after))
    cell = left.map(at => "{at}") else if row.is_bad { "?" } else { "" }
    arrival = if row.is_bad { "?" } else { "2026-01-01T00:00Z" }
    text.add("{row.is_second},North,E{n},engine,{cell},{arrival},{row.is_canceled},\n")
    at = left else continue
    is_far = seen.any(((id, other)) => id == row.is_second and max(at - other, other - at) > 720h)
    if is_far and line is none { line = n + 2 }
    seen.push((row.is_second, at))
  }

  var stopped: Int? = none
  _ = load([text], keeps_going: true) catch e { stopped = e.line }
  expect stopped == line
}

test "30 days are 720 hours, even when the clocks change" {
  (zone_name, last, is_refused) = each(
    ("UTC", "2026-11-14 14:00:00", false),
    ("America/Chicago", "2026-11-14 13:00:00", false),
    ("America/Chicago", "2026-11-14 13:00:01", true),
  )
  text = "{header}1,North,E1,engine,2026-10-15 14:00:00,,,\n1,North,E2,engine,{last},,,"
  expect (load([text], zone_name, keeps_going: true).incidents().size catch _ { 0 })
    == Int(not is_refused)
}
