// These tests read whole logs, to see what an incident's rows add up to.
import ./logs { header, load, times, trip }

test "an incident counts once, though its rows are repeated and in several files" {
  first = "{header}1,North,E1,engine,{times},,2\n"
  second = "{header}1,North,E2,engine,2026-03-01 23:58,2026-03-02 00:05,,3\n"
  expect load([second, first, first]).incidents().map(it => it.outcome) == [trip(210, 23, 2000)]
}

// The date of an incident, given the en route, arrived and canceled cells of each engine's row.
fn date_of(engines: [Text], zone_name: Str? = none) -> Text {
  medic = "{header}1,North,M1,medic,2020-01-01 00:00,,,"
  files = [medic] + engines.map(cells => "{header}1,North,E1,engine,{cells},")
  load(files, zone_name).incidents()[0].date.map(date => "{date}") else "undated"
}

test "an incident's date is the earliest day of any time on its engines' rows" {
  (early, late) = ("2026-02-28 23:59:59.9999", "2026-03-01 00:00")
  odd_one =
    each("{early},{late},{late}", "{late},{early},yes", "{late},{late},{early}", ",,{early}")
  var rows: List<Text> = ["{late},{late},", "{late},,yes", ",,"]
  expect date_of(rows) == "2026-03-01"
  rows.insert(each(0..4), odd_one)
  expect date_of(rows) == "2026-02-28"
}

test "an incident with no time on an engine's row has no date" {
  expect date_of([",,", ",,{each("", "yes", "no", "1")}"]) == "undated"
}

test "with no zone, the earliest day is as written, and needn't be that of the earliest moment" {
  rows: List<Text> = ["2026-03-02T00:10Z,,", "2026-03-01T19:20-05:00,,"]
  expect date_of(rows) == "2026-03-01" and date_of(rows, "UTC") == "2026-03-02"
}

test "a time's day goes by the same clock as its hour" {
  expect date_of(["2026-03-01 24:00,,"]) == "2026-03-02"
  expect date_of(["2026-11-01 01:30,,"], "America/Chicago") == "2026-11-01"
  expect date_of(["2026-03-28 23:30,,"], "America/Nuuk") == "2026-03-29"  // That hour is skipped.
}

type Hours = Int where 0 <= it < 96
type Ahead = Int where 0 <= it <= 9

test "an incident's date matches a simple model" (
  first: (Hours?, Hours?, Hours?, Ahead),
  others: List<(Hours?, Hours?, Hours?, Ahead)>,
  is_in_tokyo: Bool,
) {
  var rows = List<Text>(), days = List<Int>()
  for (left, arrived, canceled, ahead) in others + [first] {
    cells: List<Hours?> = [left, arrived, canceled]
    rows.push(
      cells
        .map(cell => {
          cell.map(n => "2026-07-0{1 + n / 24}T{(n % 24).zero_pad(2)}:30+0{ahead}:00") else ""
        })
        .join(",")
    )
    shift = if is_in_tokyo { 9 - ahead } else { 0 }
    days.extend(cells.filter_map(cell => cell.map(n => 1 + (n + shift) / 24)))
  }

  expect date_of(rows, if is_in_tokyo { "Asia/Tokyo" } else { none })
    == (days.min().map(day => "2026-07-0{day}") else "undated")
}

// Takes the en route, arrived and canceled cells of each engine's row.
fn lacks_seconds(engines: [Text]) -> Bool {
  rows = engines.map(cells => "1,North,E1,engine,{cells},\n").join("")
  medic = "1,North,M1,medic,2026-03-01 14:00,2026-03-01 14:01,,\n"
  load([header + medic + rows], "UTC", keeps_going: true).incidents()[0].lacks_seconds
}

test "a time has seconds only if they're written, whatever its form or offset" {
  (clock, has_seconds) =
    each(("14", false), ("14:06", false), ("14:06:00", true), ("14:06:00.5", true))
  offset = each("Z[GMT+08:00]", "+01:00", "-05:00")
  usual = "{each("2026-03-01 ", "2026-03-01T", "2026-W09-7t", "2026-060T")}{clock}"
  basic = "20260301T{clock.replace(":", "")}{offset}"
  var cells: List<Text> = [usual + offset, "{usual} {offset}", basic]
  if clock.has(':') { cells.extend([usual, "{usual}+0100"]) }
  for cell in cells {
    expect stamps.parse(cell) is not none
    expect lacks_seconds(["{cell},,"]) != has_seconds and lacks_seconds([",{cell},"]) != has_seconds
  }
}

test "an incident lacks seconds if any engine's en route time or arrival does" {
  rough = "2026-03-01 14:06"
  var rows: List<Text> = ["{times},", ",,{rough}", "2026-03-01 14:6O,N/A,", ",,"]
  expect not lacks_seconds(rows)
  rows.insert(each(0..5), each("{rough},,yes", ",{rough},", "{rough},?,?"))
  expect lacks_seconds(rows)
}

type Days = Int where 0 <= it <= 4

// A row's en route time is so many times 15 days in, and perhaps a microsecond more.
data Spaced { is_second: Bool, days: Days?, is_after: Bool, is_canceled: Bool, is_bad: Bool }

test "a log is refused at the first row that's over 30 days from another of its incident" (
  rows: List<Spaced>,
) {
  var text = copy header, seen = List<(Bool, Moment)>(), line: Int? = none
  for n, row in rows {
    left = row.days.map(days => Moment.epoch() + 360h * days + 1us * Int(row.is_after))
    cell = left.map(at => "{at}") else if row.is_bad { "?" } else { "" }
    arrival = if row.is_bad { "?" } else { "2026-01-01T00:00Z" }
    text.add("{row.is_second},North,E{n},engine,{cell},{arrival},{row.is_canceled},\n")
    at = left else continue
    is_far = seen.any(((id, other)) => id == row.is_second and max(at - other, other - at) > 720h)
    if is_far and line is none { line = n + 2 }
    seen.push((row.is_second, at))
  }

  var stopped: Int? = none
  _ = load([text], keeps_going: true) catch e { stopped = e.line }
  expect stopped == line
}

test "30 days are 720 hours, even when the clocks change" {
  (zone_name, last, is_refused) = each(
    ("UTC", "2026-11-14 14:00:00", false),
    ("America/Chicago", "2026-11-14 13:00:00", false),
    ("America/Chicago", "2026-11-14 13:00:01", true),
  )
  text = "{header}1,North,E1,engine,2026-10-15 14:00:00,,,\n1,North,E2,engine,{last},,,"
  expect (load([text], zone_name, keeps_going: true).incidents().size catch _ { 0 })
    == Int(not is_refused)
}
