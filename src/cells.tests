// These tests read whole logs, to see what is made of the cells in their rows.
import ./incidents { Incident }
import ./logs {
  complaint, complaints, header, load, march_first, outcome_in_chicago, outcome_of, times, trip,
}

test "a row gives a trip, at the hour when it began" {
  expect outcome_of("{times},,1.2345678") == trip(210, 23, 1235)
  expect outcome_of("{times},,") == trip(210, 23, none)
  expect outcome_of("2026-11-01T01:58-05:00,2026-11-01T01:02-06:00,,0") == trip(240, 1, 0)
}

test "a zone gives the local hour of a time in UTC" {
  expect outcome_in_chicago("2026-07-01T03:00Z,2026-07-01T03:04Z,,") == trip(240, 22, none)
  expect outcome_in_chicago("2026-07-01T03:00Z,2026-06-30 22:04,,") == trip(240, 22, none)
}

test "with a zone, a change of the clocks doesn't change a trip" {
  expect outcome_in_chicago("2026-03-08 01:58,2026-03-08 03:02,,") == trip(240, 1, none)
  expect outcome_in_chicago("2026-03-08 01:58,2026-03-08 02:02,,") == trip(240, 1, none)
  expect outcome_in_chicago("2026-11-01 00:58,2026-11-01 01:02,,") == trip(240, 0, none)

  (left, arrived) = each(("01:10", "01:14"), ("01:58", "01:02"), ("01:58", "02:02"))
  expect outcome_in_chicago("2026-11-01 {left},2026-11-01 {arrived},,") == trip(240, 1, none)
}

test "a trip of any length is read exactly, with or without a zone" (
  start: u32,
  seconds: u32,
  has_zone: Bool,
) {
  left = Moment.from_seconds(start)
  cells = "{left},{left + Duration.from_seconds(seconds)},,"
  outcome = if has_zone { outcome_in_chicago(cells) } else { outcome_of(cells) }
  expect outcome is :trip(timed) and timed.seconds == seconds
}

test "a time is read to the microsecond, with or without an offset or a zone" {
  (day, offset) = (each("2026-03-01", "9999-12-31"), each("", "Z", "-05:00"))
  cells = "{day}T18:58:00{offset},{day}T19:02:00.000001{offset},,"
  outcome = if each(false, true) { outcome_in_chicago(cells) } else { outcome_of(cells) }
  expect outcome is :trip(timed) and timed.seconds == 241
}

test "the longest trip that a log can hold is kept" {
  cells = "0001-01-01 00:00,9999-12-31 23:59:59,,"
  expect outcome_of(cells) == trip(315_537_897_599, 0, none)
  expect outcome_in_chicago("2026-01-01 00:00,2026-07-01 00:00,,")
    == trip(181 * 86_400 - 3600, 0, none)
}

test "a cancellation is a flag or a time" {
  expect outcome_of("{times},{each("Yes", "y", "TRUE", "1", "2026-03-01 23:59")},2")
    == :gap(:canceled)
  expect outcome_of("{times},{each("No", "n", "false", "0", "2026-03-02 00:09")},2")
    == trip(210, 23, 2000)
}

test "a distance is a number that fits on Earth" {
  expect outcome_of("{times},,20000") == trip(210, 23, 20_000_000)

  cell = each("-0.001", "20000.1", "far", "NaN", "1e999")
  expect complaint("{header}1,North,E1,engine,,,,{cell}")
    == "2: distance is \"{cell}\", but has to be a number from 0 to 20000"
}

test "a row with bad cells is noted once, as it would have been refused" {
  cells = [
    each("2026-03-01 23:58", "N/A"),
    each("2026-03-02 00:01:30", "2026-03-02 00:6O"),
    each("", "maybe"),
    each("2", "99999"),
  ]
  text = "{header}1,North,E1,engine,{cells.join(",")}\n1,North,M1,medic,?,?,?,?\n"
  expect complaints(text) == [complaint(text)].filter(it => it != "accepted")

  has_bad_time = cells[0] == "N/A" or cells[1].ends_with("O") or cells[2] == "maybe"
  expect load([text], keeps_going: true).incidents()[0].outcome
    == if has_bad_time {
      :gap(:bad_row)
    } else {
      trip(210, 23, if cells[3] == "2" { 2000 } else { none })
    }
}

test "any time that can be read in a bad row dates its incident" {
  (cells, date) = each(
    ("2026-03-01 10:00:00,?,?", some(march_first)),
    ("?,2026-03-01 10:00:00,?", some(march_first)),
    ("?,?,2026-03-01 10:00", some(march_first)),
    ("?,2026-03-01 25:00,?", none),
  )
  expect load(["{header}1,North,E1,engine,{cells},"], keeps_going: true).incidents()
    == [Incident { id: "1", district: "North", outcome: :gap(:bad_row), date }]
}

test "a bad cell hides no other mistake in its row" {
  mixed = "some times have a UTC offset and some don't, so --zone is needed"
  (cells, message) = each(
    (",North,E1,engine,?,?,?,?", "incident is blank"),
    ("2,,E1,engine,?,?,?,?", "district is blank"),
    ("1,South,E2,engine,?,?,?,?", "incident 1 is in both North and South"),
    ("2,North,E1,engine,2026-03-01T10:00Z,?,?,?", mixed),
    ("2,North,E1,engine,?,2026-03-01T10:00Z,?,?", mixed),
    ("2,North,E1,engine,?,?,2026-03-01T10:00Z,?", mixed),
    ("2,North,E1,engine,?,?,?", "a row has a different number of cells than the header"),
  )
  expect complaints("{header}1,North,E1,engine,{times},,2\n{cells}") == ["stopped at 3: {message}"]
}

test "without keeping going, a row is refused for its first mistake" {
  start = "{header}1,North,E1,engine,{times},,2\n"
  expect complaint("{start}2,North,E1,engine,?,2026-03-01T10:00Z,,").starts_with("3: en_route is")
  expect complaint("{start}1,South,E1,engine,,,,far").starts_with("3: distance is")
}
