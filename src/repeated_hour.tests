// These tests read logs from the night when the clocks go back in Chicago.
import tzdata
import zone
import ./logs { first_in_chicago, header, load, outcome_in_chicago, trip }
import ./stamps

fn readings(minute: Int) -> List<Int> {
  if minute < 60 { [minute] } else if minute < 120 { [minute, minute + 60] } else { [minute + 60] }
}

test "around the repeated hour, a trip is the shortest that its times allow" {
  // These are minutes on the wall clock. Each from 60 to 119 comes twice, an hour apart.
  wall = [30, 59, 60, 61, 90, 119, 120, 150]
  (left, arrived) = (wall[each(0..8)], wall[each(0..8)])
  cells = [left, arrived].map(n => "2026-11-01 0{n / 60}:{(n % 60).zero_pad(2)}").join(",")
  lengths = readings(left).flat_map(start => readings(arrived).map(end => end - start))
  expect outcome_in_chicago("{cells},,") == match lengths.filter(it => it >= 0).min() {
    some(minutes) => trip(60 * minutes, left / 60, none)
    none => :gap(:untimed)
  }
}

test "in the repeated hour, times that tie are the same moment" {
  expect outcome_in_chicago("2026-11-01 01:10,2026-11-01 01:14,2026-11-01 01:10,")
    == :gap(:canceled)
  expect outcome_in_chicago("2026-11-01 01:10,2026-11-01T01:10-06:00,,") == trip(0, 1, none)
}

test "a cancellation in the repeated hour comes after the departure" {
  expect outcome_in_chicago("2026-11-01 01:54,2026-11-01 01:58,2026-11-01 01:05,")
    == trip(240, 1, none)
  expect outcome_in_chicago("2026-11-01 01:58,2026-11-01 01:02,2026-11-01 01:01,")
    == :gap(:canceled)
}

test "an engine that sets out after the clocks go back isn't put ahead of the first" {
  (left, arrived) = each(("01:58", "01:02"), ("01:55", "01:59"))
  first = "2026-11-01 {left},2026-11-01 {arrived},,"
  second = "{each("2026-11-01 01:03", "")},2026-11-01 01:09,,"
  expect first_in_chicago([first, second]) == trip(240, 1, none)
}

test "a slow trip in the repeated hour keeps its length, whichever hour it's put in" {
  other = each("00:59", "01:59", "02:00")
  runs: List<Text> = [
    "2026-11-01 01:01,2026-11-01 01:59,,",
    "2026-11-01 {other},2026-11-01 02:05,,",
  ]
  expect first_in_chicago(runs) == trip(58 * 60, 1, none)
}

test "in the repeated hour, a run's rows stay together though only one has an arrival" {
  arrived = "2026-11-01 01:58,2026-11-01 {each("01:59", "01:02", "02:02")},,"
  expect first_in_chicago([arrived], ["2026-11-01 01:58,,yes,"]) == :gap(:canceled)
}

test "an engine that's sent at the same time in both repeated hours makes two runs" {
  arrived = "2026-11-01T01:58{each("-05:00", "")},2026-11-01 01:02,,"
  expect first_in_chicago([arrived], ["2026-11-01T01:58-06:00,,yes,"]) == trip(240, 1, none)
}

test "in the repeated hour, a bad row still belongs to its run" {
  good = "1,North,E1,engine,2026-11-01 01:58,2026-11-01 {each("01:59", "01:02", "02:02")},,\n"
  whole = load([header + good], "America/Chicago", keeps_going: true).incidents()[0].outcome
  expect whole is :trip(_)
  for (cells, expected) in [
    ("2026-11-01 01:58,?,", whole),
    ("2026-11-01 01:58,?,yes", :gap(:bad_row)),
    ("2026-11-01 01:58,,?", :gap(:bad_row)),
    ("?,,2026-11-01 01:58:30", :gap(:bad_row)),
  ] {
    text = "{header}{good}1,North,E1,engine,{cells},"
    expect load([text], "America/Chicago", keeps_going: true).incidents()[0].outcome == expected
  }
}

test "in the repeated hour, a bad row isn't taken as canceled when it may have arrived first" {
  rows = """
    1,North,E1,engine,?,2026-11-01 01:58,2026-11-01 01:05,
    1,North,E2,engine,2026-11-01 01:55,2026-11-01 01:02,,
    """
  expect load([header + rows], "America/Chicago", keeps_going: true).incidents()[0].outcome
    == :gap(:bad_row)
}

type Minutes = Int where 0 <= it < 60
type Delay = Int where 0 <= it < 30

// The delay runs from the alarm, and the other times from when the engine set out.
data Sent { delay: Delay, arrived: Minutes?, canceled: Minutes? }

fn Sent.cells(self, alarm: Moment, show: fn(Moment) -> Text) -> Text {
  minutes: List<Minutes?> = [0, @arrived, @canceled]
  minutes.map(time => time.map(n => show(alarm + 1m * (@delay + n))) else "").join(",") + ","
}

type Fleet = List<Sent> where 2 <= it.size <= 5

test "whenever the clocks change, local times give the same outcome as UTC" (engines: Fleet) {
  chicago = tzdata.load("America/Chicago") else panic("it's a zone")
  for day in ["2026-03-08", "2026-11-01"] {
    evening = stamps.parse("{day}T05:00Z")?.moment() else panic("it's a time")
    for minute in 0..200 by 3 {
      alarm = evening + 1m * minute
      local = engines.map(sent => sent.cells(alarm, at => chicago.format("%Y-%m-%d %H:%M", at)))
      utc = engines.map(sent => sent.cells(alarm, at => "{at}"))
      expect first_in_chicago(local) == first_in_chicago(utc)
    }
  }
}

fn written(at: Moment, local: zone.Zone, is_local: Bool) -> Text {
  if is_local { local.format("%Y-%m-%d %H:%M", at) } else { "{at}" }
}

test "whenever the clocks change, a cancellation holds from another row, in local time or UTC" (
  engines: Fleet,
  are_arrivals_local: Bool,
  are_cancellations_local: Bool,
) {
  set_time_limit(120s)
  chicago = tzdata.load("America/Chicago") else panic("it's a zone")
  for day in ["2026-03-08", "2026-11-01"] {
    evening = stamps.parse("{day}T05:00Z")?.moment() else panic("it's a time")
    for minute in 0..200 by 7 {
      alarm = evening + 1m * minute
      arrivals = engines.map(sent => {
        Sent { ..sent, canceled: none }.cells(alarm, at => written(at, chicago, are_arrivals_local))
      })

      cancellations = engines.map(sent => {
        Sent { ..sent, arrived: none }.cells(
          alarm,
          at => written(at, chicago, are_cancellations_local),
        )
      })

      whole = first_in_chicago(engines.map(sent => sent.cells(alarm, at => "{at}")))
      expect first_in_chicago(arrivals, cancellations) == whole
      expect first_in_chicago(cancellations, arrivals) == whole
    }
  }
}
