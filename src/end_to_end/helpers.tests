// Writes logs and reads reports, for the tests that run the whole command.
import random
import time { Date }

pub const header = "incident,district,unit,unit_type,en_route,arrived,canceled,distance\n"

// The row of an engine that sets out on the hour, and arrives in this many seconds.
pub fn row(
  id: Str,
  district: Str,
  seconds: Int,
  hour: Int = 12,
  distance: Str = "",
  day: Str = "1970-01-01",
) -> Text {
  left = (Date.parse(day)?.start_of_day() else panic("it's a date")) + 1h * hour
  times = [left, left + 1s * seconds].map(at => "{at}".replace("T", " ").replace(".000Z", ""))
  "{id},{district},E1,engine,{times.join(",")},,{distance}\n"
}

// Many such rows, each for its own incident. A pair is a trip's seconds, and how many took that
// long.
pub fn rows_on(day: Str, district: Str, trips_taken: [(Int, Int)], km: Int = 2) -> Text {
  var rows = ""
  for (seconds, count) in trips_taken {
    for n in 0..count {
      rows.add(row("{district}/{day}/{seconds}/{n}", district, seconds, 11, "{km}", day))
    }
  }

  rows
}

const in_seconds = ascii_set("0123456789.")

// Cuts the seconds from every time in `rows`, whatever they are, and leaves any offset.
pub fn to_the_minute(rows: Str) -> Text {
  cells = rows.split(',').map(cell => {
    has_seconds = cell.get(13) == ':' and cell.get(16) == ':'
    if has_seconds { "{cell[..16]}{cell[cell.skip(17, in_seconds)..]}" } else { "{cell}" }
  })

  cells.join(",")
}

expect to_the_minute("1,2026-03-01 14:05:30,2026-03-01T14:09:07.5+01:00,2026-03-01 14:10,1.5\n")
  == "1,2026-03-01 14:05,2026-03-01T14:09+01:00,2026-03-01 14:10,1.5\n"

pub const small_log = header + """
  4,South,Q1,quint,2026-03-01 12:00:00,2026-03-01 12:02:00,,
  1,North,E1,engine,2026-03-01 08:00:00,2026-03-01 08:03:00,yes,1.0
  1,North,E2,engine,2026-03-01 08:00:10,2026-03-01 08:04:30,,2.50
  2,North,E1,engine,2026-03-01 09:00:00,,2026-03-01 09:01:00,1.2
  3,South,E3,engine,2026-03-01 22:00:00,2026-03-02 01:00:00,,10
  4,South,E3,engine,,2026-03-01 12:03:00,,0.8
  """

// Each district's trips are a second apart.
pub fn town_log() -> Text {
  var log = copy header
  for (district, count, quickest) in [
    ("Near", 100, 101),
    ("Far", 100, 201),
    ("Edge", 100, 151),
    ("Isle", 49, 1),
  ] {
    for n in 0..count { log.add(row("{district}{n}", district, quickest + n)) }
  }

  log
}

// Two districts, around the clock. Some rows tie, are canceled, or aren't an engine's.
pub fn busy_rows(seed: Int) -> List<Text> {
  var rng = random.new(seed)
  List.filled_by(900, _ => {
    id = rng.below(500)
    left = Moment.from_seconds(id % 24 * 3600 + 10 * rng.below(2))
    arrived = left + Duration.from_seconds(10 * (id % 17 + rng.below(3)))
    unit_type = ["medic", "ladder"].get(rng.below(20)) else "engine"
    canceled = if rng.below(10) == 0 { "yes" } else { "no" }
    "{id},D{id % 7 % 2},E{rng.below(3)},{unit_type},{left},{arrived},{canceled},{rng.below(5)}\n"
  })
}

// There are only a few incidents and minutes, so that rows often overlap and tie.
pub type Few = Int where 0 <= it <= 3

// With these, two trips are enough for a verdict.
pub const lenient = "--percentile 50 --confidence 50 --min-incidents 1 --resamples 100"

// Returns the words of the first line that begins with `start`, with single spaces between them.
pub fn line_of(output: Str, start: Str) -> Text {
  line = output.lines().first_where(it => it.starts_with(start)) else return "no such line"
  line.words().list().join(" ")
}

pub fn verdict_rows(output: Str) -> List<Text> {
  rows = output.split_text("\n\n").get(1) else panic("the verdicts follow the target")
  rows.lines()[1..].map(line => line.words().list().join(" "))
}
