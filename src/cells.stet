// Reads the times, cancellation and distance in an engine's row. A cell is bad if it can't be read.
import time { Date }
import zone
import ./exports { Mistake, Row }
import ./stamps { Stamp }
import ./trips { Cancellation, Distance, Reading, Run }

pub data Reader {
  local: zone.Zone?,
  keeps_going: Bool,
  has_offsets: Bool? = none,  // whether the last time that was read had a UTC offset
}

// What one row says.
pub data Entry {
  run: Run,
  date: Date?,          // the earliest day of any of its times
  lacks_seconds: Bool,  // if its en route time or arrival is written with none
  complaint: Text?,     // about its first bad cell
}

spec fn is_bad_time(cell: Str) -> Bool { not cell.is_empty() and stamps.parse(cell) is none }

spec fn is_rough_time(cell: Str) -> Bool {
  stamps.parse(cell) is not none and not stamps.has_seconds(cell)
}

spec fn is_bad_recall(cell: Str) -> Bool {
  is_flag = cell.lower_ascii() is "" | "no" | "n" | "false" | "0" | "yes" | "y" | "true" | "1"
  not is_flag and stamps.parse(cell) is none
}

spec fn has_bad_time(row: Row) -> Bool {
  is_bad_time(row.en_route) or is_bad_time(row.arrived) or is_bad_recall(row.canceled)
}

spec fn is_bad_distance(cell: Str) -> Bool {
  not cell.is_empty() and not (cell.to_float() is some(number) and 0.0 <= number <= 20_000.0)
}

pub spec fn has_bad_cell(row: Row) -> Bool { has_bad_time(row) or is_bad_distance(row.distance) }

pub spec fn lacks_seconds(row: Row) -> Bool {
  is_rough_time(row.en_route) or is_rough_time(row.arrived)
}

// A bad distance is blank, and only another bad cell keeps the row from giving a trip.
pub spec fn allows_for_bad_cells(run: Run, row: Row) -> Bool {
  run.rests_on_bad_cell() == has_bad_time(row)
    and run.has_bad_start == is_bad_time(row.en_route)
    and (run.may_be_canceled or not is_bad_recall(row.canceled))
    and (run.distance is none) == (row.distance.is_empty() or is_bad_distance(row.distance))
    and (cannot_be_overtaken(run) or not is_bad_time(row.arrived))
}

// A bad arrival is never put later than its engine went en route, so no other can overtake it.
spec fn cannot_be_overtaken(run: Run) -> Bool {
  run.has_bad_arrival
    and (run.departure is none
      or (run.arrived is some(at) and run.departure is some(left) and at <= left.at))
}

pub fn Reader.read(edit self, row: Row) -> Entry {
  // A row with a bad cell stops the run, or else has a complaint. No other row has one.
  claim if succeeds { (result.complaint is not none) == has_bad_cell(row) }
  claim if succeeds and has_bad_cell(row) { @keeps_going }

  claim if succeeds { allows_for_bad_cells(result.run, row) }
  claim if succeeds { result.lacks_seconds == lacks_seconds(row) }

  var complaint: Text? = none
  en_route = @read_time("en_route", row.en_route, edit complaint)
  arrival = @read_time("arrived", row.arrived, edit complaint)
  recall = @read_recall(row.canceled, edit complaint)
  distance = @read_distance(row.distance, edit complaint)
  Entry {
    run: to_run(row.unit, en_route, arrival, recall, distance),
    date: stamps.earliest_date([en_route.stamp()?.date, arrival.stamp()?.date, recall.date()]),
    lacks_seconds: (en_route is :at(_) and not stamps.has_seconds(row.en_route))
      or (arrival is :at(_) and not stamps.has_seconds(row.arrived)),
    complaint,
  }
}

// In the hour that repeats, this takes the readings that make the trip shortest, and keeps the
// others, for when the incident's other rows are known.
fn to_run(unit: Str, en_route: Time, arrival: Time, recall: Recall, distance: Distance?) -> Run {
  start = en_route.stamp()
  may_be_canceled = is_unknown(recall, en_route)
  on_scene = if arrival is :bad { start } else { arrival.stamp() }
  arrived = on_scene?.after(start?.earlier)
  departure = start?.departure_before(arrived)
  Run {
    unit,
    departure,
    arrived,
    cancellation: if may_be_canceled { :not_canceled } else { recall.after(departure?.at) },
    distance,
    leeway: stamps.leeway(start, on_scene),
    other_reading: start?.other_departure(departure?.at, on_scene).map(left => Reading {
      left,
      arrived: on_scene?.after(left),
      cancellation: recall.after(left),
    }),
    has_bad_start: en_route is :bad,
    has_bad_arrival: arrival is :bad,
    may_be_canceled,
  }
}

// Only the en route time could say which of the repeated hours a cancellation is in.
fn is_unknown(recall: Recall, en_route: Time) -> Bool {
  recall is :bad or (en_route is :bad and recall is :at(stamp) and stamp.earlier != stamp.later)
}

// Stops the run, or else keeps the row's first complaint, which is the one that would have.
fn Reader.bad_cell(self, column: Str, cell: Str, expected: Str, edit complaint: Text?) {
  message = "{column} is \"{cell}\", but has to be {expected}"
  if not @keeps_going { fail Mistake { message } }
  if complaint is none { complaint = message }
}

// What an `en_route` or `arrived` cell says.
type Time = blank | at(Stamp) | bad

fn Time.stamp(self) -> Stamp? {
  if self is :at(stamp) { stamp } else { none }
}

fn Reader.read_time(edit self, column: Str, cell: Str, edit complaint: Text?) -> Time {
  if cell.is_empty() { return :blank }
  if stamps.parse(cell) is some(parsed) { return :at(@place(parsed)) }
  @bad_cell(column, cell, "a time such as 2026-03-01 14:05:30", edit complaint)
  :bad
}

// With no zone, a trip from a time with an offset to one without could be wrong by hours.
fn Reader.place(edit self, parsed: zone.ParsedTime) -> Stamp {
  has_offset = parsed.offset is not none
  if @local is none and @has_offsets == (not has_offset) {
    fail Mistake { message: "some times have a UTC offset and some don't, so --zone is needed" }
  }

  @has_offsets = has_offset
  stamps.place(parsed, @local)
}

// What a `canceled` cell says.
type Recall = no | yes | at(Stamp) | bad

fn Recall.after(self, departed: Moment?) -> Cancellation {
  match self {
    :no | :bad => :not_canceled
    :yes => :on_the_way
    :at(stamp) => :at(stamp.after(departed))
  }
}

fn Recall.date(self) -> Date? {
  if self is :at(stamp) { stamp.date } else { none }
}

fn Reader.read_recall(edit self, cell: Str, edit complaint: Text?) -> Recall {
  match cell.lower_ascii() {
    "" | "no" | "n" | "false" | "0" => :no
    "yes" | "y" | "true" | "1" => :yes
    else => {
      if stamps.parse(cell) is some(parsed) { return :at(@place(parsed)) }
      @bad_cell("canceled", cell, "yes, no or a time", edit complaint)
      :bad
    }
  }
}

fn Reader.read_distance(self, cell: Str, edit complaint: Text?) -> Distance? {
  if cell.is_empty() { return none }
  if cell.to_float() is some(number) and 0.0 <= number <= 20_000.0 {
    return (number * 1000.0).round().to_int() else panic("the range was checked")
  }

  @bad_cell("distance", cell, "a number from 0 to 20000", edit complaint)
  none
}
