// Places a log's times on one timeline, across changes of the clocks.
import time { Date }
import zone
import ./trips { Departure, Hour }

// In the hour that repeats when the clocks go back, a time with no offset has two readings.
pub data Stamp { earlier: Moment, later: Moment, date: Date, hour: Hour } where earlier <= later

pub fn parse(cell: Str) -> zone.ParsedTime? {
  // A bare date would be read as midnight.
  if cell.has(':') { zone.parse_iso8601(cell) } else { none }
}

const after_date = ascii_set("Tt ")
const in_clock = ascii_set("0123456789:")

// Says whether a time that `parse` accepts is written with its seconds. An offset has a colon too,
// and a time needn't, so this counts the digits from the end of the date to whatever follows them.
pub fn has_seconds(cell: Str) -> Bool {
  start = (cell.find_in(after_date) else return false) + 1
  cell.bytes[start..cell.skip(start, in_clock)].count(byte => byte.is_digit()) == 6
}

const utc = zone.Zone.new_utc()

// With no zone, the date and hour are those that are written, and the clocks never change.
pub fn place(parsed: zone.ParsedTime, local: read zone.Zone?) -> Stamp {
  some(known) = local else {
    :unique(moment) = parsed.moment_in(utc) else panic("UTC's clocks never change")
    written = parsed.local_time()
    return Stamp { earlier: moment, later: moment, date: written.date, hour: written.time.hour }
  }

  (earlier, later) = match parsed.moment_in(known) {
    :unique(moment) => (moment, moment)
    :ambiguous(first, second) => (first, second)
    :skipped(_, by_old_clock) => (by_old_clock, by_old_clock)
  }

  on_clock = known.to_local(earlier)
  Stamp { earlier, later, date: on_clock.date, hour: on_clock.time.hour }
}

// Of two readings, these choose the one that makes the shorter trip without going back in time.
pub fn Stamp.after(self, start: Moment?) -> Moment {
  if start is some(moment) and @earlier < moment { @later } else { @earlier }
}

pub fn Stamp.departure_before(self, end: Moment?) -> Departure {
  at = if end is some(moment) and @later <= moment { @later } else { @earlier }
  Departure { at, hour: @hour }
}

// Returns the reading that wasn't chosen, unless the engine had certainly arrived by then.
pub fn Stamp.other_departure(self, chosen: Moment?, arrived: Stamp?) -> Moment? {
  if @earlier == @later or (arrived is some(end) and @earlier <= end.later < @later) { return none }
  if chosen == @later { @earlier } else { @later }
}

// A run that fits in either of the repeated hours is put in the first. This says how much later
// the second is.
pub fn leeway(en_route: Stamp?, arrived: Stamp?) -> Duration {
  end = arrived else return 0s
  if en_route is some(start) and start.earlier == start.later { return 0s }
  end.later - end.after(en_route?.earlier)
}

pub fn earliest_date(dates: [Date?]) -> Date? {
  claim result is none or dates.has(result)
  claim every date in dates {
    if date is some(day) { result is some(first) and first <= day }
  }

  var found: Date? = none
  for date in dates {
    if date is some(day) { found = min(day, found else day) }
  }

  found
}
