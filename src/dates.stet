// Chooses incidents by their dates. An incident is kept or left out whole.
import time { Date }
import ./incidents { Incident }

// Both ends are included, and `compare` is the first day of the later side. With none of the three,
// even an incident with no date is kept.
pub data Dates { from: Date? = none, to: Date? = none, compare: Date? = none }
  where each_side_has_a_day(from, to, compare)

pub fn each_side_has_a_day(from: Date?, to: Date?, compare: Date?) -> Bool {
  day = compare else return true
  (from else Date { year: 0, month: 1, day: 1 }) < day <= (to else day)
}

pub type Place = kept | outside | undated

pub fn Dates.place(self, date: Date?) -> Place {
  claim (result == :undated) == (date is none and self != Dates {})
  claim (result == :outside) == (date is some(day) and not @covers(day))

  day = date else return if self == Dates {} { :kept } else { :undated }
  is_outside = (@from is some(first) and day < first) or (@to is some(last) and last < day)
  if is_outside { :outside } else { :kept }
}

spec fn Dates.covers(self, day: Date) -> Bool { (@from else day) <= day <= (@to else day) }

pub data Sides { earlier: Dates, later: Dates }

pub fn Dates.sides(self) -> Sides? {
  claim (result is none) == (@compare is none)

  // An incident that's kept is on just one side, by its date, and no other is on either.
  claim if result is some(sides) and @compare is some(divide) {
    every date: Date? {
      spec is_kept = @place(date) == :kept
      (sides.earlier.place(date) == :kept) == (is_kept and date is some(day) and day < divide)
        and (sides.later.place(date) == :kept)
          == (is_kept and not (date is some(day) and day < divide))
    }
  }

  first_after = try @compare
  last_before = first_after.plus_days(-1) else panic("the earlier side has a day")
  Sides {
    earlier: Dates { from: @from, to: last_before },
    later: Dates { from: first_after, to: @to },
  }
}

pub data Selection {
  kept: List<Incident>,
  also_listed: Set<Text>,  // the districts to list even if none of their incidents is kept
  outside: Size,
  undated: Size,
}

pub fn Dates.select(self, take incidents: List<Incident>, also_listed: Set<Text>) -> Selection {
  // Every incident is in exactly one place, and one that's kept is just as it was.
  spec all = old incidents
  claim result.kept == all.filter(incident => @place(incident.date) == :kept)
  claim result.outside == all.count(incident => @place(incident.date) == :outside)
  claim result.undated == all.count(incident => @place(incident.date) == :undated)
  claim result.kept.size + result.outside + result.undated == all.size

  // No district is lost with its incidents, and none is made up.
  claim every name: Text {
    result.also_listed.has(name)
      == (also_listed.has(name)
        or any incident in all { incident.district == name and @place(incident.date) != :kept })
  }

  var names = copy also_listed
  for incident in incidents {
    if @place(incident.date) != :kept { names.add(incident.district) }
  }

  outside = incidents.count(incident => @place(incident.date) == :outside)
  undated = incidents.count(incident => @place(incident.date) == :undated)
  incidents.retain(incident => @place(incident.date) == :kept)
  Selection { kept: incidents, also_listed: names, outside, undated }
}
