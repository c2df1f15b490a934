// Chooses incidents by their dates. An incident is kept or left out whole.
import time { Date }
import ./logs { Incident }

// Both ends are included. With neither, even an incident with no date is kept.
pub data Dates { from: Date? = none, to: Date? = none }

pub type Place = kept | outside | undated

pub fn Dates.place(self, date: Date?) -> Place {
  claim (result == :undated) == (date is none and self != Dates {})
  claim (result == :outside) == (date is some(day) and not @covers(day))

  day = date else return if self == Dates {} { :kept } else { :undated }
  is_outside = (@from is some(first) and day < first) or (@to is some(last) and last < day)
  if is_outside { :outside } else { :kept }
}

spec fn Dates.covers(self, day: Date) -> Bool { (@from else day) <= day <= (@to else day) }

pub data Selection {
  kept: List<Incident>,
  other_districts: Set<Text>,  // those to list even if none of their incidents is kept
  outside: Size,
  undated: Size,
}

pub fn Dates.select(self, take incidents: List<Incident>, other_districts: Set<Text>) -> Selection {
  // Every incident is in exactly one place, and one that's kept is just as it was.
  spec all = old incidents
  claim result.kept == all.filter(incident => @place(incident.date) == :kept)
  claim result.outside == all.count(incident => @place(incident.date) == :outside)
  claim result.undated == all.count(incident => @place(incident.date) == :undated)
  claim result.kept.size + result.outside + result.undated == all.size

  // No district is lost with its incidents, and none is made up.
  claim every name: Text {
    result.other_districts.has(name)
      == (other_districts.has(name)
        or any incident in all { incident.district == name and @place(incident.date) != :kept })
  }

  var names = copy other_districts
  for incident in incidents {
    if @place(incident.date) != :kept { names.add(incident.district) }
  }

  outside = incidents.count(incident => @place(incident.date) == :outside)
  undated = incidents.count(incident => @place(incident.date) == :undated)
  incidents.retain(incident => @place(incident.date) == :kept)
  Selection { kept: incidents, other_districts: names, outside, undated }
}
