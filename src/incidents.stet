// What the logs say became of each incident. The verdicts, dates and reports all start from these.
import time { Date }
import ./trips { Outcome, Trip }

pub data Incident {
  id: Text,
  district: Text,
  outcome: Outcome,
  date: Date? = none,  // the earliest day of any time on its engines' rows, even a canceled one's
  lacks_seconds: Bool = false,  // if any of those rows has an en route time or arrival with none
}

// All that a report is told about the logs.
pub data Logged {
  incidents: List<Incident>,
  other_unit_districts: Set<Text>,  // those that are named by rows for other types of unit
  row_counts: RowCounts,
}

pub data RowCounts {
  bad: Size,                    // the engines' rows that have a bad cell
  other_units: Map<Text, Int>,  // the rows that were passed over, by type
}

pub fn trips_of(incidents: [Incident]) -> List<Trip> {
  claim result.size == incidents.count(incident => incident.outcome is :trip(_))
  claim every incident in incidents {
    if incident.outcome is :trip(trip) { result.has(trip) }
  }

  incidents.filter_map(incident => if incident.outcome is :trip(trip) { trip } else { none })
}
