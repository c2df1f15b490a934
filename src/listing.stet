// Lists what became of each incident, so that a report can be checked against the logs.
import csv
import ./dates { Dates }
import ./figures
import ./logs { Incident }

pub fn to_csv(incidents: [Incident], chosen: Dates) -> Text {
  var writer = csv.Writer.for_people(',', line_ending: :lf)
  writer.write_row(["incident", "district", "unit", "hour", "distance", "seconds", "left_out"])
  for incident in incidents.sorted_by(incident => incident.id[..]) {
    if chosen.place(incident.date) != :kept { continue }
    cells: List<Text> = match incident.outcome {
      :trip(trip) => {
        distance = trip.distance.map(known => figures.distance(known)) else ""
        [trip.unit, "{trip.hour}", distance, "{trip.seconds}", ""]
      }
      :gap(gap) => ["", "", "", "", gap.reason]
    }

    writer.write_row([incident.id, incident.district] + cells)
  }

  writer.take_text()
}
