// Lists what became of each incident, so that a report can be checked against the logs.
import csv
import ./dates { Dates }
import ./figures
import ./incidents { Incident }

pub fn to_csv(incidents: [Incident], chosen: Dates) -> Text {
  var writer = csv.Writer.for_people(',', line_ending: :lf)
  sides = chosen.sides()
  var heading: List<Text> = [
    "incident", "district", "unit", "hour", "distance", "seconds", "left_out",
  ]
  if sides is not none { heading.push("side") }
  writer.write_row(heading)
  for incident in incidents.sorted_by(incident => incident.id[..]) {
    if chosen.place(incident.date) != :kept { continue }
    var cells: List<Text> = match incident.outcome {
      :trip(trip) => {
        distance = trip.distance.map(known => figures.distance(known)) else ""
        [trip.unit, "{trip.hour}", distance, "{trip.seconds}", ""]
      }
      :gap(gap) => ["", "", "", "", gap.reason]
    }

    if sides?.earlier is some(earlier) {
      cells.push(if earlier.place(incident.date) == :kept { "before" } else { "after" })
    }

    writer.write_row([incident.id, incident.district] + cells)
  }

  writer.take_text()
}
