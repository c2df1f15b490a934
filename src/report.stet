// Writes the report for people to read.
import printf
import unicode
import ./districts { District }
import ./figures { minutes, ordinal, share }
import ./logs { Incident }
import ./standards { Standard }
import ./trips { Gap }

pub fn write(incidents: [Incident], other_units: Map<Text, Int>, standard: Standard) -> Text {
  judged = districts.judge_all(incidents, standard)
  sections = [verdicts(judged, standard), accounting(incidents, other_units, standard)]
  sections.join("\n")
}

// Lays out a table whose first column, and any in `words`, hold words. The others hold numbers.
fn layout(rows: [List<Text>], words: [Int] = []) -> Text {
  alignments = List.filled_by(rows[0].size, column => {
    if column == 0 or words.has(column) { unicode.Align.left } else { unicode.Align.right }
  })

  unicode.format_table(rows, alignments)
}

fn verdicts(judged: [District], standard: Standard) -> Text {
  target =
    "Target: {standard.percent}% of calls reached within {minutes(standard.seconds)} of travel"
  var heading: List<Text> = ["District", "Incidents", "Trips", "On time"]
  for percent in standard.percents() { heading.push(ordinal(percent)) }
  heading.push("{ordinal(standard.percent)}, {standard.resampling.confidence}% interval")
  heading.push("Verdict")

  rows = [heading] + judged.map(district => verdict_row(district, standard))
  "{target}\n\n{layout(rows, words: [heading.size - 1])}"
}

fn verdict_row(district: District, standard: Standard) -> List<Text> {
  count = district.trips.size
  var row: List<Text> = [district.name, district.incident_count.with_commas(), count.with_commas()]
  finding = district.finding else {
    row.grow_by(standard.percents().size + 2, "-")
    row.push("no verdict: under {standard.fewest_incidents().with_noun("trip", "trips")}")
    return row
  }

  row.push(share(district.trips.count(trip => trip.seconds <= standard.seconds), count))
  for time in finding.times { row.push(minutes(time)) }
  row.push("{minutes(finding.estimate.low)} to {minutes(finding.estimate.high)}")
  row.push(finding.verdict.words)
  row
}

// Says what was left out, so that nothing goes missing unnoticed.
fn accounting(incidents: [Incident], other_units: Map<Text, Int>, standard: Standard) -> Text {
  trip_count = incidents.count(incident => incident.outcome is :trip(_))
  var text = "{incidents.size.with_noun("incident", "incidents")} with an engine sent gave "
    + "{trip_count.with_noun("trip", "trips")}.\n"
  for gap in Gap.all {
    count = incidents.count(incident => incident.outcome == :gap(gap))
    if count > 0 {
      text.add("  {count.with_commas()} gave none, as {gap.reason}.\n")
    }
  }

  if not other_units.is_empty() {
    kinds = other_units.keys().sorted().map(kind => {
      "\"{printf.replace_control_chars(kind)}\" ({other_units[kind].with_commas()})"
    })

    text.add("Rows for other types of unit were passed over: {kinds.join(", ")}.\n")
  }

  resampling = standard.resampling
  text
    + "Intervals use {resampling.resamples.with_commas()} resamples, with seed {resampling.seed}.\n"
}
