// Writes the report for people to read.
import printf
import unicode
import ./changes { Change }
import ./clock { Day }
import ./dates { Dates, Selection, Sides }
import ./districts { District, Verdict }
import ./figures { minutes, ordinal, share, signed_minutes }
import ./incidents { Logged, RowCounts, trips_of }
import ./model { Model }
import ./standards { Standard }
import ./trips { Distance, Gap, MaxDistance, Trip }
import ./uncertainty { Estimate }

// The limit on distance isn't part of the standard, so that it can't reach a verdict.
pub data Settings {
  standard: Standard,
  day: Day,
  distance_unit: Text,
  max_distance: MaxDistance,
  dates: Dates = Dates {},
}

// Writes a comparison if the dates have a day to compare at, and otherwise the usual report.
pub fn write(take logged: Logged, settings: Settings) -> Text {
  spec all = old logged
  spec sides = settings.dates.sides()

  // Each table of verdicts is that of all the incidents within its dates, by the chosen standard.
  // So a side's is just what the usual report gives for that side's dates.
  claim before verdicts(shown, shown_standard, shown_dates) {
    shown_standard == settings.standard
      and shown == judge_dates(shown_dates, all, shown_standard)
      and match sides {
        some(both) => shown_dates == both.earlier or shown_dates == both.later
        none => shown_dates == settings.dates
      }
  }

  // The department's lines are those of all the kept trips within the limit.
  claim before lines(shown, _) {
    spec selected = settings.dates.select(all.incidents, all.other_unit_districts)
    spec kept = within_limit(trips_of(selected.kept), settings.max_distance)
    model.fit(kept, settings.day, settings.standard) returns whole and shown == whole
  }

  // No line, the department's or a district's, is fitted to a distance over the limit.
  claim before model.fit(given, _, _) {
    every trip in given { (trip.distance else 0) <= settings.max_distance * 1000 }
  }

  // The changes that are laid out run from the earlier side's verdicts to the later side's.
  claim before change_table(shown, _) {
    sides is some(both)
      and shown == changes.compare(
        judge_dates(both.earlier, all, settings.standard),
        judge_dates(both.later, all, settings.standard),
      )
  }

  claim before rows_left_out(shown) { shown == all.row_counts }

  match settings.dates.sides() {
    some(both) => comparison(logged, both, settings)
    none => usual_report(logged, settings)
  }
}

fn usual_report(take logged: Logged, settings: Settings) -> Text {
  standard = settings.standard
  chosen = settings.dates.select(take logged.incidents, logged.other_unit_districts)
  judged = districts.judge_all(chosen.kept, chosen.also_listed, standard)
  regression = {
    kept = within_limit(trips_of(chosen.kept), settings.max_distance)
    fitted = model.fit(kept, settings.day, standard)
    [lines(fitted, settings), reaches(fitted, judged, settings)].join("\n")
  } catch e {
    "No lines were fitted, as {e.reason}.\n"
  }

  [
    verdicts(judged, standard, settings.dates),
    regression,
    closing_lines(chosen, logged.row_counts, judged, settings),
  ].join("\n")
}

// Sets the verdicts before a day beside those from it on.
fn comparison(take logged: Logged, sides: Sides, settings: Settings) -> Text {
  standard = settings.standard
  earlier = judge_dates(sides.earlier, logged, standard)
  later = judge_dates(sides.later, logged, standard)
  chosen = settings.dates.select(take logged.incidents, logged.other_unit_districts)
  [
    verdicts(earlier, standard, sides.earlier),
    verdicts(later, standard, sides.later),
    change_table(changes.compare(earlier, later), standard),
    closing_lines(chosen, logged.row_counts, earlier + later, settings),
  ].join("\n")
}

fn judge_dates(chosen: Dates, logged: Logged, standard: Standard) -> List<District> {
  spec own = chosen.select(logged.incidents, logged.other_unit_districts)
  claim result == districts.judge_all(own.kept, own.also_listed, standard)

  side = chosen.select(logged.incidents, logged.other_unit_districts)
  districts.judge_all(side.kept, side.also_listed, standard)
}

fn within_limit(all_trips: [Trip], limit: MaxDistance) -> List<Trip> {
  // A trip at exactly the limit is kept, and so is every nearer one, however slow.
  claim result == all_trips.filter(trip => (trip.distance else 0) <= limit * 1000)

  all_trips.filter(trip => not trip.is_beyond(limit))
}

// Lays out a table whose first column, and any in `words`, hold words. The others hold numbers.
fn layout(rows: [List<Text>], words: [Int] = []) -> Text {
  alignments = List.filled_by(rows[0].size, column => {
    if column == 0 or words.has(column) { unicode.Align.left } else { unicode.Align.right }
  })

  unicode.format_table(rows, alignments)
}

fn dates_text(chosen: Dates) -> Text {
  match (chosen.from, chosen.to) {
    (some(first), some(last)) => ", from {first} to {last}"
    (some(first), none) => ", from {first}"
    (none, some(last)) => ", up to {last}"
    (none, none) => ""
  }
}

fn verdicts(judged: [District], standard: Standard, chosen: Dates) -> Text {
  target =
    "Target: {standard.percent}% of calls reached within {minutes(standard.seconds)} of travel"
  var heading: List<Text> = ["District", "Incidents", "Trips", "On time"]
  for percent in standard.percents() { heading.push(ordinal(percent)) }
  heading.push("{ordinal(standard.percent)}, {standard.resampling.confidence}% interval")
  heading.push("Verdict")

  rows = [heading] + judged.map(district => verdict_row(district, standard))
  "{target}{dates_text(chosen)}\n\n{layout(rows, words: [heading.size - 1])}"
}

fn verdict_row(district: District, standard: Standard) -> List<Text> {
  count = district.trips.size
  var row: List<Text> = [district.name, district.incident_count.with_commas(), count.with_commas()]
  finding = district.finding else {
    row.grow_by(standard.percents().size + 2, "-")
    if district.incident_count == 0 {
      row.push("no verdict: no engine was sent")
    } else {
      row.push("no verdict: under {standard.fewest_incidents().with_noun("trip", "trips")}")
    }

    return row
  }

  row.push(share(district.trips.count(trip => trip.seconds <= standard.seconds), count))
  for time in finding.times { row.push(minutes(time)) }
  row.push("{minutes(finding.estimate.low)} to {minutes(finding.estimate.high)}")
  row.push(verdict_text(finding.verdict))
  row
}

fn verdict_text(verdict: Verdict) -> Text {
  match verdict {
    :meets => "meets"
    :misses => "misses"
    :too_close => "too close to call"
    :in_doubt(count) => "too close to call: {count.with_commas()} in doubt"
  }
}

fn change_table(all_changes: [Change], standard: Standard) -> Text {
  heading: List<Text> = [
    "District",
    "Before",
    "After",
    "Change",
    "{standard.resampling.confidence}% interval",
    "Finding",
  ]
  rows = [heading] + all_changes.map(change => change_row(change))
  "Change in the {ordinal(standard.percent)} percentile\n\n{layout(rows, words: [heading.size - 1])}"
}

fn change_row(change: Change) -> List<Text> {
  shift =
    change.shift else return [change.district, "-", "-", "-", "-", "no finding: too few trips"]
  [
    change.district,
    minutes(shift.before),
    minutes(shift.after),
    signed_minutes(shift.change.value),
    "{signed_minutes(shift.change.low)} to {signed_minutes(shift.change.high)}",
    shift.trend.words,
  ]
}

fn with_interval(estimate: Estimate, show: fn(Int) -> Text) -> Text {
  "{show(estimate.value)} ({show(estimate.low)} to {show(estimate.high)})"
}

// Resampling understates the uncertainty of a percentile that its `support` trips can't bound.
fn line_cells(
  estimates: [Estimate],
  support: Size,
  standard: Standard,
  show: fn(Int) -> Text,
) -> List<Text> {
  var cells = List<Text>()
  for i, percent in standard.percents() {
    if support < standard.resampling.fewest_incidents(percent) {
      cells.push("{show(estimates[i].value)} (too few trips)")
    } else {
      cells.push(with_interval(estimates[i], show))
    }
  }

  cells
}

fn lines(fitted: Model, settings: Settings) -> Text {
  (standard, unit) = (settings.standard, settings.distance_unit)
  trip_count = fitted.periods.sum(fit => fit.trip_count)
  var rows: List<List<Text>> = [["", "Trips"], ["Seconds per {unit}", trip_count.with_commas()]]
  for percent in standard.percents() { rows[0].push(ordinal(percent)) }
  rows[1].append(line_cells(fitted.slopes, fitted.varied, standard, n => figures.tenths(n)))
  for fit in fitted.periods {
    var row: List<Text> = [
      "Base, {settings.day.period_name(fit.period)}",
      fit.trip_count.with_commas(),
    ]
    support = min(fit.trip_count, fitted.varied)
    row.append(line_cells(fit.intercepts, support, standard, n => minutes(n)))
    rows.push(row)
  }

  var text = "Fitted lines, with {standard.resampling.confidence}% intervals: "
    + "time = base + seconds per {unit} x distance, "
    + "up to {figures.distance(fitted.farthest)} {unit}\n\n{layout(rows)}"
  for period in 0..settings.day.period_count() {
    if fitted.periods.any(fit => fit.period == period) { continue }
    text.add("{settings.day.period_name(period)} has too few trips with a distance for a line.\n")
  }

  text
}

// Each district gets a line of its own, since its streets may be quicker or slower than the rest.
fn reaches(whole: Model, judged: [District], settings: Settings) -> Text {
  (standard, unit) = (settings.standard, settings.distance_unit)
  var rows: List<List<Text>> = [
    ["District", "Seconds per {unit}", "Period", "Trips", "Base", "Reach, {unit}"],
  ]
  rows.append(reach_rows("(all)", whole, settings))

  var notes = ""
  alone = Standard { ..standard, other_percents: [] }
  for district in judged {
    kept = within_limit(district.trips, settings.max_distance)
    own = model.fit(kept, settings.day, alone) catch e {
      notes.add("{printf.replace_control_chars(district.name)} has no line, as {e.reason}.\n")
      continue
    }

    rows.append(reach_rows(district.name, own, settings))
  }

  "Reach: how far an engine gets within {minutes(standard.seconds)}, "
    + "by each district's own {ordinal(standard.percent)} percentile line\n\n"
    + "{layout(rows, words: [2])}{notes}"
}

fn reach_rows(name: Str, fitted: Model, settings: Settings) -> List<List<Text>> {
  var rows: List<List<Text>> = fitted.periods.map(fit => [
    "",
    "",
    settings.day.period_name(fit.period),
    fit.trip_count.with_commas(),
    with_interval(fit.intercepts[fitted.main], n => minutes(n)),
    with_interval(fit.reach, reach => reach_text(reach, fitted.farthest)),
  ])

  rows[0][0] = name
  rows[0][1] = with_interval(fitted.slopes[fitted.main], n => figures.tenths(n))
  rows
}

// This rounds down to hundredths. A plus says that no trip went any farther.
fn reach_text(reach: Distance, farthest: Distance) -> Text {
  "{reach / 1000}.{(reach % 1000 / 10).zero_pad(2)}{if reach == farthest { "+" } else { "" }}"
}

// Says what was left out, so that nothing goes missing unnoticed. `judged` is every row of verdicts
// that's printed above.
fn closing_lines(
  chosen: Selection,
  row_counts: RowCounts,
  judged: [District],
  settings: Settings,
) -> Text {
  resampling = settings.standard.resampling
  incidents_left_out(chosen, settings)
    + rows_left_out(row_counts)
    + doubt_note(judged)
    + "Intervals use {resampling.resamples.with_commas()} resamples, with seed {resampling.seed}.\n"
}

fn incidents_left_out(chosen: Selection, settings: Settings) -> Text {
  incidents = chosen.kept
  all_trips = trips_of(incidents)
  var text = "{incidents.size.with_noun("incident", "incidents")} with an engine sent gave "
    + "{all_trips.size.with_noun("trip", "trips")}.\n"
  for gap in Gap.all {
    count = incidents.count(incident => incident.outcome == :gap(gap))
    if count > 0 {
      text.add("  {count.with_commas()} gave none, as {gap.reason}.\n")
    }
  }

  unmeasured = all_trips.count(trip => trip.distance is none)
  if unmeasured > 0 {
    text.add("Trips with no distance count for their district, but not for the lines: ")
    text.add("{unmeasured.with_commas()}.\n")
  }

  beyond = all_trips.count(trip => trip.is_beyond(settings.max_distance))
  if beyond > 0 {
    text.add("Trips over {settings.max_distance} {settings.distance_unit} ")
    text.add("count for their district, but not for the lines: {beyond.with_commas()}.\n")
  }

  if chosen.outside > 0 {
    text.add("Incidents outside the dates were left out: {chosen.outside.with_commas()}.\n")
  }

  if chosen.undated > 0 {
    text.add("Incidents with no date were left out: {chosen.undated.with_commas()}.\n")
  }

  text
}

fn rows_left_out(counts: RowCounts) -> Text {
  var text = ""
  if counts.bad > 0 {
    text.add("Rows with a cell that couldn't be read: {counts.bad.with_commas()}.\n")
  }

  if not counts.other_units.is_empty() {
    kinds = counts.other_units.keys().sorted().map(kind => {
      "\"{printf.replace_control_chars(kind)}\" ({counts.other_units[kind].with_commas()})"
    })

    text.add("Rows for other types of unit were passed over: {kinds.join(", ")}.\n")
  }

  text
}

fn doubt_note(judged: [District]) -> Str {
  if not judged.any(district => district.finding?.verdict is some(:in_doubt(_))) { return "" }
  "In doubt: a bad row cost the trip, or times without seconds leave it near the target.\n"
}
