// These tests read the printed report back, and compare it with the incidents that went in.
import random
import ./incidents { Incident }
import ./percentiles { Percent }
import ./trips { Trip }
import ./uncertainty { Confidence, Resampling }

const names: List<Text> = ["East", "North", "West"]

// The districts differ in size and pace. Some trips take no time, take days, or have no distance.
fn town(seed: Int) -> List<Incident> {
  var rng = random.new(seed), incidents = List<Incident>()
  for index, district in names {
    (pace, fewest) = (2 + rng.below(8), [50, 1, 180][index])
    for n in 0..fewest + rng.below(50) {
      (hour, tenths) = (rng.below(24), rng.below(50))
      seconds = 2 * hour + pace * tenths + rng.below(60)
      trip = Trip { unit: "E1", seconds, hour, distance: 100 * tenths }
      outcome: trips.Outcome = match rng.below(30) {
        0 => :trip(Trip { ..trip, seconds: 0 })
        1 => :trip(Trip { ..trip, seconds: 200_000 })
        2 => :trip(Trip { ..trip, distance: none })
        3 => :gap(Gap.all[rng.below(Gap.all.size)])
        else => :trip(trip)
      }

      incidents.push(Incident { id: "{district}{n}", district, outcome })
    }
  }

  rng.shuffle(edit incidents)
  incidents
}

fn trips_from(incidents: [Incident], district: Str? = none) -> List<Trip> {
  var found = List<Trip>()
  for incident in incidents {
    is_wanted = district is none or district == incident.district
    if is_wanted and incident.outcome is :trip(trip) { found.push(trip) }
  }

  found
}

// With these, 25 incidents can always bound the target's percentile.
type Central = Int where 20 <= it <= 80
type Target = Int where 100 <= it <= 300
type Others = List<Percent> where it.size <= 5

data Choices { percent: Central, target: Target, others: Others, confidence: Confidence, seed: u8 }

fn Choices.settings(self) -> Settings {
  standard = Standard {
    percent: @percent,
    seconds: @target,
    other_percents: @others,
    min_incidents: 25,
    resampling: Resampling { resamples: 120, confidence: @confidence, seed: @seed },
  }

  Settings { standard, day: Day.usual(), distance_unit: "km", max_distance: 50 }
}

fn Choices.percents(self) -> List<Percent> { Set.of(@others + [@percent]).keys().sorted() }

fn report_of(take incidents: List<Incident>, settings: Settings) -> Text {
  row_counts = RowCounts { bad: 0, other_units: Map() }
  write(Logged { incidents, other_unit_districts: Set(), row_counts }, settings)
}

// Returns the lines of the table that follows `title`, with single spaces between their words.
fn table_after(title: Str, report: Str) -> List<Text> {
  rest = report.cut_text(title).1 else return []
  rest.lines()[2..]
      .split_where(line => line.is_empty())
      .first()
      .map(rows => { rows.map(row => row.words().list().join(" ")) })
    else []
}

fn model_verdict_row(name: Str, incidents: [Incident], choices: Choices) -> Text {
  times = trips_from(incidents, name).map(trip => trip.seconds).sorted()
  counts = "{name} {incidents.count(it => it.district == name)} {times.size}"
  if times.size < 25 {
    return "{counts} {"- ".repeat(choices.percents().size + 2)}no verdict: under 25 trips"
  }

  on_time = share(times.count(time => time <= choices.target), times.size)
  shown = choices.percents().map(percent => minutes(times[(percent * times.size - 1) / 100]))
  Estimate { low, high, .. } =
    choices.settings().standard.resampling.percentile(times, choices.percent)

  // Each incident in doubt is given the trip that would be worst for the verdict.
  lost = incidents.count(it => it.district == name and it.outcome == :gap(:bad_row))
  is_late = choices.target < low
  worst = (times + List.filled(lost, if is_late { 0 } else { 9999 })).sorted()
  verdict: Text = if low <= choices.target < high {
    "too close to call"
  } else if (worst[(choices.percent * worst.size - 1) / 100] > choices.target) != is_late {
    "too close to call: {lost} in doubt"
  } else if is_late {
    "misses"
  } else {
    "meets"
  }

  "{counts} {on_time} {shown.join(" ")} {minutes(low)} to {minutes(high)} {verdict}"
}

fn check_verdicts(seed: Int, choices: Choices) {
  incidents = town(seed)
  report = report_of(incidents, choices.settings())
  rows = table_after("Target:", report)
  expect rows[0].contains(" time {choices.percents().map(it => ordinal(it)).join(" ")} ")
  expect rows[1..] == names.map(name => model_verdict_row(name, incidents, choices))
  expect report.count("\nIn doubt: ") == Int(rows.any(row => row.ends_with(" in doubt")))

  trip_count = trips_from(incidents).size
  expect report.contains("\n{incidents.size} incidents with an engine sent gave {trip_count} trip")
  unmeasured = trips_from(incidents).count(trip => trip.distance is none)
  expect report.contains("but not for the lines: {unmeasured}.\n") == (unmeasured > 0)
  for gap in Gap.all {
    count = incidents.count(it => it.outcome == :gap(gap))
    expect report.contains(" {count} gave none, as {gap.reason}.") == (count > 0)
  }
}

const period_names: List<Text> = ["06:00-10:00", "10:00-16:00", "16:00-20:00", "20:00-06:00"]

fn cell(estimate: Estimate, show: fn(Int) -> Text) -> Text {
  "{show(estimate.value)} ({show(estimate.low)} to {show(estimate.high)})"
}

fn model_cells(
  estimates: [Estimate],
  count: Int,
  choices: Choices,
  show: fn(Int) -> Text,
) -> List<Text> {
  resampling = choices.settings().standard.resampling
  List.filled_by(estimates.size, i => {
    is_bounded = count >= resampling.fewest_incidents(choices.percents()[i])
    if is_bounded { cell(estimates[i], show) } else { "{show(estimates[i].value)} (too few trips)" }
  })
}

fn model_line_rows(fitted: Model, choices: Choices) -> List<Text> {
  percents = choices.percents()
  slopes = model_cells(fitted.slopes, fitted.varied, choices, n => figures.tenths(n))
  var rows: List<Text> = [
    "Trips {percents.map(it => ordinal(it)).join(" ")}",
    "Seconds per km {fitted.periods.sum(fit => fit.trip_count)} {slopes.join(" ")}",
  ]
  for fit in fitted.periods {
    bases =
      model_cells(fit.intercepts, min(fit.trip_count, fitted.varied), choices, n => minutes(n))
    rows.push("Base, {period_names[fit.period]} {fit.trip_count} {bases.join(" ")}")
  }

  rows
}

// The target's line is the same whichever other percentiles are fitted, so this fits them all.
fn model_reach_rows(name: Str, own: [Trip], settings: Settings) -> List<Text> {
  fitted = model.fit(own, settings.day, settings.standard) catch _ { return [] }
  var rows = fitted.periods.map(fit => {
    base = cell(fit.intercepts[fitted.main], n => minutes(n))
    reach = cell(fit.reach, n => {
      "{(F64(n / 10) / 100.0).to_fixed(2)}{if n == fitted.farthest { "+" } else { "" }}"
    })

    "{period_names[fit.period]} {fit.trip_count} {base} {reach}"
  })

  rows[0] = "{name} {cell(fitted.slopes[fitted.main], n => figures.tenths(n))} {rows[0]}"
  rows
}

fn check_lines(seed: Int, choices: Choices) {
  (incidents, settings) = (town(seed), choices.settings())
  report = report_of(incidents, settings)
  whole = model.fit(trips_from(incidents), settings.day, settings.standard)
  expect report.contains(", up to {figures.distance(whole.farthest)} km\n")
  expect table_after("Fitted lines", report).filter(row => not row.contains("has too few"))
    == model_line_rows(whole, choices)
  expect table_after("Reach:", report)[1..].filter(row => not row.contains("has no line"))
    == model_reach_rows("(all)", trips_from(incidents), settings)
      + names.flat_map(name => model_reach_rows(name, trips_from(incidents, name), settings))
}

test "each district's row is that of its own incidents" (seed: u32, choices: Choices) {
  check_verdicts(seed, choices)
}

test "the printed lines are those of all the trips, and of each district's" (
  seed: u32,
  choices: Choices,
) {
  check_lines(seed, choices)
}

test "with many percentiles, each is printed in its own column" {
  choices = Choices {
    percent: 70,
    target: 200,
    others: [95, 5, 69, 71, 40],
    confidence: 80,
    seed: 3,
  }

  check_verdicts(1, choices)
  check_lines(1, choices)
}

test "each period that has no line is named" {
  settings = Choices { percent: 50, target: 200, others: [], confidence: 95, seed: 1 }.settings()
  thin = each(0..4)
  incidents = town(1).filter(it => {
    it.outcome is :trip(trip) and settings.day.period_at(trip.hour) != thin
  })

  expect report_of(incidents, settings).lines().filter(line => line.contains("has too few"))
    == ["{period_names[thin]} has too few trips with a distance for a line."]
}

// The nth percentile takes 39 + n seconds, and then 60 for each km.
fn sampled(distances: [Int], edit rng: random.Rng) -> List<Incident> {
  distances.map(distance => {
    seconds = 40 + distance * 60 / 1000 + rng.below(100)
    Incident {
      id: "",
      district: "D",
      outcome: :trip(Trip { unit: "E1", seconds, hour: 7, distance }),
    }
  })
}

// Reads the ends of the row's last interval, if one is printed, in tenths or in seconds.
fn last_interval(report: Str, row: Str) -> (Int, Int)? {
  line = try report.lines().first_where(it => it.starts_with(row))
  (low, high) = (try line.cut_last('(').1).trim_suffix(")").cut_text(" to ")
  (try figure(low), try figure(try high))
}

fn figure(text: Str) -> Int? {
  if text.strip_prefix("-") is some(rest) { return -(try figure(rest)) }
  (whole, some(seconds)) = text.cut(':') else return text.replace(".", "").to_int()
  60 * (try whole.to_int()) + (try seconds.to_int())
}

test "however few trips a line rests on, a printed 95% interval seldom misses the truth" {
  set_time_limit(120s)
  (near, far) = each((80, 1), (80, 2), (80, 4), (80, 8), (80, 40), (40, 40))
  percent = each(90, 95, 99)
  standard = Standard { other_percents: [percent], resampling: Resampling { resamples: 100 } }
  settings = Settings { standard, day: Day.usual(), distance_unit: "km", max_distance: 50 }
  var rng = random.new(1), slope_misses = 0, base_misses = 0
  for _ in 0..30 {
    report =
      report_of(sampled(List.filled(near, 2000) + List.filled(far, 2500), edit rng), settings)
    if last_interval(report, "Seconds") is some((low, high)) {
      slope_misses += Int(not (low <= 600 <= high))
    }

    if last_interval(report, "Base") is some((low, high)) {
      base_misses += Int(not (low <= 39 + percent <= high))
    }
  }

  expect slope_misses <= 6 and base_misses <= 6  // At 95%, more would happen once in 1,700 tries.
}
