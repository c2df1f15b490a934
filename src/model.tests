import random

const quick = Standard { resampling: Resampling { resamples: 100 } }

fn trip(hour: Int, distance: Distance?, seconds: Int) -> Trip {
  Trip { unit: "E1", seconds, hour, distance }
}

// Trips that take exactly `start` seconds, and then 50 for each unit, out to 6 units.
fn steady(hour: Int, start: Int, count: Size = 61) -> List<Trip> {
  List.filled_by(count, i => trip(hour, 100 * i, start + 5 * i))
}

fn exactly(value: Int) -> Estimate { Estimate { value, low: value, high: value } }

test "each period has its own intercept and reach" {
  model = fit(steady(7, 40) + steady(23, 90), Day.usual(), quick)
  expect model.slopes == List.filled(3, exactly(500)) and model.farthest == 6000
  expect model.periods == [
    PeriodFit {
      period: 0,
      trip_count: 61,
      intercepts: List.filled(3, exactly(40)),
      reach: exactly(4000),
    },
    PeriodFit {
      period: 3,
      trip_count: 61,
      intercepts: List.filled(3, exactly(90)),
      reach: exactly(3000),
    },
  ]
}

test "reach runs from nothing to the farthest trip" {
  rising = Line { slope: 500, intercepts: [40] }
  expect [39, 40, 41, 9999].map(target => reach(rising, 0, target, 0, 6000)) == [0, 0, 20, 6000]
  expect reach(Line { ..rising, slope: each(0, -5) }, 0, 40, 0, 6000) == 6000
}

test "a far village whose calls are all in time is within reach, though its line falls" {
  // The line starts at 5:00, where there are no calls, and is at 3:20 by the nearest one.
  village = List.filled_by(60, i => trip(7, 2000 + 20 * (i % 6), 200 - i % 6))
  expect fit(village, Day.usual(), quick).periods[0].reach == exactly(2100)
  expect fit(village, Day.usual(), Standard { ..quick, seconds: 199 }).periods[0].reach
    == exactly(0)
}

test "a period with too few trips is left out, and trips with no distance don't make up the number" {
  thin = steady(12, 500, 49) + [trip(12, none, 100)]
  expect fit(steady(7, 40) + thin, Day.usual(), quick) == fit(steady(7, 40), Day.usual(), quick)
  expect fit(thin, Day.usual(), quick) fails :too_few_trips
}

test "there's no line if only the time of day tells distances apart" {
  same = List.filled_by(50, i => trip(7, 1000, i)) + List.filled_by(50, i => trip(12, 2000, i))
  expect fit(same, Day.usual(), quick) fails :one_distance
}

test "one trip at another distance isn't enough for a line" {
  terminal = List.filled_by(80, i => trip(7, 2000, 150 + i % 50))
  expect fit(terminal + [trip(7, 2300, 175)], Day.usual(), quick) fails :one_distance
}

test "36 trips at other distances are just enough, in whichever periods" {
  terminal = List.filled(80, trip(7, 2000, 150)) + List.filled(80, trip(12, 3000, 210))
  others = List.filled(20, trip(7, 1000, 90)) + List.filled(16, trip(12, 4000, 270))
  expect fit(terminal + others, Day.usual(), quick).varied == 36
  expect fit(terminal + others[1..], Day.usual(), quick) fails :one_distance
}

// The 90th percentile is 130 seconds, and then 60 for each unit.
fn noisy(seed: Int, count: Size) -> List<Trip> {
  var rng = random.new(seed)
  List.filled_by(count, _ => {
    tenths = rng.below(50)
    trip(7, 100 * tenths, 40 + 6 * tenths + rng.below(101))
  })
}

test "the 95% intervals hold the true line about that often" {
  set_time_limit(120s)
  standard = Standard { ..quick, other_percents: [] }
  var slope_hits = 0, intercept_hits = 0, total_width = 0
  for seed in 0..60 {
    model = fit(noisy(seed, 200), Day.usual(), standard)
    (slope, intercept) = (model.slopes[0], model.periods[0].intercepts[0])
    slope_hits += Int(slope.low <= 600 <= slope.high)
    intercept_hits += Int(intercept.low <= 130 <= intercept.high)
    total_width += slope.high - slope.low
  }

  expect slope_hits >= 53 and intercept_hits >= 53  // 57 are expected, give or take 2.
  expect 50 <= total_width / 60 <= 75               // For many trips, theory says 58.
}

test "the ends of the intercepts' intervals don't cross either" {
  model =
    fit(noisy(each(0..5), 60), Day.usual(), Standard { ..quick, other_percents: [88, 89, 91] })
  bases = model.periods[0].intercepts
  expect bases.map(it => it.low).is_sorted() and bases.map(it => it.high).is_sorted()
}

test "a very slow trip counts, and pulls on the line no more than any slow one" {
  with_slow = fit(noisy(1, 200) + [trip(7, 2000, 3600)], Day.usual(), quick)
  expect with_slow.periods[0].trip_count == 201
  expect with_slow == fit(noisy(1, 200) + [trip(7, 2000, 86_400_000)], Day.usual(), quick)
}

test "each of many percentiles has its own line" {
  // At each distance there are five trips, and each is slower to start and slower on the road.
  fanned = List.filled_by(200, n => {
    (units, rank) = (1 + n / 5 % 4, n % 5)
    trip(7, 1000 * units, 10 * rank + units * (40 + 5 * rank))
  })

  model =
    fit(fanned, Day.usual(), Standard { ..quick, percent: 70, other_percents: [10, 30, 50, 90] })
  expect model.main == 3 and model.slopes.map(it => it.value) == [400, 450, 500, 550, 600]
  expect model.periods[0].intercepts.map(it => it.value) == [0, 10, 20, 30, 40]
}

test "the later periods of the day have their own bases and reach too" {
  all_day = steady(7, 40) + steady(12, 60, 62) + steady(17, 80, 63) + steady(2, 100, 64)
  expect fit(all_day, Day.usual(), quick).periods == List.filled_by(4, period => PeriodFit {
    period,
    trip_count: 61 + period,
    intercepts: List.filled(3, exactly(40 + 20 * period)),
    reach: exactly(4000 - 400 * period),
  })
}

// Each hour is slower than the last. A few trips take no time, take days, or have no distance.
fn around_the_clock(seed: Int, count: Size) -> List<Trip> {
  var rng = random.new(seed)
  List.filled_by(count, _ => {
    (hour, tenths) = (rng.below(24), rng.below(50))
    seconds = 5 * hour + 6 * tenths + rng.below(101)
    match rng.below(25) {
      0 => trip(hour, 100 * tenths, 0)
      1 => trip(hour, 100 * tenths, 200_000)
      2 => trip(hour, none, seconds)
      else => trip(hour, 100 * tenths, seconds)
    }
  })
}

// Turns the clock back from each trip until a period begins, and keeps those that reach `start`.
fn measured_from(start: Int, starts: [Int], all_trips: [Trip]) -> List<Point> {
  all_trips.filter_map(it => {
    var hour: Int = it.hour
    while not starts.has(hour) { hour = (hour + 23) % 24 }
    if hour == start { Point { distance: try it.distance, seconds: it.seconds } } else { none }
  })
}

type Starts = List<trips.Hour> where 1 <= it.size <= 6
type Central = Int where 20 <= it <= 80

test "in every period, the target's line is the lowest that enough of its trips are within" (
  seed: u32,
  hours: Starts,
  percent: Central,
) {
  day = Day.read(hours.map(hour => "{hour}").join(",")) else panic("they're hours")
  starts: List<Int> = Set.of(hours).keys().sorted().map(hour => Int(hour))
  all_trips = around_the_clock(seed, 200)
  model =
    fit(all_trips, day, Standard { ..quick, percent, other_percents: [10], min_incidents: 20 })
  by_period = starts.map(start => measured_from(start, starts, all_trips))
  expect model.periods.map(it => it.trip_count) == by_period.map(it => it.size).filter(n => n >= 20)

  slope = model.slopes[1].value
  for fitted in model.periods {
    points = by_period[fitted.period]
    base = fitted.intercepts[1].value
    (within_line, within_lower) =
      (count_within(points, base, slope), count_within(points, base - 1, slope))
    expect within_lower * 100 < percent * points.size <= within_line * 100
  }
}

fn count_within(points: [Point], base: Int, slope: Int) -> Int {
  points.count(point => point.seconds * 10_000 <= base * 10_000 + slope * point.distance)
}

test "every interval is the middle of its own number's resamples, at the chosen confidence" {
  resampling = Resampling { resamples: 200, confidence: each(50, 90, 99), seed: 7 }
  standard = Standard { percent: 80, other_percents: [30, 90], min_incidents: 20, resampling }
  all_trips = around_the_clock(1, 300)
  model = fit(all_trips, Day.usual(), standard)

  starts = [6, 10, 16, 20]
  periods: List<Period> = starts.map(start => {
    measured_from(start, starts, all_trips).sorted_by(it => (it.distance, it.seconds))
  })

  slopes: List<regression.Slope> = model.slopes.map(it => it.value)
  refits = resampling.repeat((edit rng) => {
    drawn: List<Period> = periods.map(points => uncertainty.resample(points, edit rng))
    regression.fit_all(drawn, [30, 80, 90], 1, 4900, slopes)
  })

  tail = 100 - resampling.confidence
  expect model.periods.size == 4 and model.farthest == 4900
  for which, slope in model.slopes {
    expect is_middle(slope, tail, refits.map(lines => lines[which].slope))
  }

  for period, fitted in model.periods {
    nearest = periods[period][0].distance
    expect is_middle(
      fitted.reach,
      tail,
      refits.map(lines => reach(lines[1], period, 240, nearest, 4900)),
    )
    for which, base in fitted.intercepts {
      expect is_middle(base, tail, refits.map(lines => lines[which].intercepts[period]))
    }
  }
}

fn is_middle(estimate: Estimate, tail: Size, resampled: [Int]) -> Bool {
  ascending = resampled.sorted()
  estimate.low == min(estimate.value, ascending[tail])
    and estimate.high == max(estimate.value, ascending.reversed()[tail])
}
