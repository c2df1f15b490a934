import random

fn points(pairs: [(Int, Int)]) -> Period {
  pairs.map(((distance, seconds)) => Point { distance, seconds })
}

test "trips that lie on a line give that line" {
  day = points([(1000, 100), (2000, 160), (4000, 280)])
  night = points([(500, 100), (3000, 250)])
  expect fit([day, night], each(1, 50, 90), each(0, 600, -99_999))
    == Line { slope: 600, intercepts: [40, 70] }
}

test "the slope is left alone if distance doesn't vary" {
  expect fit([points([(700, 30), (700, 10), (700, 20)])], 50) == Line { slope: 0, intercepts: [20] }
}

test "the most extreme trips don't overflow" {
  // A log's years have four digits, so its trips take less than 10,000 years.
  ages = 316_000_000_000
  extreme = points([(19_999_999, 0), (20_000_000, ages)])
  lines = fit_all([extreme], [1, 50, 99], 1, 20_000_000, [0, 0, 0])
  expect lines == List.filled(3, Line { slope: ages * 10_000, intercepts: [-ages * 19_999_999] })
}

test "the fit finds the true percentile, where the spread grows with distance" {
  var rng = random.new(3)
  periods: List<Period> = [30, 60].map(start => List.filled_by(10_000, _ => {
    distance = rng.below(5000)
    Point { distance, seconds: start + distance * (50 + rng.below(101)) / 1000 }
  }))

  // The seconds for each unit are spread evenly from 50 to 150.
  percent = each(50, 90)
  line = fit(periods, percent)
  expect (line.slope - 10 * (50 + percent)).abs() <= 25
  expect (line.intercepts[0] - 30).abs() <= 3
  expect (line.intercepts[1] - 60).abs() <= 3

  true_slope = 10 * (50 + percent)
  expect least_loss(periods, percent, line.slope, :free)
    <= model_loss(periods[0], percent, true_slope, 295_000)
      + model_loss(periods[1], percent, true_slope, 595_000)
}

// The model takes the loss from its definition, and tries every line that could be the best.
fn model_loss(period: [Point], percent: Int, slope: Int, intercept: Int) -> Int {
  period.sum(point => {
    miss = point.seconds * 10_000 - intercept - slope * point.distance
    max(percent * miss, (percent - 100) * miss)
  })
}

// The lowest of the best intercepts for a slope, in ticks, of those that `allow` leaves as they
// are.
fn model_intercept(period: [Point], percent: Int, slope: Int, allow: fn(Int) -> Int) -> Int {
  through = period.map(point => allow(point.seconds * 10_000 - slope * point.distance))
  through.min_by(intercept => (model_loss(period, percent, slope, intercept), intercept))
    else panic("a period has trips")
}

fn loss_with_slope(periods: [Period], percent: Int, slope: Int) -> Int {
  periods.sum(
    period => model_loss(period, percent, slope, model_intercept(period, percent, slope, it => it))
  )
}

// A best line passes through a trip in each period, and through two in one of them.
fn model_least_loss(periods: [Period], percent: Int) -> Int {
  var slopes: List<Int> = [0]
  for period in periods {
    for a in period {
      for b in period.filter(it => it.distance > a.distance) {
        below = ((b.seconds - a.seconds) * 10_000).floor_div(b.distance - a.distance)
        slopes.extend([below, below + 1])
      }
    }
  }

  slopes.map(slope => loss_with_slope(periods, percent, slope)).min() else panic("0 is a slope")
}

// With a small `variety`, many trips tie or line up.
fn random_periods(seed: u32, variety: Int) -> List<Period> {
  var rng = random.new(seed)
  List.filled_by(1 + rng.below(3), _ => List.filled_by(1 + rng.below(9), _ => Point {
    distance: rng.below(variety) * 7,
    seconds: rng.below(variety),
  }))
}

test "no line has less loss than the fit" (
  seed: u32,
  percent: Percent,
  guess: i32,
  has_ties: Bool,
) {
  periods = random_periods(seed, if has_ties { 4 } else { 900 })
  line = fit(periods, percent, guess)
  expect loss_with_slope(periods, percent, line.slope) == model_least_loss(periods, percent)
  expect line.intercepts == periods.map(
    period => model_intercept(period, percent, line.slope, it => it).ceil_div(10_000)
  )
}

test "lines that would cross are held apart, and the main one doesn't move" {
  // The spread narrows with distance, so the two lines would meet at 3 units.
  periods = [points([(1000, 100), (1000, 200), (2000, 175), (2000, 225)])]
  low = Line { slope: 750, intercepts: [25] }
  high = Line { slope: 250, intercepts: [175] }
  expect fit_all(periods, [10, 90], each(0, 1), 3000, [0, 0]) == [low, high]

  // Out to 7 units, the line that's held has to meet the other there instead.
  expect fit_all(periods, [10, 90], 1, 7000, [0, 0])
    == [Line { slope: 416, intercepts: [58] }, high]
  expect fit_all(periods, [10, 90], 0, 7000, [0, 0])
    == [low, Line { slope: 584, intercepts: [142] }]
}

test "lines that wouldn't cross are each the best there is" {
  periods = [
    points([100, 150, 200].flat_map(seconds => [(1000, seconds), (2000, 2 * seconds - 50)])),
  ]
  percents: List<Percent> = [10, 50, 90]
  expect fit_all(periods, percents, each(0..3), 2000, [0, 0, 0])
    == percents.map(percent => fit(periods, percent))
}

test "no nearby line on the same side beats one that's held" (
  seed: u32,
  first: Percent,
  percent: Percent,
  is_above: Bool,
) {
  periods = random_periods(seed, 30)
  main = fit(periods, first)
  held =
    fit(periods, percent, limit: if is_above { :at_least(main, 210) } else { :at_most(main, 210) })
  losses = List.filled_by(7, n => {
    slope = held.slope + n - 3
    var loss = 0
    for i, period in periods {
      near = main.intercepts[i] * 10_000
      far = near + (main.slope - slope) * 210
      intercept = model_intercept(period, percent, slope, it => {
        if is_above { max(it, max(near, far)) } else { min(it, min(near, far)) }
      })

      loss += model_loss(period, percent, slope, intercept)
    }

    loss
  })

  expect losses.min() == losses[3]
}
