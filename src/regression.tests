import random

fn points(pairs: [(Int, Int)]) -> Period {
  pairs.map(((distance, seconds)) => Point { distance, seconds })
}

test "trips that lie on a line give that line" {
  day = points([(1000, 100), (2000, 160), (4000, 280)])
  night = points([(500, 100), (3000, 250)])
  expect fit([day, night], each(1, 50, 90), each(0, 600, -99_999))
    == Line { slope: 600, intercepts: [400_000, 700_000] }
}

test "the slope is left alone if distance doesn't vary" {
  expect fit([points([(700, 30), (700, 10), (700, 20)])], 50)
    == Line { slope: 0, intercepts: [200_000] }
}

test "the most extreme trips don't overflow" {
  extreme = points([(19_999_999, 0), (20_000_000, trips.longest_seconds)])
  expect fit([extreme], 90).slope == steepest
}

test "the fit finds the true percentile, where the spread grows with distance" {
  var rng = random.new(3)
  periods: List<Period> = [30, 60].map(start => List.filled_by(10_000, _ => {
    distance = rng.below(5000)
    Point { distance, seconds: start + distance * (50 + rng.below(101)) / 1000 }
  }))

  // The seconds for each unit are spread evenly from 50 to 150.
  percent = each(50, 90)
  line = fit(periods, percent)
  expect (line.slope - 10 * (50 + percent)).abs() <= 25
  expect (line.intercepts[0] - 300_000).abs() <= 30_000
  expect (line.intercepts[1] - 600_000).abs() <= 30_000

  truth = Line { slope: 10 * (50 + percent), intercepts: [295_000, 595_000] }
  expect loss_of(line, periods, percent) <= loss_of(truth, periods, percent)
}

// The model takes the loss from its definition, and tries every line that could be the best.
fn model_loss(period: [Point], percent: Int, slope: Int, intercept: Int) -> Int {
  period.sum(point => {
    miss = point.seconds * 10_000 - intercept - slope * point.distance
    max(percent * miss, (percent - 100) * miss)
  })
}

fn loss_of(line: Line, periods: [Period], percent: Int) -> Int {
  var total = 0
  for i, period in periods {
    total += model_loss(period, percent, line.slope, Int(line.intercepts[i]))
  }

  total
}

// A best line passes through a trip in each period, and through two in one of them.
fn model_least_loss(periods: [Period], percent: Int) -> Int {
  var slopes: List<Int> = [0]
  for period in periods {
    for a in period {
      for b in period.filter(it => it.distance > a.distance) {
        below = ((b.seconds - a.seconds) * 10_000).floor_div(b.distance - a.distance)
        slopes.extend([below, below + 1])
      }
    }
  }

  losses = slopes.map(slope => periods.sum(period => {
    through = period.map(it => it.seconds * 10_000 - slope * it.distance)
    through.map(intercept => model_loss(period, percent, slope, intercept)).min()
      else panic("empty")
  }))

  losses.min() else panic("0 is a slope")
}

// With a small `variety`, many trips tie or line up.
fn random_periods(seed: u32, variety: Int) -> List<Period> {
  var rng = random.new(seed)
  List.filled_by(1 + rng.below(3), _ => List.filled_by(1 + rng.below(9), _ => Point {
    distance: rng.below(variety) * 7,
    seconds: rng.below(variety),
  }))
}

test "no line has less loss than the fit" (
  seed: u32,
  percent: Percent,
  guess: i32,
  has_ties: Bool,
) {
  periods = random_periods(seed, if has_ties { 4 } else { 900 })
  expect loss_of(fit(periods, percent, guess), periods, percent)
    == model_least_loss(periods, percent)
}

test "lines that would cross are held apart, and the main one doesn't move" {
  // The spread narrows with distance, so the two lines would meet at 3 units.
  periods = [points([(1000, 100), (1000, 200), (2000, 175), (2000, 225)])]
  expect fit(periods, 10) == Line { slope: 750, intercepts: [250_000] }
  expect fit(periods, 90) == Line { slope: 250, intercepts: [1_750_000] }
  expect fit_all(periods, [10, 90], 1, [0, 0])
    == [Line { slope: 250, intercepts: [750_000] }, fit(periods, 90)]
  expect fit_all(periods, [10, 90], 0, [0, 0])
    == [fit(periods, 10), Line { slope: 750, intercepts: [1_250_000] }]
}

test "lines that wouldn't cross are each the best there is" {
  periods = [
    points([100, 150, 200].flat_map(seconds => [(1000, seconds), (2000, 2 * seconds - 50)])),
  ]
  percents: List<Percent> = [10, 50, 90]
  expect fit_all(periods, percents, each(0..3), [0, 0, 0])
    == percents.map(percent => fit(periods, percent))
}

test "no nearby line on the same side beats one that's held" (
  seed: u32,
  low: Percent,
  high: Percent,
) {
  periods = random_periods(seed, 30)
  main = fit(periods, low)
  held = fit(periods, high, limit: :at_least(main))
  least = loss_of(held, periods, high)
  for slope in max(held.slope - 3, main.slope)..=held.slope + 3 {
    var loss = 0
    for i, period in periods {
      lowest = Int(main.intercepts[i])
      tried = period.map(it => max(it.seconds * 10_000 - slope * it.distance, lowest))
      loss += tried.map(intercept => model_loss(period, high, slope, intercept)).min()
        else panic("empty")
    }

    expect least <= loss
  }
}
