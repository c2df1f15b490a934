// Quantile regression of travel time on distance, with an intercept for each period of the day.
//
// Once the slope is chosen, each period's best intercept is simply a percentile of what the slope
// leaves unexplained. The loss that remains is convex in the slope, so a search along that one
// number finds the best line. It's all whole numbers, so ties and repeats need no tolerance.
import sorted
import ./percentiles { Percent }
import ./trips { Distance, Seconds }

// Times are counted in ticks. A slope in ticks for each thousandth of a unit of distance is then
// in tenths of a second for each unit.
pub const ticks_per_second = 10_000

// No two trips can make a steeper slope than this.
const steepest = trips.longest_seconds * ticks_per_second

pub type Slope = Int where -steepest <= it <= steepest

pub data Point { distance: Distance, seconds: Seconds }

// The trips of one period of the day.
pub type Period = List<Point> where it.size > 0

// The intercepts are in whole seconds, so that a line is exactly what's printed.
pub data Line { slope: Slope, intercepts: List<Int> }

pub fn Line.ticks_at(self, period: Size, distance: Distance) -> i128 {
  i128(@intercepts[period]) * ticks_per_second + i128(@slope) * distance
}

// Lines that are fitted one at a time can cross, so a fit can be held to one side of another line,
// out to some distance. Holding it any farther than the trips go would bend it for no reason.
type Limit = free | at_least(Line, Distance) | at_most(Line, Distance)

spec fn height(line: Line, period: Int, distance: Int) -> Int {
  (line.intercepts.get(period) else 0) * ticks_per_second + line.slope * distance
}

// A straight line that's under another at both ends is under it all the way.
spec fn is_under(lower: Line, upper: Line, farthest: Int) -> Bool {
  lower.intercepts.size == upper.intercepts.size and every i in 0..lower.intercepts.size {
    lower.intercepts[i] <= upper.intercepts[i]
      and height(lower, i, farthest) <= height(upper, i, farthest)
  }
}

pub spec fn never_cross(lines: [Line], farthest: Int) -> Bool {
  every j in 0..lines.size {
    every i in 0..j { is_under(lines[i], lines[j], farthest) }
  }
}

// Out to `farthest`, a higher percentile is never quicker than a lower one, at any time of day.
pub proof fn higher_is_never_quicker(
  lines: [Line],
  farthest: Distance,
  period: Size,
  distance: Distance,
) {
  require never_cross(lines, farthest), distance <= farthest
  require every line in lines { period < line.intercepts.size }
  claim every j in 0..lines.size {
    every i in 0..j {
      height(lines[i], period, distance) <= height(lines[j], period, distance)
    }
  }
}

// Fits a line for each of `percents`, which ascend. The one at `main` is the best there is. The
// others are fitted outward from it, each as the best that stays on its own side of the last. The
// search is quicker if `guesses` are near the slopes.
pub fn fit_all(
  periods: [Period],
  percents: [Percent],
  main: Size,
  farthest: Distance,
  guesses: [Slope],
) -> List<Line> {
  require main < percents.size, guesses.size == percents.size
  claim result.size == percents.size
  claim every line in result { line.intercepts.size == periods.size }
  claim never_cross(result, farthest)

  var lines: List<Line> = [fit(periods, percents[main], guesses[main], :free)]
  for i in reverse 0..main {
    invariant lines.size == main + 1 - i and never_cross(lines, farthest)

    lines.insert(0, fit(periods, percents[i], guesses[i], :at_most(lines[0], farthest)))
  }

  for i in main + 1..percents.size {
    // Staying above the last line is enough, since that one is above all the others.
    invariant lines.size == i and never_cross(lines, farthest)

    lines.push(fit(periods, percents[i], guesses[i], :at_least(lines[i - 1], farthest)))
  }

  lines
}

// Finds the line with the least loss that keeps to the limit, and rounds its intercepts.
fn fit(periods: [Period], percent: Percent, guess: Slope = 0, limit: Limit = :free) -> Line {
  claim result.intercepts.size == periods.size
  claim if limit is :at_least(other, farthest) and other.intercepts.size == periods.size {
    is_under(other, result, farthest)
  }

  claim if limit is :at_most(other, farthest) and other.intercepts.size == periods.size {
    is_under(result, other, farthest)
  }

  slope = minimize(guess, tried => least_loss(periods, percent, tried, limit))
  intercepts = List.filled_by(periods.size, period => {
    var rests = unexplained(periods[period], slope)
    limit.round(limit.hold(period, slope, select(edit rests, percent)))
  })

  Line { slope, intercepts }
}

fn least_loss(periods: [Period], percent: Percent, slope: Slope, limit: Limit) -> i128 {
  var loss: i128 = 0
  for period, points in periods {
    var rests = unexplained(points, slope)
    intercept = limit.hold(period, slope, select(edit rests, percent))
    loss += pinball_loss(rests, intercept, percent)
  }

  loss
}

fn unexplained(points: [Point], slope: Slope) -> List<i128> {
  points.map(point => point.seconds * ticks_per_second - i128(slope) * point.distance)
}

fn select(edit values: [i128], percent: Percent) -> i128 {
  at = percentiles.index(percent, values.size)
  sorted.select_nth(edit values, at, (a, b) => a < b)
  values[at]
}

// Moves an intercept, in ticks, just far enough to keep both ends of its line within the limit.
fn Limit.hold(self, period: Size, slope: Slope, intercept: i128) -> i128 {
  match self {
    :free => intercept
    :at_least(other, farthest) => {
      far_end = other.ticks_at(period, farthest) - i128(slope) * farthest
      max(intercept, max(other.ticks_at(period, 0), far_end))
    }
    :at_most(other, farthest) => {
      far_end = other.ticks_at(period, farthest) - i128(slope) * farthest
      min(intercept, min(other.ticks_at(period, 0), far_end))
    }
  }
}

// Rounds to seconds: upward as the trips' own times do, unless that's toward the limit.
fn Limit.round(self, ticks: i128) -> Int {
  raised = if self is :at_most(_, _) { ticks } else { ticks + ticks_per_second - 1 }
  Int(raised.floor_div(ticks_per_second))
}

// At the 90th percentile, a trip above the line costs nine times as much as one below it.
fn pinball_loss(values: [i128], line: i128, percent: Percent) -> i128 {
  var above: i128 = 0, below: i128 = 0
  for value in values {
    if value > line { above += value - line } else { below += line - value }
  }

  above * percent + below * (100 - percent)
}

// Finds where a convex function is least. It stays at `start` if nowhere is better.
fn minimize(start: Slope, cost: fn(Slope) -> i128) -> Slope {
  // Nothing at or beyond `left` or `right` is better than `best`. The steps double while they
  // succeed, and after that each one halves the wider side.
  var best = start, least = cost(start), left = -steepest - 1, right = steepest + 1, step = 1
  while right - left > 2 {
    probe = if right - best >= best - left {
      best + min(step, (right - best) / 2)
    } else {
      best - min(step, (best - left) / 2)
    }

    probed = cost(probe)
    if probed < least {
      if probe > best { left = best } else { right = best }
      step = 2 * (probe - best).abs()
      (best, least) = (probe, probed)
    } else if probe > best {
      right = probe
    } else {
      left = probe
    }
  }

  best
}
