// Quantile regression of travel time on distance, with an intercept for each period of the day.
//
// Once the slope is chosen, each period's best intercept is simply a percentile of what the slope
// leaves unexplained. The loss that remains is convex in the slope, so a search along that one
// number finds the best line. It's all whole numbers, so ties and repeats need no tolerance.
import sorted
import ./percentiles { Percent }
import ./trips { Distance, Seconds }

// Times are counted in ticks. A slope in ticks for each thousandth of a unit of distance is then
// in tenths of a second for each unit.
pub const ticks_per_second = 10_000

// No two trips can make a steeper slope than this.
const steepest = trips.longest_seconds * ticks_per_second

pub type Slope = Int where -steepest <= it <= steepest

pub data Point { distance: Distance, seconds: Seconds }

// The trips of one period of the day.
pub type Period = List<Point> where it.size > 0

pub data Line { slope: Slope, intercepts: List<i128> }

pub fn Line.ticks_at(self, period: Size, distance: Distance) -> i128 {
  @intercepts[period] + i128(@slope) * distance
}

// Returns the line with the least loss. The search is quicker if `guess` is near its slope.
pub fn fit(periods: [Period], percent: Percent, guess: Slope = 0) -> Line {
  slope =
    minimize(guess, -steepest, steepest, tried => best_with_slope(periods, percent, tried).loss)
  best_with_slope(periods, percent, slope).line
}

data Candidate { line: Line, loss: i128 }

fn best_with_slope(periods: [Period], percent: Percent, slope: Slope) -> Candidate {
  var intercepts = List<i128>(), loss: i128 = 0
  for points in periods {
    var rests =
      points.map(point => i128(point.seconds) * ticks_per_second - i128(slope) * point.distance)
    at = percentiles.index(percent, rests.size)
    sorted.select_nth(edit rests, at, (a, b) => a < b)
    intercept = rests[at]
    intercepts.push(intercept)
    loss += pinball_loss(rests, intercept, percent)
  }

  Candidate { line: Line { slope, intercepts }, loss }
}

// At the 90th percentile, a trip above the line costs nine times as much as one below it.
fn pinball_loss(values: [i128], line: i128, percent: Percent) -> i128 {
  var above: i128 = 0, below: i128 = 0
  for value in values {
    if value > line { above += value - line } else { below += line - value }
  }

  above * percent + below * (100 - percent)
}

// Finds where a convex function is least, from `low` to `high`. It stays at `start` if nowhere is
// better.
fn minimize(start: Slope, low: Slope, high: Slope, cost: fn(Slope) -> i128) -> Slope {
  require low <= start <= high
  claim low <= result <= high

  // Nothing at or beyond `left` or `right` is better than `best`. The steps double while they
  // succeed, and after that each one halves the wider side.
  var best = start, least = cost(start), left = low - 1, right = high + 1, step = 1
  while right - left > 2 {
    invariant low - 1 <= left < best < right <= high + 1 and step >= 1

    probe = if right - best >= best - left {
      best + min(step, (right - best) / 2)
    } else {
      best - min(step, (best - left) / 2)
    }

    probed = cost(probe)
    if probed < least {
      if probe > best { left = best } else { right = best }
      step = 2 * (probe - best).abs()
      (best, least) = (probe, probed)
    } else if probe > best {
      right = probe
    } else {
      left = probe
    }
  }

  best
}
