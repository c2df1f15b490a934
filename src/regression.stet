// Quantile regression of travel time on distance, with an intercept for each period of the day.
//
// Once the slope is chosen, each period's best intercept is simply a percentile of what the slope
// leaves unexplained. The loss that remains is convex in the slope, so a search along that one
// number finds the best line. It's all whole numbers, so ties and repeats need no tolerance.
import sorted
import ./percentiles { Percent }
import ./trips { Distance, Seconds }

// Times are counted in ticks. A slope in ticks for each thousandth of a unit of distance is then
// in tenths of a second for each unit.
pub const ticks_per_second = 10_000

// No two trips can make a steeper slope than this.
const steepest = trips.longest_seconds * ticks_per_second

pub type Slope = Int where -steepest <= it <= steepest

pub data Point { distance: Distance, seconds: Seconds }

pub fn Point.ticks(self) -> Int { @seconds * ticks_per_second }

// The trips of one period of the day.
pub type Period = List<Point> where it.size > 0

pub data Line { slope: Slope, intercepts: List<i128> }

pub fn Line.ticks_at(self, period: Size, distance: Distance) -> i128 {
  @intercepts[period] + i128(@slope) * distance
}

// Lines that are fitted one at a time can cross, so a fit can be held to one side of another line.
type Limit = free | at_least(Line) | at_most(Line)

spec fn is_under(lower: Line, upper: Line) -> Bool {
  lower.slope <= upper.slope
    and lower.intercepts.size == upper.intercepts.size
    and every i in 0..lower.intercepts.size { lower.intercepts[i] <= upper.intercepts[i] }
}

pub spec fn never_cross(lines: [Line]) -> Bool {
  every j in 0..lines.size {
    every i in 0..j { is_under(lines[i], lines[j]) }
  }
}

// Fits a line for each of `percents`, which ascend. The one at `main` is the best there is. The
// others are fitted outward from it, each as the best that stays on its own side of the last. The
// search is quicker if `guesses` are near the slopes.
pub fn fit_all(periods: [Period], percents: [Percent], main: Size, guesses: [Slope]) -> List<Line> {
  require main < percents.size, guesses.size == percents.size
  claim result.size == percents.size
  claim every line in result { line.intercepts.size == periods.size }
  claim never_cross(result)

  var lines: List<Line> = [fit(periods, percents[main], guesses[main], :free)]
  for i in reverse 0..main {
    invariant lines.size == main + 1 - i and never_cross(lines)
    invariant every line in lines { line.intercepts.size == periods.size }

    lines.insert(0, fit(periods, percents[i], guesses[i], :at_most(lines[0])))
  }

  for i in main + 1..percents.size {
    invariant lines.size == i and never_cross(lines)
    invariant every line in lines { line.intercepts.size == periods.size }

    lines.push(fit(periods, percents[i], guesses[i], :at_least(lines[i - 1])))
  }

  lines
}

// At no distance, and at no time of day, is a higher percentile quicker than a lower one.
pub proof fn higher_is_never_quicker(
  lines: [Line],
  lower: Size,
  higher: Size,
  period: Size,
  distance: Distance,
) {
  require never_cross(lines), lower < higher < lines.size, period < lines[lower].intercepts.size
  claim lines[lower].ticks_at(period, distance) <= lines[higher].ticks_at(period, distance)
}

// Returns the line with the least loss that keeps to the limit.
fn fit(periods: [Period], percent: Percent, guess: Slope = 0, limit: Limit = :free) -> Line {
  claim result.intercepts.size == periods.size
  claim if limit is :at_least(other) and other.intercepts.size == periods.size {
    is_under(other, result)
  }

  claim if limit is :at_most(other) and other.intercepts.size == periods.size {
    is_under(result, other)
  }

  low = if limit is :at_least(other) { other.slope } else { -steepest }
  high = if limit is :at_most(other) { other.slope } else { steepest }
  slope = minimize(
    guess.clamp(low, high),
    low,
    high,
    tried => best_intercepts(periods, percent, tried, limit).loss,
  )
  Line { slope, intercepts: best_intercepts(periods, percent, slope, limit).intercepts }
}

fn Limit.hold(self, period: Size, intercept: i128) -> i128 {
  match self {
    :free => intercept
    :at_least(other) => max(intercept, other.intercepts[period])
    :at_most(other) => min(intercept, other.intercepts[period])
  }
}

data Candidate { intercepts: List<i128>, loss: i128 }

fn best_intercepts(periods: [Period], percent: Percent, slope: Slope, limit: Limit) -> Candidate {
  claim result.intercepts.size == periods.size
  claim every i in 0..periods.size { limit.allows(i, result.intercepts[i]) }

  var intercepts = List<i128>(), loss: i128 = 0
  for period, points in periods {
    invariant intercepts.size == period and every i in 0..period { limit.allows(i, intercepts[i]) }

    var rests = points.map(point => point.ticks() - i128(slope) * point.distance)
    at = percentiles.index(percent, rests.size)
    sorted.select_nth(edit rests, at, (a, b) => a < b)
    intercept = limit.hold(period, rests[at])
    intercepts.push(intercept)
    loss += pinball_loss(rests, intercept, percent)
  }

  Candidate { intercepts, loss }
}

spec fn Limit.allows(self, period: Size, intercept: i128) -> Bool {
  match self {
    :free => true
    :at_least(other) => other.intercepts.get(period) is some(least) and least <= intercept
    :at_most(other) => other.intercepts.get(period) is some(most) and intercept <= most
  }
}

// At the 90th percentile, a trip above the line costs nine times as much as one below it.
fn pinball_loss(values: [i128], line: i128, percent: Percent) -> i128 {
  var above: i128 = 0, below: i128 = 0
  for value in values {
    if value > line { above += value - line } else { below += line - value }
  }

  above * percent + below * (100 - percent)
}

// Finds where a convex function is least, from `low` to `high`. It stays at `start` if nowhere is
// better.
fn minimize(start: Slope, low: Slope, high: Slope, cost: fn(Slope) -> i128) -> Slope {
  require low <= start <= high
  claim low <= result <= high

  // Nothing at or beyond `left` or `right` is better than `best`. The steps double while they
  // succeed, and after that each one halves the wider side.
  var best = start, least = cost(start), left = low - 1, right = high + 1, step = 1
  while right - left > 2 {
    invariant low - 1 <= left < best < right <= high + 1 and step >= 1

    probe = if right - best >= best - left {
      best + min(step, (right - best) / 2)
    } else {
      best - min(step, (best - left) / 2)
    }

    probed = cost(probe)
    if probed < least {
      if probe > best { left = best } else { right = best }
      step = 2 * (probe - best).abs()
      (best, least) = (probe, probed)
    } else if probe > best {
      right = probe
    } else {
      left = probe
    }
  }

  best
}
