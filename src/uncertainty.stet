// Says how far an estimate might be off, by resampling whole incidents.
import parallel
import random
import sorted
import ./percentiles { Percent }

pub type Confidence = Int where 50 <= it <= 99
pub type Resamples = Int where 100 <= it <= 1_000_000

pub data Resampling { resamples: Resamples = 1000, confidence: Confidence = 95, seed: Int = 1 }

// An estimate, and the confidence interval around it.
pub data Estimate { value: Int, low: Int, high: Int } where low <= value <= high

// Calls `measure` once for each resample. Each has its own stream of random numbers, so the result
// doesn't depend on the number of cores.
pub fn Resampling.repeat<T>(self, measure: pure fn(edit random.Rng) -> T) -> List<T> {
  claim result.size == @resamples

  parallel.filled_by(@resamples, number => {
    var rng = random.stream(@seed, number)
    measure(edit rng)
  })
}

// Draws as many incidents as there are, with replacement.
pub fn resample<T: Copy + Owned>(incidents: [T], edit rng: random.Rng) -> List<T> {
  List.filled_by(incidents.size, _ => incidents[rng.below(incidents.size)])
}

// A 95% interval may leave out 2.5% of the resamples at each end.
spec fn fits_in_tail(count: Int, total: Int, confidence: Int) -> Bool {
  2 * count * 100 <= (100 - confidence) * total
}

// Gives `value` an interval that covers the middle of what the resamples gave.
pub fn Resampling.estimate(self, value: Int, resampled: [Int]) -> Estimate {
  require resampled.size > 0
  claim result.value == value

  // Each end leaves out no more of the resamples than the confidence allows.
  claim fits_in_tail(resampled.count(it => it < result.low), resampled.size, @confidence)
  claim fits_in_tail(resampled.count(it => it > result.high), resampled.size, @confidence)

  // It couldn't be any narrower, and still hold the value.
  claim result.low == value
    or not fits_in_tail(resampled.count(it => it <= result.low), resampled.size, @confidence)
  claim result.high == value
    or not fits_in_tail(resampled.count(it => it >= result.high), resampled.size, @confidence)

  ascending = resampled.sorted()
  tail = ascending.size * (100 - @confidence) / 200
  Estimate {
    value,
    low: min(value, ascending[tail]),
    high: max(value, ascending[ascending.size - 1 - tail]),
  }
}

// If one number is under another in every resample, so are both ends of its interval.
pub proof fn intervals_keep_order(
  resampling: Resampling,
  lower: Int,
  upper: Int,
  lowers: [Int],
  uppers: [Int],
) {
  require lower <= upper, 0 < lowers.size == uppers.size
  require every i in 0..lowers.size { lowers[i] <= uppers[i] }

  spec (under, over) = (resampling.estimate(lower, lowers), resampling.estimate(upper, uppers))
  claim under.low <= over.low and under.high <= over.high

  prove uppers.count(it => it <= over.low) <= lowers.count(it => it < under.low)
    or under.low <= over.low
  prove lowers.count(it => it >= under.high) <= uppers.count(it => it > over.high)
    or under.high <= over.high
}

// Estimates a percentile of all calls like these, given one value for each incident.
//
// A resample can't hold a trip that's slower than any seen, so with few incidents its interval is
// too narrow, and a district passes by luck. So the interval is widened, where needed, to the exact
// one that the binomial distribution gives.
pub fn Resampling.percentile(self, values: [Int], percent: Percent) -> Estimate {
  require values.size > 0
  claim percentiles.is_percentile(result.value, values, percent)

  ascending = values.sorted()
  at = percentiles.index(percent, values.size)
  resampled = @repeat((edit rng) => {
    var drawn = resample(ascending, edit rng)
    sorted.select_nth(edit drawn, at, (a, b) => a < b)
    drawn[at]
  })

  estimate = @estimate(percentiles.of(values, percent), resampled)
  (lowest, highest) =
    @exact_bounds(values.size, percent) else panic("the caller has at least `fewest_incidents`")
  Estimate {
    value: estimate.value,
    low: min(estimate.low, ascending[lowest]),
    high: max(estimate.high, ascending[highest]),
  }
}

// Returns the fewest incidents that can bound this percentile on both sides.
pub fn Resampling.fewest_incidents(self, percent: Percent) -> Int {
  var count = 1
  while @exact_bounds(count, percent) is none { count += 1 }
  count
}

// Returns the places, among `count` ascending values, of two that the true percentile is between.
fn Resampling.exact_bounds(self, count: Size, percent: Percent) -> (Int, Int)? {
  risk = F64(100 - @confidence) / 200.0
  below = try most_unlikely_hits(count, F64(percent) / 100.0, risk)
  above = try most_unlikely_hits(count, F64(100 - percent) / 100.0, risk)
  (below, count - 1 - above)
}

// Returns the greatest n for which n hits or fewer have a probability of at most `risk`.
fn most_unlikely_hits(tries: Size, chance: F64, risk: F64) -> Int? {
  // The first terms are too small for a float, so each term is kept as its logarithm.
  var log_term = F64(tries) * (1.0 - chance).ln(), total = 0.0, most: Int? = none
  for hits in 0..tries {
    total += log_term.exp()
    if total > risk { break }
    most = hits
    log_term += (F64(tries - hits) / F64(hits + 1) * chance / (1.0 - chance)).ln()
  }

  most
}
