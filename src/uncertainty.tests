const usual = Resampling {}

test "the exact bounds are those in the published tables" {
  // The tables count from 1: the 40th and 61st of 100, and the 469th and 532nd of 1,000.
  expect usual.exact_bounds(100, 50) == (39, 60)
  expect usual.exact_bounds(1000, 50) == (468, 531)
}

test "the exact bounds of a million values are close to the normal approximation" {
  (low, high) = usual.exact_bounds(1_000_000, 90) else panic("there are plenty")
  expect (low - (900_000 - 588)).abs() <= 2 and (high - (900_000 + 588)).abs() <= 2
}

test "a more extreme percentile or a higher confidence needs more incidents" {
  expect usual.fewest_incidents(50) == 6
  expect usual.fewest_incidents(each(10, 90)) == 36  // 0.9 to the 36th is just under 2.5%.
  expect Resampling { confidence: 99 }.fewest_incidents(99) == 528
}

test "the fewest incidents are enough, and so are more" (
  percent: Percent,
  confidence: Confidence,
  more: u8,
) {
  resampling = Resampling { confidence }
  expect resampling.exact_bounds(resampling.fewest_incidents(percent) + more, percent) is not none
}

test "an interval leaves out each tail of the resamples, but never the estimate" {
  resampled = List.filled_by(1000, i => 1000 - i)
  expect usual.estimate(500, resampled) == Estimate { value: 500, low: 26, high: 975 }
  expect usual.estimate(990, resampled) == Estimate { value: 990, low: 26, high: 990 }
}

test "a resample draws whole incidents, with replacement" {
  var rng = random.new(1)
  drawn = resample(List.filled_by(1000, i => (i, -i)), edit rng)
  expect drawn.size == 1000 and drawn.all(((a, b)) => a == -b)
  expect 600 < Set.of(drawn).size < 665  // About 63.2% are distinct.
}

test "95% intervals hold the true percentile that often, even with few incidents" {
  resampling = Resampling { resamples: 100 }
  var rng = random.new(7), too_low = 0, too_high = 0
  for _ in 0..400 {
    estimate = resampling.percentile(List.filled_by(50, _ => rng.below(100_000)), 90)
    too_low += Int(estimate.high < 90_000)
    too_high += Int(estimate.low > 90_000)
  }

  // Each side may be wrong 10 times in 400, give or take 3.
  expect too_low <= 16 and too_high <= 16
}

test "an interval narrows as incidents are added" {
  estimate = Resampling { resamples: 200 }.percentile(List.filled_by(2500, i => i), 90)
  expect estimate.value == 2249
  expect 55 <= estimate.high - estimate.low <= 70  // Theory says 2 * 1.96 * 15.
}

test "the confidence says how much of each tail is left out" {
  resampled = List.filled_by(1000, i => 1000 - i)
  (confidence, low, high) = each((50, 251, 750), (80, 101, 900), (99, 6, 995))
  expect Resampling { confidence }.estimate(500, resampled) == Estimate { value: 500, low, high }
}

// Builds the binomial distribution a try at a time, and counts the outcomes in its lower tail.
fn model_tail(tries: Size, percent: Int, confidence: Int) -> Int {
  chance = F64(percent) / 100.0
  var odds: List<F64> = [1.0]
  for _ in 0..tries {
    odds = List.filled_by(odds.size + 1, hits => {
      (odds.get(hits) else 0.0) * (1.0 - chance) + (odds.get(hits - 1) else 0.0) * chance
    })
  }

  var total = 0.0
  for hits, share in odds {
    total += share
    if total > F64(100 - confidence) / 200.0 { return hits }
  }

  panic("the odds add up to 1")
}

test "a percentile's interval is the wider, at each end, of the resampled and the exact one" {
  (percent, confidence) = (each(25, 50, 90), each(50, 80, 95, 99))
  resampling = Resampling { resamples: 100, confidence, seed: each(0..6) }
  count = 60 + 7 * resampling.seed

  // Each value is its own place in the order.
  values = List.filled_by(count, i => i)
  at = (percent * count - 1) / 100
  drawn = resampling.repeat((edit rng) => resample(values, edit rng).sorted()[at]).sorted()
  tail = (100 - confidence) / 2
  expect resampling.percentile(values.reversed(), percent) == Estimate {
    value: at,
    low: min(drawn[tail], model_tail(count, percent, confidence) - 1),
    high: max(drawn[99 - tail], count - model_tail(count, 100 - percent, confidence)),
  }
}

test "no two resamples are the same, even under different seeds" {
  draws = [1, 2].flat_map(seed => Resampling { seed }.repeat((edit rng) => rng.below(1 << 60)))
  expect Set.of(draws).size == 2000
}
