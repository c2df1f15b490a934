// Fits the whole department's trips, and says how uncertain the lines are.
import ./clock { Day }
import ./percentiles
import ./regression { Line, Period, Point, never_cross, ticks_per_second }
import ./standards { Standard }
import ./trips { Distance, Trip }
import ./uncertainty { Estimate, Resampling }

// In each of these lists there's an item for each of the standard's percentiles.
pub type Model {
  pub readonly main: Size,                // which item is the target's
  pub readonly slopes: List<Estimate>,    // in tenths of a second for each unit of distance
  pub readonly periods: List<PeriodFit>,  // only those that have enough trips
  pub readonly farthest: Distance,        // the longest trip, past which the lines say nothing
  pub readonly varied: Size,              // how many trips the slopes rest on
}
  claim @main < @slopes.size and every fit in @periods { fit.intercepts.size == @slopes.size }

  // In the very numbers that the report prints, a higher percentile is never quicker.
  claim every fit in @periods { stays_in_order(fit.intercepts, @slopes, @farthest) }
  claim every fit in @periods { ends_are_in_order(fit.intercepts) }

pub data PeriodFit {
  period: Size,
  trip_count: Size,
  intercepts: List<Estimate>,  // in seconds
  reach: Estimate,  // how far the target's line stays within the target, up to `farthest`
}

pub table NoModel | reason: Str {
  too_few_trips   | "no period of the day has enough trips with a distance"
  one_distance    | "the distances don't vary enough"
}

// What a reader works out from a printed line, in ten-thousandths of a second.
spec fn time_at(base: Estimate, slope: Estimate, distance: Int) -> Int {
  base.value * 10_000 + slope.value * distance
}

spec fn stays_in_order(bases: [Estimate], slopes: [Estimate], farthest: Int) -> Bool {
  every j in 0..min(bases.size, slopes.size) {
    every i in 0..j {
      every distance in 0..=farthest {
        time_at(bases[i], slopes[i], distance) <= time_at(bases[j], slopes[j], distance)
      }
    }
  }
}

spec fn ends_are_in_order(bases: [Estimate]) -> Bool {
  every j in 0..bases.size {
    every i in 0..j {
      bases[i].low <= bases[j].low and bases[i].high <= bases[j].high
    }
  }
}

spec fn is_in_time(base: Estimate, slope: Estimate, target: Int, points: [Point]) -> Bool {
  every point in points { time_at(base, slope, point.distance) <= target * 10_000 }
}

// The line is in time at `reach`, and no farther. It's 0 if it's late from its base up to a trip.
spec fn is_reach(
  reach: Int,
  base: Estimate,
  slope: Estimate,
  target: Int,
  points: [Point],
  farthest: Int,
) -> Bool {
  if base.value > target and not is_in_time(base, slope, target, points) { return reach == 0 }
  0 <= reach <= farthest
    and time_at(base, slope, reach) <= target * 10_000
    and (reach == farthest or time_at(base, slope, reach + 1) > target * 10_000)
}

spec fn points_in(period: Int, all_trips: [Trip], day: Day) -> [Point] {
  all_trips.filter_map(trip => {
    if day.period_at(trip.hour) == period and trip.distance is some(distance) {
      Point { distance, seconds: trip.seconds }
    } else {
      none
    }
  })
}

spec fn away_from(usual: Int, points: [Point]) -> Int {
  points.count(point => point.distance != usual)
}

spec fn distances_vary(points: [Point], fewest: Int) -> Bool {
  every usual: Int { away_from(usual, points) >= fewest }
}

proof fn order_keeps_variety(a: [Point], b: [Point], fewest: Int) {
  require is_permutation(a, b)
  claim distances_vary(a, fewest) == distances_vary(b, fewest)
}

pub fn fit(all_trips: [Trip], day: Day, standard: Standard) -> Model {
  // There's a line for each percentile, and `main` is the target's.
  claim if succeeds {
    result.slopes.size == standard.percents().size
      and standard.percents()[result.main] == standard.percent
  }

  // A period is fitted exactly when it has enough trips with a distance, and none of them is lost.
  claim if succeeds {
    every period in 0..day.period_count() {
      result.periods.any(fit => fit.period == period)
        == (points_in(period, all_trips, day).size >= standard.fewest_incidents())
    }
  }

  claim if succeeds {
    every fit in result.periods { fit.trip_count == points_in(fit.period, all_trips, day).size }
  }

  // So the lines are in order at the distance of every trip that they were fitted to.
  claim if succeeds {
    every fit in result.periods {
      every point in points_in(fit.period, all_trips, day) { point.distance <= result.farthest }
    }
  }

  // It doesn't give up if any period has enough trips, and enough away from any one distance.
  claim every period in 0..day.period_count() {
    spec points = points_in(period, all_trips, day)
    spec fewest_varied = standard.resampling.fewest_incidents(standard.percent)
    if points.size >= standard.fewest_incidents() and distances_vary(points, fewest_varied) {
      succeeds
    }
  }

  // Each period's reach is that of the line that's printed beside it.
  claim if succeeds {
    every fit in result.periods {
      spec (base, slope) = (fit.intercepts[result.main], result.slopes[result.main])
      spec points = points_in(fit.period, all_trips, day)
      is_reach(fit.reach.value, base, slope, standard.seconds, points, result.farthest)
    }
  }

  // If a line is in time at every one of its period's trips, none of them is out of reach.
  claim if succeeds {
    every fit in result.periods {
      spec (base, slope) = (fit.intercepts[result.main], result.slopes[result.main])
      spec points = points_in(fit.period, all_trips, day)
      if is_in_time(base, slope, standard.seconds, points) {
        every point in points { point.distance <= fit.reach.value }
      }
    }
  }

  by_period = points_by_period(all_trips, day)
  fewest = standard.fewest_incidents()
  fitted = List.filled_by(by_period.size, i => i).filter(i => by_period[i].size >= fewest)
  periods: List<Period> = fitted.map(i => by_period[i])
  if periods.is_empty() { fail NoModel.too_few_trips }
  varied = count_varied(periods)
  if varied < standard.resampling.fewest_incidents(standard.percent) {
    prove every period in 0..day.period_count() {
      by_period[period].size < fewest
        or not distances_vary(points_in(period, all_trips, day), varied + 1)
    } by {
      order_keeps_variety(by_period[period], points_in(period, all_trips, day), varied + 1)
    }

    fail NoModel.one_distance
  }

  farthest = farthest_of(periods)
  fits = fit_with_resamples(periods, farthest, standard)
  Model {
    main: fits.main,
    slopes: fits.slopes(),
    periods: List.filled_by(periods.size, i => PeriodFit {
      period: fitted[i],
      trip_count: periods[i].size,
      intercepts: fits.intercepts(i),
      reach: fits.reach(i, periods[i], standard.seconds),
    }),
    farthest,
    varied,
  }
}

// A slope rests on the trips that aren't at their period's median distance. If those are too few to
// bound a percentile, every resample leans on the same few, and the interval is far too narrow.
fn count_varied(periods: [Period]) -> Size {
  claim every points in periods { not distances_vary(points, result + 1) }

  var varied: Size = 0
  for points in periods {
    usual = percentiles.of(points.map(point => Int(point.distance)), 50)
    varied += points.count(point => point.distance != usual)
    prove away_from(usual, points) <= varied
  }

  varied
}

fn farthest_of(periods: [Period]) -> Distance {
  claim every points in periods {
    every point in points { point.distance <= result }
  }

  claim any points in periods {
    any point in points { point.distance == result }
  }

  periods.flat_map(points => points.map(point => point.distance)).max()
    else panic("a period has trips")
}

// The points are sorted, so that the order of the logs can't change what a resample draws.
fn points_by_period(all_trips: [Trip], day: Day) -> List<List<Point>> {
  claim result.size == day.period_count()
  claim every period, points in result { is_permutation(points, points_in(period, all_trips, day)) }

  var by_period = List.filled(day.period_count(), List<Point>())
  for at, trip in all_trips {
    invariant every period, points in by_period {
      points == points_in(period, all_trips[..at], day)
    }

    if trip.distance is some(distance) {
      by_period[day.period_at(trip.hour)].push(Point { distance, seconds: trip.seconds })
    }
  }

  for edit points in by_period { points.sort_by(point => (point.distance, point.seconds)) }
  by_period
}

// The lines for the trips as they are, and for each resample. `main` is the target's percentile.
type Fits {
  lines: List<Line>,
  farthest: Distance,
  main: Size,
  resampled: List<List<Line>>,
  resampling: Resampling,
}
  claim never_cross(@lines, @farthest)
  claim every lines in @resampled { lines.size == @lines.size and never_cross(lines, @farthest) }

// A point is a whole incident. They're drawn within each period, so that none is left empty.
fn fit_with_resamples(periods: [Period], farthest: Distance, standard: Standard) -> Fits {
  claim result.farthest == farthest and result.lines.size == standard.percents().size
  claim result.main < result.lines.size and standard.percents()[result.main] == standard.percent
  claim every line in result.lines { line.intercepts.size == periods.size }
  claim result.resampling == standard.resampling
  claim result.resampled.size == standard.resampling.resamples

  percents = standard.percents()
  main = percents.find(standard.percent) else panic("the target's percentile is reported")
  lines = regression.fit_all(periods, percents, main, farthest, List.filled(percents.size, 0))
  slopes = lines.map(line => line.slope)
  resampled = standard.resampling.repeat((edit rng) => {
    drawn: List<Period> = periods.map(points => uncertainty.resample(points, edit rng))
    regression.fit_all(drawn, percents, main, farthest, slopes)
  })

  Fits { lines, farthest, main, resampled, resampling: standard.resampling }
}

fn Fits.estimate(self, which: Size, measure: pure fn(Line) -> Int) -> Estimate {
  @resampling.estimate(measure(@lines[which]), @resampled.map(lines => measure(lines[which])))
}

fn Fits.slopes(self) -> List<Estimate> {
  claim result.size == @lines.size
    and every i in 0..result.size { result[i].value == @lines[i].slope }

  List.filled_by(@lines.size, i => @estimate(i, line => line.slope))
}

fn Fits.intercepts(self, period: Size) -> List<Estimate> {
  claim result.size == @lines.size
    and every i in 0..result.size { result[i].value == @lines[i].intercepts[period] }
  claim if every line in @lines { period < line.intercepts.size } {
    stays_in_order(result, @slopes(), @farthest)
  } by {
    prove every distance in 0..=@farthest {
      every j in 0..@lines.size {
        every i in 0..j {
          @lines[i].intercepts[period] * 10_000 + @lines[i].slope * distance
            <= @lines[j].intercepts[period] * 10_000 + @lines[j].slope * distance
        }
      }
    } by {
      regression.higher_is_never_quicker(@lines, @farthest, period, distance)
    }
  }

  claim ends_are_in_order(result) by {
    prove every j in 0..result.size {
      every i in 0..j {
        result[i].low <= result[j].low and result[i].high <= result[j].high
      }
    } by {
      uncertainty.intervals_keep_order(
        @resampling,
        @lines[i].intercepts[period],
        @lines[j].intercepts[period],
        @resampled.map(lines => lines[i].intercepts[period]),
        @resampled.map(lines => lines[j].intercepts[period]),
      )
    }
  }

  List.filled_by(@lines.size, i => @estimate(i, line => line.intercepts[period]))
}

fn Fits.reach(self, period: Size, points: [Point], target: Int) -> Estimate {
  claim if @intercepts(period) returns bases and @slopes() returns slopes {
    if every point in points { point.distance <= @farthest } {
      is_reach(result.value, bases[@main], slopes[@main], target, points, @farthest)
    }
  }

  nearest = points.map(point => point.distance).min() else panic("a period has trips")
  @estimate(@main, line => reach(line, period, target, nearest, @farthest))
}

// The line isn't followed past the farthest trip, since nothing is known out there. Nor does it
// matter that a falling line is late before the nearest one.
fn reach(line: Line, period: Size, target: Int, nearest: Distance, farthest: Distance) -> Distance {
  spare = i128(target) * ticks_per_second - line.ticks_at(period, 0)
  if spare < 0 and spare < i128(line.slope) * nearest { return 0 }
  if spare >= i128(line.slope) * farthest { farthest } else { Int(spare / line.slope) }
}
