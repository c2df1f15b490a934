pub fn second(n: Int) -> Moment { Moment.from_seconds(n) }

pub fn engine(
  unit: Str,
  left: Int?,
  arrived: Int?,
  cancellation: Cancellation = :not_canceled,
) -> Run {
  departure = left.map(n => Departure { at: second(n), hour: 9 })
  Run { unit, departure, arrived: arrived.map(n => second(n)), cancellation, distance: 1500 }
}

fn trip_of(unit: Str, seconds: Seconds) -> Outcome {
  :trip(Trip { unit, seconds, hour: 9, distance: 1500 })
}

test "the first engine to arrive counts, and not the first to leave or the quickest" {
  runs = [engine("E1", 0, 400), engine("E2", 50, 350), engine("E3", 300, 360)]
  expect first_engine(runs) == trip_of("E2", 300)
}

test "an engine that's canceled on the way doesn't count, even with an arrival time" {
  canceled = engine("E1", 0, 100, each(:on_the_way, :at(second(60)), :at(second(100))))
  expect first_engine([canceled]) == :gap(:canceled)
  expect first_engine([canceled, engine("E2", 0, 300)]) == trip_of("E2", 300)
}

test "an engine that's canceled after it arrives counts" {
  expect first_engine([engine("E1", 0, 100, :at(second(101)))]) == trip_of("E1", 100)
}

test "a trip counts however quick or slow it is" {
  seconds = each(0, 3600, 86_400, 250_000_000_000)
  expect first_engine([engine("E1", 0, seconds)]) == trip_of("E1", seconds)
}

test "a fraction of a second rounds up" {
  expect first_engine([Run { ..engine("E1", 0, 0), arrived: second(240) + 1ms }])
    == trip_of("E1", 241)
}

test "the second engine doesn't stand in for a first that can't be timed" {
  expect first_engine([engine("E1", none, 100), engine("E2", 0, 300)]) == :gap(:untimed)
  expect first_engine([engine("E1", 101, 100), engine("E2", 0, 300)]) == :gap(:untimed)
}

test "an engine with no arrival is passed over" {
  expect first_engine([engine("E1", 0, none)]) == :gap(:no_arrival)
  expect first_engine([engine("E1", 0, none), engine("E2", 0, 300)]) == trip_of("E2", 300)
}

test "a tie goes to the slower trip" {
  runs = [engine("E1", none, 300), engine("E2", 10, 300), engine("E3", 90, 300)]
  expect first_engine(runs) == trip_of("E2", 290)
}

test "a bad row gives no trip, and the second engine doesn't stand in for it" {
  bad = each(
    Run { ..engine("E1", none, 100), has_bad_start: true },
    Run { ..engine("E1", 100, 100), has_bad_arrival: true },
    Run { ..engine("E1", 0, 100), may_be_canceled: true },
  )
  expect first_engine([bad]) == :gap(:bad_row)
  expect first_engine([bad, engine("E2", 0, 101)]) == :gap(:bad_row)
  expect first_engine([bad, engine("E2", 0, 100)])
    == if bad.has_bad_start { :gap(:bad_row) } else { trip_of("E2", 100) }

  canceled = Run { ..bad, cancellation: :on_the_way }
  expect first_engine([canceled]) == :gap(:bad_row)
  expect first_engine([canceled, engine("E2", 0, 300)]) == trip_of("E2", 300)
}

test "a bad row that ties costs the trip only if it may be slower than every sound one" {
  sound = [engine("E2", 50, 100), engine("E3", 10, 100)]
  (left, outcome) = each<(Int?, Outcome)>(
    (9, :gap(:bad_row)),
    (10, trip_of("E3", 90)),
    (101, trip_of("E3", 90)),
    (none, trip_of("E3", 90)),
  )
  bad = Run { ..engine("E1", left, 100), may_be_canceled: true }
  expect first_engine([sound[0], bad, sound[1]]) == outcome
}

test "with no en route time, a bad arrival may have come before any other" {
  bad = Run { ..engine("E1", none, none), has_bad_arrival: true }
  other = engine("E2", 0, 300)
  expect first_engine([Run { ..bad, cancellation: each(:not_canceled, :at(second(0))) }, other])
    == :gap(:bad_row)
  expect first_engine([Run { ..bad, cancellation: :on_the_way }, other]) == trip_of("E2", 300)
}

// There are only a few moments, so that ties are common.
type Tick = Int where 0 <= it <= 3

test "the order of the runs doesn't matter" (rows: List<(Tick, Tick?, Tick?, Tick?)>) {
  runs = rows.map(((unit, left, arrived, canceled)) => {
    cancellation: Cancellation = if canceled is some(n) { :at(second(n)) } else { :not_canceled }
    engine("E{unit}", left, arrived, cancellation)
  })

  expect first_engine(runs) == first_engine(runs.reversed())
}
