import ./trips { Outcome, engine, second }

fn outcome_of(take runs: List<Run>) -> Outcome {
  trips.first_engine(drop_replaced_arrivals(mark_possible_cancellations(runs)))
}

fn winner(take runs: List<Run>) -> Text {
  match outcome_of(runs) {
    :trip(trip) => trip.unit
    :gap(gap) => gap.name
  }
}

test "a bad cancellation keeps its run's other rows from giving a trip, and no other run's" {
  bad = Run { ..engine("E1", 0, none), may_be_canceled: true }
  expect winner([bad, engine("E1", 0, 100), engine("E2", 0, 300)]) == "bad_row"
  expect winner([bad, engine("E1", 0, 400), engine("E2", 0, 300)]) == "E2"
  expect winner([bad, engine("E1", 50, 100)]) == "E1"
  expect winner([Run { ..bad, unit: "" }, engine("", 0, 100)]) == ""
}

test "a row with a bad en route time may cancel any of its unit's runs" {
  stray = Run { ..engine("E1", none, none), has_bad_start: true }
  good = engine("E1", 0, 100)
  bad = each(
    Run { ..stray, cancellation: :on_the_way },
    Run { ..stray, cancellation: :at(second(100)) },
    Run { ..stray, has_bad_start: true, may_be_canceled: true },
  )
  expect winner([bad, stray, good]) == "bad_row"
  expect winner([bad, engine("E2", 0, 100)]) == "E2"
  expect winner([Run { ..bad, unit: "" }, engine("", 0, 100)]) == ""
  expect winner([Run { ..stray, cancellation: each(:not_canceled, :at(second(101))) }, good])
    == "E1"
}

test "another row of its run can give a bad arrival" {
  bad = Run { ..engine("E1", 0, 0), has_bad_arrival: true }
  other = engine("E2", 0, 300)
  expect winner([bad, engine("E1", 0, 100), other]) == "E1"
  expect winner([bad, engine("E1", 0, 400), other]) == "E2"
  expect winner([bad, each(bad, engine("E1", 0, none), engine("E1", 50, 100)), other]) == "bad_row"
}
