// Works out what a bad row means for its incident's other rows, and they for it.
import ./cancellations { Start, reread, start_of }
import ./trips { Cancellation, Run }

// In the hour that repeats, either reading of an en route time will do.
spec fn may_start(run: Run, start: Start) -> Bool {
  start_of(run) == start or (reread(run) is some(moved) and start_of(moved) == start)
}

spec fn is_same_run(a: Run, b: Run) -> Bool {
  (start_of(a) is some(start) and may_start(b, start))
    or (reread(a) is some(moved) and start_of(moved) is some(other) and may_start(b, other))
}

// Had `other` been readable, it might have shown that this run was canceled on the way.
pub spec fn may_call_off(other: Run, run: Run) -> Bool {
  (other.may_be_canceled and is_same_run(run, other))
    or (other.has_bad_start
      and other.unit == run.unit
      and start_of(run) is not none
      and (other.may_be_canceled or may_stop(other.cancellation, run)))
}

spec fn may_be_called_off(run: Run, runs: [Run]) -> Bool {
  any other in runs { may_call_off(other, run) }
}

spec fn arrives_elsewhere(run: Run, runs: [Run]) -> Bool {
  run.has_bad_arrival and any other in runs {
    other.arrived is not none and not other.has_bad_arrival and is_same_run(run, other)
  }
}

// Marks each row whose run a bad row may cancel, so that it gives no trip.
pub fn mark_possible_cancellations(take runs: List<Run>) -> List<Run> {
  // No row is lost, and nothing else about it changes.
  spec rows = old runs
  claim result.size == rows.size
  claim every i, run in rows {
    result[i] == Run { ..run, may_be_canceled: run.may_be_canceled or may_be_called_off(run, rows) }
  }

  // Without a bad cell, nothing changes at all.
  claim if rows.all(run => not run.rests_on_bad_cell()) { result == rows }

  if not runs.any(run => run.rests_on_bad_cell()) { return runs }
  unsure = starts_of(runs.filter(run => run.may_be_canceled))
  strays = earliest_by_unit(runs.filter(run => run.has_bad_start))
  runs.map(run => Run {
    ..run,
    may_be_canceled: run.may_be_canceled or has_run(unsure, run) or may_cancel(strays, run),
  })
}

// A bad arrival is dropped if another row of its run gives the arrival.
pub fn drop_replaced_arrivals(take runs: List<Run>) -> List<Run> {
  // No row is lost, and nothing else about it changes.
  spec rows = old runs
  claim result.size == rows.size
  claim every i, run in rows {
    result[i]
      == Run { ..run, arrived: if arrives_elsewhere(run, rows) { none } else { run.arrived } }
  }

  // Without a bad arrival, nothing changes at all.
  claim if rows.all(run => not run.has_bad_arrival) { result == rows }

  if not runs.any(run => run.has_bad_arrival) { return runs }
  timed = starts_of(runs.filter(run => run.arrived is not none and not run.has_bad_arrival))
  runs.map(run => Run {
    ..run,
    arrived: if run.has_bad_arrival and has_run(timed, run) { none } else { run.arrived },
  })
}

fn starts_of(runs: [Run]) -> Set<Start> {
  claim every start: Start {
    result.has(start) == any run in runs { may_start(run, start) }
  }

  var starts = Set<Start>()
  for run in runs {
    if start_of(run) is some(start) { starts.add(start) }
    if reread(run) is some(moved) and start_of(moved) is some(start) { starts.add(start) }
  }

  starts
}

fn has_run(starts: Set<Start>, run: Run) -> Bool {
  (start_of(run) is some(start) and starts.has(start))
    or (reread(run) is some(moved) and start_of(moved) is some(other) and starts.has(other))
}

// A row whose en route time is bad may belong to any of its unit's runs.
fn earliest_by_unit(runs: [Run]) -> Map<Text, Cancellation> {
  claim every run: Run {
    may_cancel(result, run)
      == (start_of(run) is not none and any other in runs {
        other.unit == run.unit and (other.may_be_canceled or may_stop(other.cancellation, run))
      })
  }

  var by_unit = Map<Text, Cancellation>()
  for run in runs {
    worst: Cancellation = if run.may_be_canceled { :on_the_way } else { run.cancellation }
    by_unit[run.unit] = cancellations.earlier(by_unit.get(run.unit) else :not_canceled, worst)
  }

  by_unit
}

fn may_cancel(by_unit: Map<Text, Cancellation>, run: Run) -> Bool {
  start_of(run) is not none
    and by_unit.get(run.unit) is some(cancellation)
    and may_stop(cancellation, run)
}

fn may_stop(cancellation: Cancellation, run: Run) -> Bool {
  cancellation.stops(run.arrived)
    or (run.other_reading is some(times) and cancellation.stops(times.arrived))
}

// Whether a row is marked doesn't depend on the order of the others, or on any that are repeated.
pub proof fn marking_ignores_order(a: [Run], b: [Run]) {
  require every run in a { b.has(run) }
  require every run in b { a.has(run) }
  claim every run in mark_possible_cancellations(a) { mark_possible_cancellations(b).has(run) }

  prove every run in a { may_be_called_off(run, a) == may_be_called_off(run, b) }
}

// Nor does whether its arrival is dropped.
pub proof fn dropping_ignores_order(a: [Run], b: [Run]) {
  require every run in a { b.has(run) }
  require every run in b { a.has(run) }
  claim every run in drop_replaced_arrivals(a) { drop_replaced_arrivals(b).has(run) }

  prove every run in a { arrives_elsewhere(run, a) == arrives_elsewhere(run, b) }
}
