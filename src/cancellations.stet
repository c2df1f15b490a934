// Overlapping exports can give a run several rows, which have the same unit and en route time. A
// cancellation on any of them holds for each.
import ./trips { Cancellation, Departure, Run }

// `other` is a row of the same run, and its cancellation doesn't come after this row's arrival.
spec fn calls_off(other: Run, run: Run) -> Bool {
  not run.unit.is_empty()
    and other.unit == run.unit
    and run.departure is some(departure)
    and other.departure?.at == departure.at
    and other.cancellation is not :not_canceled
    and not (other.cancellation is :at(canceled) and run.arrived is some(at) and at < canceled)
}

// In the hour that repeats, the other row is read to suit this one. This one is only reread if the
// other has no second reading.
pub spec fn is_called_off(run: Run, runs: [Run]) -> Bool {
  any other in runs {
    calls_off(other, run) or match reread(other) {
      some(moved) => calls_off(moved, run)
      none => reread(run) is some(moved) and calls_off(other, moved)
    }
  }
}

pub fn cancel_whole_runs(runs: [Run]) -> List<Run> {
  // No row is lost, and none is changed unless a row of its own run cancels it.
  claim result.size == runs.size
  claim every i, run in runs {
    result[i]
      == if is_called_off(run, runs) { Run { ..run, cancellation: :on_the_way } } else { run }
  }

  canceled = runs.filter(run => run.cancellation is not :not_canceled)
  certain = earliest_by_start(canceled.filter(run => run.other_reading is none))
  possible = earliest_by_start(canceled + runs.filter_map(run => reread(run)))
  runs.map(run => {
    is_canceled = cancels(possible, run) or (reread(run) is some(moved) and cancels(certain, moved))
    if is_canceled { Run { ..run, cancellation: :on_the_way } } else { run }
  })
}

pub fn reread(run: Run) -> Run? {
  // It's the same engine, with all the times of its other reading.
  claim (result is none) == (run.other_reading is none or run.departure is none)
  claim if result is some(moved) and run.other_reading is some(times) {
    moved.unit == run.unit
      and moved.departure?.at == times.left
      and moved.arrived == times.arrived
      and moved.cancellation == times.cancellation
  }

  other = try run.other_reading
  departure = Departure { ..try run.departure, at: other.left }
  Run { ..run, departure, arrived: other.arrived, cancellation: other.cancellation }
}

pub data Start { unit: Text, at: Moment }

pub fn start_of(run: Run) -> Start? {
  if run.unit.is_empty() { none } else { Start { unit: run.unit, at: try run.departure?.at } }
}

// A run's earliest cancellation cancels every row that any of its others would.
fn earliest_by_start(runs: [Run]) -> Map<Start, Cancellation> {
  claim every run: Run {
    cancels(result, run) == any other in runs { calls_off(other, run) }
  }

  var by_start = Map<Start, Cancellation>()
  for run in runs {
    start = start_of(run) else continue
    by_start[start] = earlier(by_start.get(start) else :not_canceled, run.cancellation)
  }

  by_start
}

pub fn earlier(a: Cancellation, b: Cancellation) -> Cancellation {
  match (a, b) {
    (:at(first), :at(second)) => :at(min(first, second))
    (:not_canceled, _) | (_, :on_the_way) => b
    else => a
  }
}

fn cancels(by_start: Map<Start, Cancellation>, run: Run) -> Bool {
  start_of(run) is some(start)
    and by_start.get(start) is some(cancellation)
    and cancellation.stops(run.arrived)
}
