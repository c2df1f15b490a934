// When the clocks go back, a run may fit in either of two hours. An incident's engines set out at
// much the same time, so its other runs say which.
import ./trips { Departure, Run }

// Chooses the hours that bring the runs' starts closest together.
pub fn settle(runs: [Run]) -> List<Run> {
  // No run is lost, and each is left as it was or moved whole.
  claim result.size == runs.size
  claim every i, run in runs {
    result[i] == run or (run.leeway > 0s and result[i] == in_second_hour(run))
  }

  alarm = likeliest_alarm(runs) else return copy runs
  runs.map(run => not_before(alarm, run))
}

fn likeliest_alarm(runs: [Run]) -> Moment? {
  possible_alarms(runs).min_by(alarm => (spread(runs, alarm), alarm))
}

spec fn may_start(run: Run, at: Moment) -> Bool {
  run.leeway > 0s and (start(run) == at or start(in_second_hour(run)) == at)
}

// Lists both readings of each start that has two.
fn possible_alarms(runs: [Run]) -> List<Moment> {
  claim every at in result {
    any run in runs { may_start(run, at) }
  }

  claim every run in runs {
    every at: Moment {
      if may_start(run, at) { result.has(at) }
    }
  }

  movable = runs.filter(run => run.leeway > 0s)
  movable.filter_map(run => start(run)) + movable.filter_map(run => start(in_second_hour(run)))
}

fn spread(runs: [Run], alarm: Moment) -> Duration {
  starts = runs.filter_map(run => start(not_before(alarm, run)))
  (some(first), some(last)) = (starts.min(), starts.max()) else return 0s
  last - first
}

// An engine that never arrived can't be first, so it has no say.
fn start(run: Run) -> Moment? {
  arrived = try run.arrived
  run.departure?.at else arrived
}

fn not_before(alarm: Moment, run: Run) -> Run {
  if run.leeway > 0s and start(run) is some(at) and at < alarm { in_second_hour(run) } else { run }
}

fn in_second_hour(run: Run) -> Run {
  Run {
    ..run,
    departure: run.departure.map(left => Departure { ..left, at: left.at + run.leeway }),
    arrived: run.arrived.map(at => at + run.leeway),
    cancellation: if run.cancellation is :at(at) { :at(at + run.leeway) } else { run.cancellation },
    leeway: 0s,
  }
}

// Settling the hours doesn't let the order of an incident's rows, or a repeated row, matter.
pub proof fn order_is_ignored(a: [Run], b: [Run]) {
  require every run in a { b.has(run) }
  require every run in b { a.has(run) }
  claim trips.first_engine(settle(a)) == trips.first_engine(settle(b))

  prove every alarm: Moment { spread(a, alarm) == spread(b, alarm) }
  prove every alarm in possible_alarms(a) { possible_alarms(b).has(alarm) }
  prove likeliest_alarm(a) == likeliest_alarm(b)

  trips.order_is_ignored(settle(a), settle(b))
}
