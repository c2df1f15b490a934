// Gathers the engines' rows of one incident, and works out what became of it.
import time { Date }
import ./bad_cells
import ./cancellations
import ./repeated_hour
import ./stamps
import ./trips { Outcome, Run }

pub type Response {
  pub readonly district: Text,
  pub readonly runs: List<Run> = [],
  pub readonly date: Date? = none,
  pub readonly lacks_seconds: Bool = false,
  starts: Span? = none,
}
  // Calls that are more than 30 days apart are never taken for one incident.
  claim every one in @runs {
    every other in @runs { not is_long_after(one, other) }
  }

  // `starts` reaches just from the earliest of its runs to the latest.
  claim every run in @runs {
    if run.departure is some(left) { @starts is some(span) and span.first <= left.at <= span.last }
  }

  claim if @starts is some(span) {
    @runs.any(run => run.departure?.at == span.first)
      and @runs.any(run => run.departure?.at == span.last)
  }

data Span { first: Moment, last: Moment }

spec fn is_long_after(one: Run, other: Run) -> Bool {
  one.departure is some(later) and other.departure is some(earlier) and later.at - earlier.at > 720h
}

pub const max_days_apart = 30

pub fn Response.new(take district: Text) -> Response { Response { district } }

// Returns false if the run set out too long before or after another to be part of this incident.
pub fn Response.add(edit self, take run: Run, date: Date?, lacks_seconds: Bool) -> Bool {
  spec added = old run
  spec before = old @runs
  claim result != before.any(other => is_long_after(added, other) or is_long_after(other, added))
  claim @runs == if result { before + [added] } else { before }

  if run.departure?.at is some(at) {
    span = Span { first: min(at, @starts?.first else at), last: max(at, @starts?.last else at) }
    if span.last - span.first > 24h * max_days_apart { return false }
    @starts = span
  }

  @runs.push(run)
  @date = stamps.earliest_date([@date, date])
  @lacks_seconds = @lacks_seconds or lacks_seconds
  true
}

// Lets each row bear on the others of its run. This comes before the repeated hour is settled,
// since that may put a run's rows in different hours.
fn reconcile(runs: [Run]) -> List<Run> {
  canceled = cancellations.cancel_whole_runs(runs)
  bad_cells.drop_replaced_arrivals(bad_cells.mark_possible_cancellations(canceled))
}

pub fn outcome(runs: [Run]) -> Outcome {
  spec settled = repeated_hour.settle(reconcile(runs))
  claim result == trips.first_engine(settled)

  // A trip is never that of a run that any of its rows shows was canceled on the way, or might
  // have if it could be read. Nor is it that of a bad row.
  claim if result is :trip(trip) {
    any i, run in runs {
      trips.made(settled[i], trip)
        and not trips.was_called_off(run)
        and not cancellations.is_called_off(run, runs)
        and not run.rests_on_bad_cell()
        and every other in runs { not bad_cells.may_call_off(other, run) }
    }
  }

  trips.first_engine(repeated_hour.settle(reconcile(runs)))
}

// Neither the order of an incident's rows nor a repeated row can change its outcome.
pub proof fn order_is_ignored(a: [Run], b: [Run]) {
  require every run in a { b.has(run) }
  require every run in b { a.has(run) }
  claim outcome(a) == outcome(b)

  reconciling_ignores_order(a, b)
  reconciling_ignores_order(b, a)
  repeated_hour.order_is_ignored(reconcile(a), reconcile(b))
}

proof fn reconciling_ignores_order(a: [Run], b: [Run]) {
  require every run in a { b.has(run) }
  require every run in b { a.has(run) }
  claim every run in reconcile(a) { reconcile(b).has(run) }

  spec (one, other) = (cancellations.cancel_whole_runs(a), cancellations.cancel_whole_runs(b))
  bad_cells.marking_ignores_order(one, other)
  bad_cells.marking_ignores_order(other, one)
  bad_cells.dropping_ignores_order(
    bad_cells.mark_possible_cancellations(one),
    bad_cells.mark_possible_cancellations(other),
  )
}
