// Reads dispatch logs, and gathers their rows into incidents.
import time { Date }
import unicode
import zone
import ./cancellations
import ./cells { Entry }
import ./doubts
import ./exports { Mistake, Row }
import ./incidents { Incident }
import ./repeated_hour
import ./trips { Outcome, Run }

type Response {
  district: Text,
  runs: List<Run> = [],
  date: Date? = none,
  lacks_seconds: Bool = false,
  starts: Span? = none,
}
  // Calls that are more than 30 days apart are never taken for one incident.
  claim every one in @runs {
    every other in @runs { not is_long_after(one, other) }
  }

  // `starts` reaches just from the earliest of its runs to the latest.
  claim every run in @runs {
    if run.departure is some(left) { @starts is some(span) and span.first <= left.at <= span.last }
  }

  claim if @starts is some(span) {
    @runs.any(run => run.departure?.at == span.first)
      and @runs.any(run => run.departure?.at == span.last)
  }

data Span { first: Moment, last: Moment }

spec fn is_long_after(one: Run, other: Run) -> Bool {
  one.departure is some(later) and other.departure is some(earlier) and later.at - earlier.at > 720h
}

const max_days_apart = 30

// Returns false if the run set out too long before or after another to be part of this incident.
fn Response.add_run(edit self, take run: Run) -> Bool {
  spec added = old run
  spec before = old @runs
  claim result != before.any(other => is_long_after(added, other) or is_long_after(other, added))
  claim @runs == if result { before + [added] } else { before }

  if run.departure?.at is some(at) {
    span = Span { first: min(at, @starts?.first else at), last: max(at, @starts?.last else at) }
    if span.last - span.first > 24h * max_days_apart { return false }
    @starts = span
  }

  @runs.push(run)
  true
}

// An engine's row with a bad cell, which `--keep-going` let off.
pub data BadRow { line: Int, message: Text }

// All the rows read so far. An incident's rows may be anywhere in any of the files.
pub type Dispatches {
  engine_types: List<Text>,
  reader: cells.Reader,
  responses: Map<Text, Response> = Map(),
  pub readonly other_units: Map<Text, Int> = Map(),  // the rows that were passed over, by type
  pub readonly other_districts: Set<Text> = Set(),   // the districts that those rows name
  pub readonly bad_rows: List<BadRow> = [],          // the engines' rows that have a bad cell
}

pub fn Dispatches.new(
  engine_types: [Text],
  take local: zone.Zone? = none,
  keeps_going: Bool = false,
) -> Dispatches {
  Dispatches {
    engine_types: engine_types.map(name => unicode.name_key(name)),
    reader: cells.Reader { local, keeps_going },
  }
}

pub fn Dispatches.add_file(edit self, text: Str) {
  claim (old @bad_rows).is_prefix_of(@bad_rows)

  exports.each_row(text, (row, line) => @add_row(row, line))
}

spec fn runs_of(responses: Map<Text, Response>, id: Str) -> [Run] {
  if responses.get(id) is some(response) { response.runs } else { [] }
}

fn Dispatches.add_row(edit self, row: Row, line: Int) {
  // An engine's row stops the run or adds one run to its own incident, whatever its times are.
  claim if succeeds and @engine_types.has(unicode.name_key(row.unit_type)) {
    spec (before, after) =
      (runs_of(old @responses, row.incident), runs_of(@responses, row.incident))
    after.size == before.size + 1
      and before.is_prefix_of(after)
      and @responses.get(row.incident)?.district == row.district
  }

  claim if not @engine_types.has(unicode.name_key(row.unit_type)) { @responses == old @responses }
  claim every id: Text {
    id == row.incident or @responses.get(id) == (old @responses).get(id)
  }

  // Another unit's row can't stop the run, and any district that it names is kept.
  spec is_other = not (old @engine_types).has(unicode.name_key(row.unit_type))
  claim if is_other { succeeds }
  claim every name: Text {
    @other_districts.has(name)
      == ((old @other_districts).has(name)
        or (is_other and name == row.district and not name.is_empty()))
  }

  // An engine's row with a bad cell stops the run, or else is noted once. No other row is noted.
  claim if succeeds and not is_other and cells.has_bad_cell(row) {
    @reader.keeps_going
      and @bad_rows.size == (old @bad_rows).size + 1
      and (old @bad_rows).is_prefix_of(@bad_rows)
      and @bad_rows.last()?.line == line
  } else {
    @bad_rows == old @bad_rows
  }

  // The run that's added has the bad cells that its row has.
  claim if succeeds and not is_other {
    runs_of(@responses, row.incident).last() is some(added)
      and cells.allows_for_bad_cells(added, row)
  }

  // An incident lacks seconds from the first of its engines' rows that does, canceled or not.
  claim if succeeds and not is_other {
    @responses.get(row.incident)?.lacks_seconds
      == (((old @responses).get(row.incident)?.lacks_seconds else false)
        or cells.lacks_seconds(row))
  }

  unit_type = unicode.name_key(row.unit_type)
  if not @engine_types.has(unit_type) {
    if not row.district.is_empty() { @other_districts.add(row.district) }
    return @other_units.increment(unit_type)
  }

  if row.incident.is_empty() { fail Mistake { message: "incident is blank" } }
  if row.district.is_empty() { fail Mistake { message: "district is blank" } }

  Entry { run, date, lacks_seconds, complaint } = @reader.read(row)
  edit response =
    @responses.get_or_insert_by(row.incident, () => Response { district: row.district })
  if response.district != row.district {
    fail Mistake {
      message: "incident {row.incident} is in both {response.district} and {row.district}",
    }
  }

  if not response.add_run(run) {
    fail Mistake {
      message: "incident {row.incident} has en route times more than {max_days_apart} days apart, "
        + "but each incident needs a name of its own",
    }
  }

  response.date = cells.earliest([response.date, date])
  response.lacks_seconds = response.lacks_seconds or lacks_seconds
  if complaint is some(message) { @bad_rows.push(BadRow { line, message }) }
}

// A row that's accepted without `--keep-going` has just the same effect with it.
pub fn keeping_going_is_ignored(take strict: Dispatches, row: Row, line: Int) -> ProofOnly<Bool> {
  require not strict.reader.keeps_going
  claim succeeds and result

  var lenient = Dispatches { ..strict, reader: cells.Reader { ..strict.reader, keeps_going: true } }
  strict.add_row(row, line) catch _ { return proof_only(true) }
  lenient.add_row(row, line)
  proof_only(
    identical(lenient, Dispatches {
      ..strict,
      reader: cells.Reader { ..strict.reader, keeps_going: true },
    })
  )
}

// Cancellations are shared first, since settling may put a run's rows in different hours.
fn outcome(runs: [Run]) -> Outcome {
  spec settled = repeated_hour.settle(doubts.share(cancellations.share(runs)))
  claim result == trips.first_engine(settled)

  // A trip is never that of a run that any of its rows shows was canceled on the way, or might
  // have if it could be read. Nor is it that of a garbled row.
  claim if result is :trip(trip) {
    any i, run in runs {
      trips.made(settled[i], trip)
        and not trips.was_called_off(run)
        and not cancellations.is_called_off(run, runs)
        and not run.is_garbled()
        and every other in runs { not doubts.may_call_off(other, run) }
    }
  }

  trips.first_engine(repeated_hour.settle(doubts.share(cancellations.share(runs))))
}

// Neither the order of an incident's rows nor a repeated row can change its outcome.
pub proof fn order_is_ignored(a: [Run], b: [Run]) {
  require every run in a { b.has(run) }
  require every run in b { a.has(run) }
  claim outcome(a) == outcome(b)

  doubts.order_is_ignored(cancellations.share(a), cancellations.share(b))
  doubts.order_is_ignored(cancellations.share(b), cancellations.share(a))
  repeated_hour.order_is_ignored(
    doubts.share(cancellations.share(a)),
    doubts.share(cancellations.share(b)),
  )
}

// Lists the incidents to which an engine was sent.
pub fn Dispatches.incidents(self) -> List<Incident> {
  // Each incident is listed exactly once, with the outcome of all of its runs.
  claim result.size == @responses.size
  claim every i in 0..result.size {
    every j in 0..i { result[i].id != result[j].id }
  }

  claim every incident in result {
    @responses.get(incident.id) is some(response)
      and incident.district == response.district
      and incident.outcome == outcome(response.runs)
      and incident.date == response.date
      and incident.lacks_seconds == response.lacks_seconds
  }

  @responses.map((id, response) => Incident {
    id,
    district: response.district,
    outcome: outcome(response.runs),
    date: response.date,
    lacks_seconds: response.lacks_seconds,
  })
}
