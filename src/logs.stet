// Gathers the rows of all the logs into incidents, and counts those that are bad or passed over.
import unicode
import zone
import ./cells { Entry }
import ./exports { Mistake, Row }
import ./incidents { Incident, Logged, RowCounts }
import ./responses { Response, max_days_apart, outcome }
import ./trips { Run }

// An engine's row with a bad cell, which `--keep-going` let off.
pub data BadRow { line: Int, message: Text }

// All the rows read so far. An incident's rows may be anywhere in any of the files.
pub type Dispatches {
  engine_types: List<Text>,
  reader: cells.Reader,
  responses: Map<Text, Response> = Map(),
  other_units: Map<Text, Int> = Map(),       // the rows that were passed over, by type
  other_unit_districts: Set<Text> = Set(),   // the districts that those rows name
  pub readonly bad_rows: List<BadRow> = [],  // the engines' rows that have a bad cell
}

pub fn Dispatches.new(
  engine_types: [Text],
  take local: zone.Zone? = none,
  keeps_going: Bool = false,
) -> Dispatches {
  Dispatches {
    engine_types: engine_types.map(name => unicode.name_key(name)),
    reader: cells.Reader { local, keeps_going },
  }
}

pub fn Dispatches.add_file(edit self, text: Str) {
  claim (old @bad_rows).is_prefix_of(@bad_rows)

  exports.each_row(text, (row, line) => @add_row(row, line))
}

spec fn runs_of(responses: Map<Text, Response>, id: Str) -> [Run] {
  if responses.get(id) is some(response) { response.runs } else { [] }
}

fn Dispatches.add_row(edit self, row: Row, line: Int) {
  spec is_other = not (old @engine_types).has(unicode.name_key(row.unit_type))

  // An engine's row stops the run or adds one run to its own incident, whatever its times are.
  claim if succeeds and not is_other {
    spec (before, after) =
      (runs_of(old @responses, row.incident), runs_of(@responses, row.incident))
    after.size == before.size + 1
      and before.is_prefix_of(after)
      and @responses.get(row.incident)?.district == row.district
  }

  claim if is_other { @responses == old @responses }
  claim every id: Text {
    id == row.incident or @responses.get(id) == (old @responses).get(id)
  }

  // Another unit's row can't stop the run, and any district that it names is kept.
  claim if is_other { succeeds }
  claim every name: Text {
    @other_unit_districts.has(name)
      == ((old @other_unit_districts).has(name)
        or (is_other and name == row.district and not name.is_empty()))
  }

  // An engine's row with a bad cell stops the run, or else is noted once. No other row is noted.
  claim if succeeds and not is_other and cells.has_bad_cell(row) {
    @reader.keeps_going
      and @bad_rows.size == (old @bad_rows).size + 1
      and (old @bad_rows).is_prefix_of(@bad_rows)
      and @bad_rows.last()?.line == line
  } else {
    @bad_rows == old @bad_rows
  }

  // The run that's added has the bad cells that its row has.
  claim if succeeds and not is_other {
    runs_of(@responses, row.incident).last() is some(added)
      and cells.allows_for_bad_cells(added, row)
  }

  // An incident lacks seconds from the first of its engines' rows that does, canceled or not.
  claim if succeeds and not is_other {
    @responses.get(row.incident)?.lacks_seconds
      == (((old @responses).get(row.incident)?.lacks_seconds else false)
        or cells.lacks_seconds(row))
  }

  unit_type = unicode.name_key(row.unit_type)
  if not @engine_types.has(unit_type) {
    if not row.district.is_empty() { @other_unit_districts.add(row.district) }
    return @other_units.increment(unit_type)
  }

  if row.incident.is_empty() { fail Mistake { message: "incident is blank" } }
  if row.district.is_empty() { fail Mistake { message: "district is blank" } }

  Entry { run, date, lacks_seconds, complaint } = @reader.read(row)
  edit response = @responses.get_or_insert_by(row.incident, () => Response.new(row.district))
  if response.district != row.district {
    fail Mistake {
      message: "incident {row.incident} is in both {response.district} and {row.district}",
    }
  }

  if not response.add(run, date, lacks_seconds) {
    fail Mistake {
      message: "incident {row.incident} has en route times more than {max_days_apart} days apart, "
        + "but each incident needs a name of its own",
    }
  }

  if complaint is some(message) { @bad_rows.push(BadRow { line, message }) }
}

// A row that's accepted without `--keep-going` has just the same effect with it.
pub fn keeping_going_is_ignored(take strict: Dispatches, row: Row, line: Int) -> ProofOnly<Bool> {
  require not strict.reader.keeps_going
  claim succeeds and result

  var lenient = keeping_going(strict)
  strict.add_row(row, line) catch _ { return proof_only(true) }
  lenient.add_row(row, line)
  proof_only(identical(lenient, keeping_going(strict)))
}

fn keeping_going(strict: Dispatches) -> Dispatches {
  Dispatches { ..strict, reader: cells.Reader { ..strict.reader, keeps_going: true } }
}

// Lists the incidents to which an engine was sent.
pub fn Dispatches.incidents(self) -> List<Incident> {
  // Each incident is listed exactly once, with the outcome of all of its runs.
  claim result.size == @responses.size
  claim every i in 0..result.size {
    every j in 0..i { result[i].id != result[j].id }
  }

  claim every incident in result {
    @responses.get(incident.id) is some(response)
      and incident.district == response.district
      and incident.outcome == outcome(response.runs)
      and incident.date == response.date
      and incident.lacks_seconds == response.lacks_seconds
  }

  @responses.map((id, response) => Incident {
    id,
    district: response.district,
    outcome: outcome(response.runs),
    date: response.date,
    lacks_seconds: response.lacks_seconds,
  })
}

pub fn Dispatches.logged(self) -> Logged {
  // No incident or district is left out, and every row that had a bad cell is counted.
  claim result.incidents == @incidents()
  claim result.other_unit_districts == @other_unit_districts
  claim result.row_counts.bad == @bad_rows.size

  Logged {
    incidents: @incidents(),
    other_unit_districts: @other_unit_districts,
    row_counts: RowCounts { bad: @bad_rows.size, other_units: @other_units },
  }
}
