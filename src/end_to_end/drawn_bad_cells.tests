// Draws logs with bad cells, and compares what `--keep-going` makes of them with a model, and with
// what really happened.
import server/scenarios { CommandResult, run_command }
import /src/main { with_tool }
import ./first_engines { Sent, model_trip }
import ./helpers { Few, header, line_of }

// A row as it should have been, and a draw for each cell. A 0 makes it bad, so most are sound.
data WithBadCells { sent: Sent, left: Few, arrived: Few, canceled: Few, distance: Few }

fn WithBadCells.has_bad_time(self) -> Bool { @left == 0 or @arrived == 0 or @canceled == 0 }

// The distance is the row's number, so that a trip says which row it came from.
fn WithBadCells.csv(self, number: Int) -> Text {
  var cells: List<Text> = @sent.csv().trim().split(',').map(cell => "{cell}")
  cells[7] = "{number}"
  for i, draw in [@left, @arrived, @canceled, @distance] {
    if draw == 0 { cells[4 + i] = "N/A" }
  }

  "{cells.join(",")}\n"
}

fn run_past_bad_cells(rows: [WithBadCells], options: Str) -> CommandResult {
  input = header + List.filled_by(rows.size, n => rows[n].csv(n)).join("")
  run_command("- --keep-going {options}", input: input)
}

test "every engine's row with a bad cell is named once, and counted" (rows: List<WithBadCells>)
    with scenarios {
  set_time_limit(120s)
  var named = List<Text>()
  for n, it in rows {
    if it.sent.is_engine and (it.has_bad_time() or it.distance == 0) {
      named.push("firetimes: -:{n + 2}")
    }
  }

  count = "Rows with a cell that couldn't be read: {named.size}."
  with_tool(() => {
    for options in ["--trips", "", "--to 2020-01-01", "--compare 2026-03-01"] {
      ran = run_past_bad_cells(rows, options)
      expect ran.exit_code == 0
      expect ran.stderr.lines().map(line => "{line.cut_last('"').0.cut_last(':').0}") == named
      expect line_of(ran.stdout, "Rows with")
        == if named.is_empty() or options == "--trips" { "no such line" } else { count[..] }
    }
  })
}

fn WithBadCells.is_same_run(self, other: WithBadCells) -> Bool {
  if @left == 0 or other.left == 0 or @sent.left is none or @sent.unit == :blank {
    return self == other
  }

  @sent.is_same_run(other.sent)
}

fn WithBadCells.is_recalled_by(self, minute: Int) -> Bool {
  @canceled != 0 and (@sent.canceled == :yes or (@sent.canceled is :at(n) and n <= minute))
}

// Plays an incident out as README.md and NOTES.md tell it, from just what can be read.
fn model_trip_past_bad_cells(engines: [WithBadCells]) -> Int? {
  for minute in -1..=3 {
    there = engines.filter(engine => {
      run = engines.filter(other => engine.is_same_run(other))
      soonest: Int? = if engine.arrived != 0 {
        engine.sent.arrived
      } else if run.any(other => other.arrived != 0 and other.sent.arrived is not none) {
        none
      } else {
        if engine.left == 0 { -1 } else { engine.sent.left else -1 }
      }

      soonest == minute and not run.any(other => other.is_recalled_by(minute))
    })

    if there.is_empty() { continue }
    certain = there.filter(engine => {
      not engine.has_bad_time() and not engines.any(other => {
        is_stray =
          other.left == 0 and other.sent.unit == engine.sent.unit and engine.sent.unit != :blank
        (is_stray or engine.is_same_run(other))
          and (other.canceled == 0 or other.is_recalled_by(minute))
      })
    })

    left = try certain.filter_map(engine => engine.sent.left).min()
    if there.any(engine => engine.left == 0 or (engine.sent.left else left) < left) { return none }
    return if left <= minute { 60 * (minute - left) } else { none }
  }

  none
}

type Crew = List<(WithBadCells, WithBadCells?)> where 1 <= it.size <= 3

// The rows of one incident, in which some runs have a second row.
fn rows_of(crew: Crew) -> List<WithBadCells> {
  crew.flat_map(((one, again)) => {
    both: List<WithBadCells?> = [one, again]
    both.filter_map(it => it.map(row => WithBadCells {
      ..row,
      sent: Sent {
        ..row.sent,
        incident: 0,
        is_engine: true,
        unit: one.sent.unit,
        left: one.sent.left,
      },
    }))
  })
}

// Ties are seldom drawn, so each incident is also tried with a quick, sound engine that makes one.
fn with_ties(crews: [Crew]) -> List<List<WithBadCells>> {
  var incidents = crews.map(crew => rows_of(crew))
  for crew in crews {
    rows = rows_of(crew)
    minute = rows.filter_map(it => it.sent.arrived).min() else continue
    sent = Sent { ..rows[0].sent, unit: :second, left: minute, arrived: minute, canceled: :no }
    incidents.push(rows + [WithBadCells { sent, left: 1, arrived: 1, canceled: 1, distance: 1 }])
  }

  incidents
}

// Returns the incident's distance, seconds and reason.
fn listed_cells(rows: [WithBadCells]) -> List<Text> {
  run_past_bad_cells(rows, "--trips").stdout
    .lines()[1]
    .split(',')
    .map(cell => "{cell}")[4..]
    .map(it => it)
}

test "past bad cells, the trips match a simple model, in either order" (crews: List<Crew>)
    with scenarios {
  set_time_limit(120s)
  with_tool(() => {
    for rows in with_ties(crews) {
      seconds = model_trip_past_bad_cells(rows)
      listed = listed_cells(rows)
      expect listed[1] == (seconds.map(n => "{n}") else "")
      expect (listed[2] == "a row couldn't be read")
        == (seconds is none and rows.any(it => it.has_bad_time()))
      expect listed_cells(rows.reversed())[1..] == listed[1..]
    }
  })
}

test "whatever its bad cells hid, a trip is as long as the true one, and a first engine's" (
  crews: List<Crew>,
) with scenarios {
  set_time_limit(120s)
  with_tool(() => {
    for drawn in with_ties(crews) {
      // In truth, no engine arrives before it leaves, and a run's rows agree on when it did.
      rows = drawn.map(it => {
        first = drawn
          .filter(other => it.sent.is_same_run(other.sent))
          .filter_map(other => other.sent.arrived)
          .min()
        arrived: Few? = if it.sent.arrived is none {
          none
        } else {
          first.map(n => max(n, it.sent.left else 0))
        }

        WithBadCells { ..it, sent: Sent { ..it.sent, arrived }, distance: 1 }
      })

      listed = listed_cells(rows)
      number = listed[0].to_int() else continue
      expect listed[1].to_int() == model_trip(rows.map(it => it.sent))

      reached = rows.filter(it => {
        it.sent.arrived is some(minute) and not rows.any(other => {
          it.sent.is_same_run(other.sent)
            and WithBadCells { ..other, canceled: 1 }.is_recalled_by(minute)
        })
      })

      expect not rows[number].has_bad_time() and reached.has(rows[number])
      expect rows[number].sent.arrived == reached.filter_map(it => it.sent.arrived).min()
    }
  })
}
