// These tests read whole logs, to see which headers and rows are found in them.
import ./incidents { Incident, Logged }
import ./logs { cells_of, complaint, header, load, march_first, times, trip }

test "columns are found by name, whatever their order, case and spacing" {
  text = "\u{feff}Distance,Note, Canceled ,en_route,arrived,unit_type,unit,district,incident\r\n"
    + "2,\"smoke, light\",,{times}, QUINT , E1 , North ,7\r\n,,,,,,,,\r\n"
  dispatches = load([text])
  expect dispatches.incidents()
    == [Incident { id: "7", district: "North", outcome: trip(210, 23, 2000), date: march_first }]
  expect dispatches.other_units.is_empty()
}

test "two columns that aren't used may have the same name" {
  expect complaint("note,note,{header}a,b,1,North,E1,engine,{times},,2") == "accepted"
}

type OtherName = Int where 0 <= it < 4

test "other columns change nothing, wherever they are and whatever they hold" (
  others: List<(u8, OtherName, Text)>,
) {
  var names = cells_of(header.trim())
  var cells = cells_of("7,North,E1,engine,{times},,2")
  for (place, name, cell) in others {
    at = Int(place) % (names.size + 1)
    names.insert(at, ["", "note", " Note", "unit_id"][name])
    cells.insert(at, cell)
  }

  var writer = csv.Writer.for_programs(',')
  writer.write_row(names)
  writer.write_row(cells)
  expect load([writer.take_text()]).incidents()
    == [Incident { id: "7", district: "North", outcome: trip(210, 23, 2000), date: march_first }]
}

test "a log is refused if it isn't clear which cell a column means" {
  expect complaint("Arrived,{header}") == "1: two columns are named arrived"
  expect complaint("{header}1,North,E1,engine,{times},{each(",2,5", "")}")
    == "2: a row has a different number of cells than the header"
}

test "a log without a column is refused, even if it has no rows" {
  expect complaint(header.replace("canceled", "status")) == "1: there is no column named canceled"
  expect complaint("") == "1: there is no column named incident"
}

fn quoted(line: Str) -> Text { "\"{line.trim().replace(",", "\",\"")}\"\r\n" }

test "a row that repeats its file's header is skipped, however it's written" {
  plain = "{each("", "Note,")}{header}"
  start = if plain == header { "" } else { "smoke," }
  mark = each("", "\u{feff}")
  again = mark + each(plain, plain.upper_ascii(), plain.replace(",", " , "), quoted(plain))
  rows = ["1", "2", "3"].map(id => "{start}{id},North,E1,engine,{times},,2\n")
  joined = load([each(plain, again) + rows.join(again) + again + again.trim_end()])
  expect joined.incidents() == load([plain + rows.join("")]).incidents()
  expect joined.incidents().size == 3
  expect joined.other_units.is_empty() and joined.other_unit_districts.is_empty()
}

test "a row is a header only if it has all eight names, whatever its other cells hold" {
  var cells = cells_of("{header.trim()},note")
  changed = each(0..9)
  cells[changed] = "other"
  dispatches = load(["{header.trim()},note\n{cells.join(",")}\n"])
  if changed < 8 {
    expect dispatches.other_units.values() == [1] and dispatches.other_unit_districts.size == 1
  } else {
    expect dispatches.other_units.is_empty() and dispatches.other_unit_districts.is_empty()
  }
}

test "a later header is refused if it moves a column or names one twice, however it's written" {
  plain = each(
    "{header.trim().replace("unit,unit_type", "unit_type,unit")},note\n",
    "note,{header}",
    "{header.trim()},arrived\n",
    "a,b,{header}",
  )
  again = each("", "\u{feff}") + each(plain, plain.upper_ascii(), quoted(plain))
  expect complaint("{header.trim()},note\n1,North,E1,engine,{times},,2,\n{again}")
    == "3: this header's columns aren't where the first one has them, "
      + "so give each export as a separate file"
}

test "a repeated header hides no mistake, and doesn't change its line" {
  again = "\u{feff}{each(header, quoted(header))}"
  start = "{header}{again}\n1,North,\"E\n1\",engine,{times},,2\n{again}"
  expect complaint("{start}2,,E1,engine,,,,") == "7: district is blank"
  expect complaint("{start}{header.trim()},note") == "accepted"
  expect complaint("{start}{header.trim()},note\n2,North,E1,engine,,,,{each("", ",smoke")}")
    == "8: a row has a different number of cells than the header"
  expect complaint("{start}\u{feff}\"2\",North,E1,engine,,,,")
    == "7: an unquoted cell contains a quote"
}

test "a bad row's line counts from the top of its file, past any repeated header" {
  again = "\u{feff}{each(header, quoted(header))}"
  bad = "1,North,E1,engine,,,,far\n"
  text = "{header}{bad}{again}\n1,North,\"E\n1\",engine,{times},,2\n{bad}{again}{bad}"
  expect load([text], keeps_going: true).bad_rows.map(row => row.line) == [2, 7, 9]
}

type TripMinutes = Int where 0 <= it < 60
type Place = Int where 0 <= it < 9
type Style = plain | shouted | quoted | spaced

// The last column is an extra, whose name may clash. Few exports are odd, so many can be joined.
data Export {
  extra: OtherName,
  style: Style,
  has_mark: Bool,
  minutes: List<TripMinutes>,
  oddity: Oddity?,
}

type Oddity =
  | swapped(Place, Place)
  | wider
  | wider_header
  | narrower
  | blank_first_row
  | no_last_newline

fn Export.line(self, take cells: List<Text>, is_heading: Bool) -> Text {
  match @oddity {
    some(:swapped(a, b)) => cells.swap(a, b)
    some(:wider) => cells.push("more")
    some(:wider_header) if is_heading => cells.push("more")
    some(:narrower) => cells.truncate(8)
    else => {}
  }

  plain = "{cells.join(",")}\n"
  match @style {
    :plain => plain
    :shouted => plain.upper_ascii()
    :quoted => quoted(plain)
    :spaced => plain.replace(",", " , ")
  }
}

fn Export.csv(self, number: Int) -> Text {
  var text: Text = if @has_mark { "\u{feff}" } else { "" }
  if @oddity == :blank_first_row { text.add(",,,,,,,,\n") }
  text.add(@line(cells_of("{header.trim()},{["notes", "remarks", "", "arrived"][@extra]}"), true))
  for n, minutes in @minutes {
    left = Moment.epoch() + 1h * n
    row = "{number}-{n},N,E_1,engine,{left},{left + 1m * minutes},,2,smoke"
    text.add(@line(cells_of(row), false))
  }

  if @oddity == :no_last_newline { text.trim_end() } else { text }
}

// All that's made of these files, or none if they're refused.
fn answer(files: [Text], keeps_going: Bool) -> Logged? {
  load(files, keeps_going: keeps_going).logged() catch _ { none }
}

type Exports = List<Export> where 2 <= it.size <= 3

test "blank rows above a header are ignored, whether or not its export is joined to another" {
  export =
    "{each("", "\u{feff}")}{each(",,,,,,,", " ", "")}\n{header}1,North,E1,engine,{times},,2\n"
  expect answer([export], false)?.incidents.size == 1
  expect answer([header + export], false) == answer([export], false)
}

test "joined exports give the same answer as separate files, or are refused" (
  exports: Exports,
  keeps_going: Bool,
) {
  files = List.filled_by(exports.size, n => exports[n].csv(n))
  joined = answer([files.join("")], keeps_going)
  expect joined is none or joined == answer(files, keeps_going)

  // They aren't refused if the eight columns stay put, and each is named once.
  if exports.all(export => export.oddity is none and export.extra < 3) { expect joined is not none }
}
