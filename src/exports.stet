// Finds the headers and rows in a CSV file, which may be several exports joined end to end.
import csv
import unicode

pub data Row {
  incident: Str,
  district: Str,
  unit: Str,
  unit_type: Str,
  en_route: Str,
  arrived: Str,
  canceled: Str,
  distance: Str,
}

const columns: List<Text> = [
  "incident", "district", "unit", "unit_type", "en_route", "arrived", "canceled", "distance",
]

// Something wrong with a row or a header, which stops the run.
pub data Mistake { message: Text }

// The mistake that a file was refused for, and where it is.
pub data Refusal { line: Int, message: Text }

// Gives `handle` each row that's neither blank nor a header, with its line in the file.
pub fn each_row(text: Str, handle: fn(Row, Int) fails Mistake) {
  var start = 0, lines_before = 0, top: Header? = none
  for end in quoted_headers(text) + [text.size] {
    read_part(text[start..end], lines_before, edit top, handle)
    lines_before += text[start..end].count("\n")
    start = end
  }
}

// Reads a part of a file that begins with a header. `top` is the file's first header.
fn read_part(text: Str, lines_before: Int, edit top: Header?, handle: fn(Row, Int) fails Mistake) {
  var reader = csv.reader(text, ',')
  {
    var own = next_header(if next_row(edit reader) { reader.row } else { [] }, edit top)
    while next_row(edit reader) {
      if is_header(reader.row) {
        own = next_header(reader.row, edit top)
      } else {
        check_width(reader.row, own, top)
        handle(pick_cells(reader.row, own.places), lines_before + reader.line)
      }
    }
  } catch e {
    match e {
      Mistake(found) => fail Refusal { line: lines_before + reader.line, message: found.message }
      csv.ParseError(found) => fail Refusal {
        line: lines_before + found.line,
        message: "{found.kind.message()}",
      }
    }
  }
}

// A row has to be as wide as its own header, or joining its export to another could let through a
// row that's refused alone. It has to be as wide as the first header too, since a later one is only
// skipped, and the file is still one table.
fn check_width(cells: [Text], own: Header, top: Header?) {
  if cells.size != own.width or cells.size != top?.width {
    fail Mistake { message: "a row has a different number of cells than the header" }
  }
}

// `places` says where each of `columns` is among the cells.
fn pick_cells(cells: [Text], places: [Size]) -> Row {
  [incident, district, unit, unit_type, en_route, arrived, canceled, distance] =
    places.map(at => unicode.trim(cells[at])) else panic("each column has a place")
  Row { incident, district, unit, unit_type, en_route, arrived, canceled, distance }
}

const byte_order_mark = "\u{feff}"

// Finds each later header that has a quote after its byte order mark. The CSV reader only allows
// that at the start of a text, so each of those exports needs a reader of its own.
fn quoted_headers(text: Str) -> List<Size> {
  var found = List<Size>(), at: Size = 0
  while text[at..].find_bytes("\n{byte_order_mark}\"") is some(offset) {
    at += offset + 1
    if is_header(first_row(text[at..])) { found.push(at) }
  }

  found
}

// A row that can't be read is no header. It's refused later, in its turn.
fn first_row(text: Str) -> List<Text> {
  var reader = csv.reader(text, ',')
  if (reader.next() catch _ { false }) { reader.row } else { [] }
}

fn bare(cell: Str) -> Str { unicode.trim(cell.trim_prefix(byte_order_mark)) }

fn column_name(cell: Str) -> Text { unicode.name_key(bare(cell)) }

fn is_header(cells: [Text]) -> Bool {
  // The first test allocates nothing, and spares most rows the second.
  cells.any(cell => cell.has('_') and bare(cell).equals_no_case_ascii("en_route"))
    and Set.of(cells.map(cell => column_name(cell))).has_all(Set.of(columns))
}

// `places` says where each of `columns` is among its `width` cells.
data Header { places: List<Size>, width: Size }

fn read_header(cells: [Text]) -> Header {
  names = cells.map(cell => column_name(cell))
  Header { places: columns.map(column => find_column(column, names)), width: cells.size }
}

fn find_column(column: Str, names: [Text]) -> Size {
  if names.count(name => name == column) > 1 {
    fail Mistake { message: "two columns are named {column}" }
  }

  names.find(column) else fail Mistake { message: "there is no column named {column}" }
}

// Reads the header of an export in a file whose first header is `top`, if it has had one.
fn next_header(cells: [Text], edit top: Header?) -> Header {
  if top is none { top = read_header(cells) }
  if (read_header(cells) catch _ { none }) is some(own) and own.places == top?.places { return own }
  fail Mistake {
    message: "this header's columns aren't where the first one has them, "
      + "so give each export as a separate file",
  }
}

// Moves on to the next row that isn't blank, if there is one.
fn next_row(edit reader: csv.Reader) -> Bool {
  while reader.next() {
    if reader.row.any(cell => not bare(cell).is_empty()) { return true }
  }

  false
}
