// A staff list as a CSV file.
import csv
import unicode { name_key }

pub table Column | heading: Str {
  name           | "Name"
  position       | "Position"
  department     | "Department"
  manager        | "Manager"
  location       | "Location"
  email          | "Email"
  phone          | "Phone"
}

const leniency = csv.Leniency { quotes: :allow_bare, trim_around_quotes: true }

// `number` is the one that a spreadsheet shows. There's a trimmed cell for each column that the
// file has.
pub data Row { number: Int, cells: Map<Column, Text> }

pub data Sheet { rows: List<Row>, skipped: List<Text> }

pub type Unreadable =
  | broken_quotes(line: Int)
  | stray_line_break(line: Int)
  | extra_cells(row: Int)
  | no_name_column
  | repeated(column: Column)
  | nobody

pub fn Unreadable.reason(self) -> Text {
  match self {
    :broken_quotes(line) =>
      "It can't be read as CSV, since the quotes on line {line} don't pair up."
    :stray_line_break(line) => "It can't be read as CSV, since line {line} has a stray line break."
    :extra_cells(row) => "Row {row} has more cells than there are headings. A cell with a comma or a semicolon in it needs quotes."
    :no_name_column => "Its first row has no Name heading."
    :repeated(column) => "It has the heading {column.heading} more than once."
    :nobody => "It lists nobody."
  }
}

// A missing column reads as empty here.
pub fn Row.text(self, column: Column) -> Text { @cells.get(column) else "" }

// Each row has a cell for every column, in order.
pub fn write(rows: [List<Text>]) -> Text {
  var formats = List.filled(Column.all.size, csv.ColumnFormat.words)
  formats[Int(Column.phone)] = :codes
  var file = csv.Writer.for_people(',', formats)
  file.write_row(Column.all.map(column => Text(column.heading)))
  for row in rows { file.write_row(row) }

  // Without this mark, Excel doesn't read the file as UTF-8.
  "\u{feff}{file.take_text()}"
}

// The separator is whichever makes more of the headings. With a single heading, either may be.
pub fn read(text: Str) -> Sheet {
  (commas, semicolons) = (fit_of(text, ','), fit_of(text, ';'))
  if commas != semicolons {
    return read_with(text, if commas > semicolons { ',' } else { ';' })
  }

  read_with(text, ',') catch _ { read_with(text, ';') }
}

// Returns how many headings are known with this separator, and how many there are.
fn fit_of(text: Str, separator: csv.Separator) -> (Int, Int) {
  repaired = csv.repair(text, separator, leniency)
  var reader = csv.reader(repaired, separator)
  headings = (next_cells(edit reader) catch _ { none }) else []
  (headings.count(heading => column_of(heading) is not none), headings.size)
}

fn column_of(heading: Str) -> Column? { Column.from_name(name_key(heading)) }

fn read_with(text: Str, separator: csv.Separator) -> Sheet {
  repaired = csv.repair(text, separator, leniency)
  var reader = csv.reader(repaired, separator)
  headings = next_cells(edit reader) else fail Unreadable.nobody
  var places = Map<Column, Int>()
  for at, heading in headings {
    column = column_of(heading) else continue
    if places.has(column) { fail Unreadable.repeated(column) }
    places[column] = at
  }

  if not places.has(:name) { fail Unreadable.no_name_column }
  var rows = List<Row>(), filled = Set<Int>()
  while next_cells(edit reader) is some(cells) {
    number = reader.row_number
    for at, cell in cells {
      if cell.is_empty() { continue }
      if at >= headings.size { fail Unreadable.extra_cells(number) }
      _ = filled.add(at)
    }

    var row = Row { number, cells: Map() }
    for column, at in places { row.cells[column] = cells.get(at) else "" }
    rows.push(row)
  }

  if rows.is_empty() { fail Unreadable.nobody }
  var skipped = List<Text>()
  for at, heading in headings {
    if heading.is_empty() and filled.has(at) { skipped.push("Column {at + 1}, with no heading") }
    if not heading.is_empty() and column_of(heading) is none { skipped.push(heading) }
  }

  Sheet { rows, skipped }
}

// Returns the next row that isn't empty, as it was before it was made safe for a spreadsheet.
fn next_cells(edit reader: csv.Reader) -> List<Text>? {
  loop {
    has_row = reader.next() catch error {
      if error.kind is :bare_cr { fail Unreadable.stray_line_break(error.line) }
      fail Unreadable.broken_quotes(error.line)
    }

    if not has_row { return none }
    cells = reader.row.map(cell => tidied(csv.unescape_formula(cell)))
    if cells.any(cell => not cell.is_empty()) { return cells }
  }
}

// As in the forms, a cell that has only zero-width spaces is empty too.
fn tidied(cell: Str) -> Text {
  if cell.is_blank() { "" } else { unicode.trim(cell) }
}
