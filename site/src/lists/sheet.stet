// A staff list as a CSV file.
import csv

pub table Column | heading: Str {
  name           | "Name"
  position       | "Position"
  department     | "Department"
  manager        | "Manager"
  location       | "Location"
  email          | "Email"
  phone          | "Phone"
}

// Each row has a cell for every column, in order.
pub fn write(rows: [List<Text>]) -> Text {
  var formats = List.filled(Column.all.size, csv.ColumnFormat.words)
  formats[Int(Column.phone)] = :codes
  var file = csv.Writer.for_people(',', formats)
  file.write_row(Column.all.map(column => Text(column.heading)))
  for row in rows { file.write_row(row) }

  // Without this mark, Excel doesn't read the file as UTF-8.
  "\u{feff}{file.take_text()}"
}
