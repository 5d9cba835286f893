fn column_in(text: Str, column: Column) -> List<Text> {
  read(text).rows.map(row => row.text(column))
}

test "headings come in any order and capitals, with either separator and any line ending" {
  (by, end) = (each(",", ";"), each("\n", "\r\n", "\r"))
  text =
    "\u{feff} PHONE {by}Salary{by}\"name\"{end}1{by}2{by} \"Lund, Di; Jr\" {end}{by}{by}Zoë\u{a0}"
  expect column_in(text, :name) == ["Lund, Di; Jr", "Zoë"] and column_in(text, :phone) == ["1", ""]
  expect read(text).skipped == ["Salary"] and not read(text).rows[0].cells.has(:email)
}

test "a comma is just text in a file with semicolons, and so is a semicolon in one with commas" {
  expect column_in("Name;Location;Boss, name\nLund, Di;Oslo, Norway;", :name) == ["Lund, Di"]
  expect column_in("Name,Location\nDi,a;b;c;d", :location) == ["a;b;c;d"]
  expect column_in("Name\nLund, Di", :name) == ["Lund, Di"]
  expect column_in("Name\n\"Lund, Di\"\na;b", :name) == ["Lund, Di", "a;b"]
}

test "empty rows are skipped, and rows have the numbers that a spreadsheet shows" {
  rows = read("\n,\nName,Location\nAda,\"two\nlines\"\n\n , \nBo\n,Oslo\n").rows
  expect rows.map(row => row.number) == [4, 7, 8] and rows[1].cells.get(:location) == ""
}

test "a column with no heading is only mentioned if there's something in it" {
  expect read("Name,,,Pay,Pay\nAda,,x,,").skipped == ["Column 3, with no heading", "Pay", "Pay"]
}

test "an apostrophe or a quote that's part of a name stays" {
  expect column_in("Name\n't Hooft\nDi \"Dee\" Lund", :name) == ["'t Hooft", "Di \"Dee\" Lund"]
}

expect column_in("Name,Phone\nDi,\u{200b}", :phone) == [""]

expect read("") fails :nobody
expect read("Name,Email\n,\n") fails :nobody
expect read("\"Title\";\"Pay\"\n1;2") fails :no_name_column
expect read("\"Title\",\"Pay\"\n1,2") fails :no_name_column
expect read("Name;Email; email\nAda;;") fails :repeated(:email)
expect read("Name,Email\nAda,\n\"Bo,\nCy,") fails :broken_quotes(3)
expect read("Name,Email\nAda,\rBo,\n") fails :stray_line_break(2)
expect read("Name,Position\nAda,Chief,\nEve,Head, Lab") fails :extra_cells(3)

// A cell is drawn from the pieces that a spreadsheet or a reader takes for something else.
const pieces: List<Text> = [
  "'", "=", "+", "-", "@", ",", ";", "\"", " ", "\t", "\n", "\r", "0", "47", "é", "a", "true",
]

test "whatever is written reads back the same, apart from its outer spaces" (
  drawn: List<List<u8>>,
) {
  texts = drawn.map(picks => picks.map(pick => pieces[pick % pieces.size]).join(""))
  rows = texts.map(text => Column.all.map(column => if column is :name { "{text}x" } else { text }))
  if rows.is_empty() { return }
  expect read(write(rows)).rows.map(row => Column.all.map(column => row.text(column)))
    == rows.map(row => row.map(cell => Text(unicode.trim(cell))))
}
