import ./fixtures { ada, change, small_office }

fn load(text: Str) -> Directory? { json.try_decode<Directory>(text) }

test "whatever is recorded reads back the same" (day: schema.Day, place: Text, note: Text) {
  var staff = small_office()
  value = if place.is_blank() { Value.blank } else { :text(place) }
  staff.record(directory.Change { ..change(day.abs(), ada, :location, value), note })
  expect load(json.encode(staff)) == staff
}

test "a file that breaks a rule isn't loaded" {
  saved = json.encode(small_office())
  head_line = `{"field":"reports_to","from":"1970-01-01","value":{"link":1},"note":""}`
  expect load(saved.replace(head_line, head_line.replace(`"link":1`, `"link":4`))) is none
  expect load(saved.replace(head_line, head_line.replace(`"link":1`, `"link":99`))) is none
  expect load(saved.replace(head_line, "{head_line},{head_line}")) is none
  expect load(`{}`) is none
}

// Di starts in Oslo on day 0, and then has these entries.
fn file_with(entries: [Str]) -> Text {
  start: List<Str> = [
    `{"field":"status","from":"1970-01-01","value":"active","note":""}`,
    `{"field":"name","from":"1970-01-01","value":{"text":"Di"},"note":""}`,
    `{"field":"location","from":"1970-01-01","value":{"text":"Oslo"},"note":""}`,
  ]
  `{"records":[{"kind":"person","entries":[` + (start + entries).join(",") + `]}]}`
}

test "a file in which a temporary change is two ordinary ones reads as it did" {
  saved = file_with([
    `{"field":"location","from":"1970-01-11","value":{"text":"Paris"},"note":""}`,
    `{"field":"location","from":"1970-01-21","value":{"text":"Oslo"},"note":""}`,
  ])
  staff = load(saved) else panic("it didn't load")
  for day in 0..30 {
    expect staff.ledger.value(0, :location, day)
      == :text(if 10 <= day < 20 { "Paris" } else { "Oslo" })
  }

  expect json.encode(staff) == saved
}

test "a file's temporary change has to end after it starts, and can't be a status" {
  stay = `{"field":"location","from":"1970-01-11","value":{"text":"Paris"},"until":"1970-01-12"}`
  expect load(file_with([stay])) is not none
  expect load(file_with([stay.replace("01-12", each("01-11", "01-10"))])) is none
  expect load(file_with([
    `{"field":"status","from":"1970-01-11","value":"ended","until":"1970-01-12"}`,
  ])) is none
}
