import ./fixtures { ada, add, change, small_office, temporary }

fn load(text: Str) -> Directory? { json.try_decode<Directory>(text) }

test "whatever is recorded reads back the same" (day: schema.Day, place: Text, note: Text) {
  var staff = small_office()
  value = if place.is_blank() { Value.blank } else { :text(place) }
  staff.record(change(day.abs(), ada, :location, value, note: note))
  expect load(json.encode(staff)) == staff
}

test "a file that breaks a rule isn't loaded" {
  saved = json.encode(small_office())
  head_line = `{"field":"reports_to","from":"1970-01-01","value":{"link":1},"note":""}`
  expect load(saved.replace(head_line, head_line.replace(`"link":1`, `"link":4`))) is none
  expect load(saved.replace(head_line, head_line.replace(`"link":1`, `"link":99`))) is none
  expect load(saved.replace(head_line, "{head_line},{head_line}")) is none
  expect load(`{}`) is none
}

// Di starts in Oslo on day 0, and then has these entries.
fn file_with(entries: [Str]) -> Text {
  start: List<Str> = [
    `{"field":"status","from":"1970-01-01","value":"active","note":""}`,
    `{"field":"name","from":"1970-01-01","value":{"text":"Di"},"note":""}`,
    `{"field":"location","from":"1970-01-01","value":{"text":"Oslo"},"note":""}`,
  ]
  `{"records":[{"kind":"person","entries":[` + (start + entries).join(",") + `]}]}`
}

test "a file in which a temporary change is two ordinary ones reads as it did" {
  saved = file_with([
    `{"field":"location","from":"1970-01-11","value":{"text":"Paris"},"note":""}`,
    `{"field":"location","from":"1970-01-21","value":{"text":"Oslo"},"note":""}`,
  ])
  staff = load(saved) else panic("it didn't load")
  for day in 0..30 {
    expect staff.ledger.value(0, :location, day)
      == :text(if 10 <= day < 20 { "Paris" } else { "Oslo" })
  }

  expect json.encode(staff) == saved
}

test "a file's temporary change has to end after it starts, and can't be a status" {
  stay = `{"field":"location","from":"1970-01-11","value":{"text":"Paris"},"until":"1970-01-12"}`
  expect load(file_with([stay])) is not none
  expect load(file_with([stay.replace("01-12", each("01-11", "01-10"))])) is none
  expect load(file_with([
    `{"field":"status","from":"1970-01-11","value":"ended","until":"1970-01-12"}`,
  ])) is none
}

// A round trip would still pass if writing and reading changed together, and old backups wouldn't.
test "a backup that has every field, and ends, is read and written just as it always was" {
  var staff = Directory()
  add(edit staff, :department, "Office", [])
  add(edit staff, :position, "Chief", [(:department, 0)])
  add(edit staff, :person, "Zoë", [(:position, 1)])
  staff.record(change(1, 0, :purpose, :text("Files")))
  staff.record(change(2, 1, :reports_to, :blank))
  staff.record(temporary(3, 4, 1, :stand_in, :link(2)))
  staff.record(change(5, 2, :location, :text("Oslo")))
  staff.record(temporary(5, 9, 2, :location, :text("Rome"), note: `A "trip"`))
  staff.record(temporary(6, schema.last_day, 2, :email, :text("z@example.com")))
  staff.record(change(7, 2, :phone, :text("101")))
  staff.record(change(31, 2, :status, :ended))
  started = `{"field":"status","from":"1970-01-01","value":"active","note":""},`
  pieces: List<Str> = [
    `{"records":[{"kind":"department","entries":[`,
    started,
    `{"field":"name","from":"1970-01-01","value":{"text":"Office"},"note":""},`,
    `{"field":"purpose","from":"1970-01-02","value":{"text":"Files"},"note":""}`,
    `]},{"kind":"position","entries":[`,
    started,
    `{"field":"name","from":"1970-01-01","value":{"text":"Chief"},"note":""},`,
    `{"field":"department","from":"1970-01-01","value":{"link":0},"note":""},`,
    `{"field":"reports_to","from":"1970-01-03","value":"blank","note":""},`,
    `{"field":"stand_in","from":"1970-01-04","value":{"link":2},"note":"","until":"1970-01-05"}`,
    `]},{"kind":"person","entries":[`,
    started,
    `{"field":"status","from":"1970-02-01","value":"ended","note":""},`,
    `{"field":"name","from":"1970-01-01","value":{"text":"Zoë"},"note":""},`,
    `{"field":"position","from":"1970-01-01","value":{"link":1},"note":""},`,
    `{"field":"location","from":"1970-01-06","value":{"text":"Oslo"},"note":""},`,
    `{"field":"location","from":"1970-01-06","value":{"text":"Rome"},`,
    `"note":"A \"trip\"","until":"1970-01-10"},`,
    `{"field":"email","from":"1970-01-07","value":{"text":"z@example.com"},`,
    `"note":"","until":"9999-12-31"},`,
    `{"field":"phone","from":"1970-01-08","value":{"text":"101"},"note":""}`,
    `]}]}`,
  ]
  expect json.encode(staff) == pieces.join("")
  expect load(pieces.join("")) == staff
}
