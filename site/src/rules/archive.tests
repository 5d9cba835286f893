import ./fixtures { ada, change, small_office }

fn load(text: Str) -> Directory? { json.try_decode<Directory>(text) }

test "whatever is recorded reads back the same" (day: schema.Day, place: Text, note: Text) {
  var staff = small_office()
  value = if place.is_blank() { Value.blank } else { :text(place) }
  staff.record(directory.Change { ..change(day.abs(), ada, :location, value), note })
  expect load(json.encode(staff)) == staff
}

test "a file that breaks a rule isn't loaded" {
  saved = json.encode(small_office())
  head_line = `{"field":"reports_to","from":"1970-01-01","value":{"link":1},"note":""}`
  expect load(saved.replace(head_line, head_line.replace(`"link":1`, `"link":4`))) is none
  expect load(saved.replace(head_line, head_line.replace(`"link":1`, `"link":99`))) is none
  expect load(saved.replace(head_line, "{head_line},{head_line}")) is none
  expect load(`{}`) is none
}
