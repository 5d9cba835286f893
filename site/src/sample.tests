import json
import ./rules/org { Org }

test "the sample has two vacancies whichever weekday it's opened on" {
  today = 20_000 + each(0..7)
  staff = company(today)
  expect Org.on(staff, today).vacancies().size == 2
  expect json.try_decode<Directory>(json.encode(staff)) == staff
}
