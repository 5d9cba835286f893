import json
import test_tabs { css, open_tab }
import ./editing/version { Marks, Version }
import ./helpers {
  address_of, amend, begin_with, downloaded_list, facts_shown, fill, history_shown, open_at,
  open_office, open_with, overwrite, preview_list, row_names, saved_text, show_day, show_record,
  shown_on,
}
import ./offices { day }
import ./rules/directory { Directory }
import ./rules/fixtures { change, include }
import ./rules/ledger { Ledger }
import ./rules/schema { Id }
import ./rules/timeline { Entry }

with test_tabs

test "the first visit shows the sample company" {
  tab = open_tab("/?view=people")
  expect row_names(tab).first() == "Amara Diallo"
}

// Each person is hired into a new position a week after the last, and later moves office twice.
fn large_company(size: Int) -> Directory {
  var ledger = Ledger()
  for number in 0..size {
    hired = day("2017-01-02") + number * 7
    (position, person) = (ledger.add(:position), ledger.add(:person))
    for (id, name) in [(position, "Post {number}"), (person, "Person {number}")] {
      ledger.put(id, :status, Entry { day: hired, value: :active })
      ledger.put(id, :name, Entry { day: hired, value: :text(name) })
    }

    if number > 0 {
      ledger.put(position, :reports_to, Entry { day: hired, value: :link((number - 1) / 6 * 2) })
    }

    ledger.put(person, :position, Entry { day: hired, value: :link(position) })
    ledger.put(person, :location, Entry { day: hired + 100, value: :text("Leeds") })
    ledger.put(person, :location, Entry { day: hired + 300, value: :text("Oslo") })
  }

  Directory.of(ledger)
}

test "a company of 500 can be browsed and edited" {
  set_time_limit(120s)
  tab = open_at(large_company(500), 3)
  begin_with(tab, "Phone", "101")
  tab.click("Save")
  expect facts_shown(tab).has("Phone: 101")
  for _ in 0..20 { tab.click("Previous change") }
  tab.click("Chart")
  show_day(tab, "2018-01-01")
  expect tab.texts(css(".figures dd")) == ["53", "53", "0"] and tab.count(css(".seat")) == 53
}

test "in a company of 500 that was entered by hand, an end and an absence can be recorded" {
  set_time_limit(120s)
  marks = Marks { stamps: List.filled_by(1000, id => (Id(id), "{id}")) }
  tab = open_tab(address_of(3))
  overwrite(tab, json.encode(Version { staff: large_company(500), marks }))
  amend(tab, "Apr 19, 2017", "Give it an end")
  fill(tab, "Change back on", "2017-05-01")
  tab.click("Save")
  tab.click("Record leaving")
  fill(tab, "Takes effect", "2020-01-01")
  tab.type("If they come back, return on", "2020-02-01")
  tab.click("Save")
  expect history_shown(tab)[..4]
    == ["Rejoins", "Leaves", "Moves to Oslo", "Location: none (a temporary change ends)"]
}

test "a position with 498 reports can be closed" {
  set_time_limit(120s)
  var staff = large_company(500), flattening = change(day("2027-01-01"), 3, :status, :ended)
  for number in 2..500 {
    include(edit flattening, Id(number * 2), :reports_to, :link(2))
  }

  staff.record(flattening)
  tab = open_at(staff, 2)
  tab.click("Close position")
  tab.type("If it's temporary, reopen on", "2027-09-01")
  expect tab.count(css(".reports li")) == 498
  tab.click("Save")
  show_record(tab, 999)
  expect shown_on(tab, "Manager", ["08-31", "09-01"]) == ["Person 0", "Person 0 acting"]
}

// Person N holds Post N + `shift`, and each manager has six people.
fn large_list(shift: Int) -> Text {
  rows = List.filled_by(500, number => {
    manager: Text = if number == 0 { "" } else { "Person {(number - 1) / 6}" }
    post = "Post {(number + shift) % 500},Team {number % 20}"
    "Person {number},{post},{manager},Rome,p{number}@office.example,+47 555 {number}"
  })

  "Name,Position,Department,Manager,Location,Email,Phone / {rows.join(" / ")}"
}

test "a list of 500 fills an empty directory, and its download has nothing to record" {
  set_time_limit(120s)
  tab = open_with(Directory(), "/")
  preview_list(tab, large_list(0))
  expect tab.is_visible("500 people join · 500 new positions · 20 new departments")
  tab.click("Save")
  expect tab.texts(css(".figures dd")) == ["500", "500", "0"]
  preview_list(tab, downloaded_list(tab))
  expect tab.is_visible("There's nothing to record.")
}

test "a list of 500 gives everyone in a company another position" {
  set_time_limit(120s)
  tab = open_at(large_company(500), 15)
  preview_list(tab, large_list(250))
  tab.click("Save")
  expect facts_shown(tab)[..3] == ["Position: Post 257", "Department: Team 7", "Manager: Person 1"]
}

test "a list of 500 new titles keeps the lines, and its day's ticks stay through another tab's edit" {
  set_time_limit(180s)
  tab = open_at(large_company(500), 15)
  rows = List.filled_by(500, number => "Person {number},Senior {number}")
  preview_list(tab, "Name,Position / {rows.join(" / ")}")
  tab.click("Save")
  show_record(tab, 1007)
  expect shown_on(tab, "Reports to", ["06-01"]) == ["Post 1"]

  amend(tab, "Jun 1, 2027", "Move to another date")
  var saved = json.decode<Version>(saved_text(tab) else "")
  saved.staff.record(change(day("2027-06-01"), 3, :phone, :text("101")))
  overwrite(tab, json.encode(saved))
  expect tab.count(css("dialog fieldset input")) == 1001 and tab.count(css("dialog :checked")) == 1
}

test "clicking and typing at random breaks nothing" {
  set_time_limit(120s)
  open_office(address: each("/?open=8", "/?view=positions&open=2")).run_random_steps(80)
}
