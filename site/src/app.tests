import test_tabs { css, open_tab }
import ./helpers { day, facts_shown, fill, open_office, open_with, row_names, show_day }
import ./rules/directory { Directory }
import ./rules/ledger { Ledger }
import ./rules/timeline { Entry }

with test_tabs

test "the first visit shows the sample company" {
  tab = open_tab("/?view=people")
  expect row_names(tab).first() == "Amara Diallo"
}

// Each person is hired into a new position a week after the last, and later moves office twice.
fn large_company(size: Int) -> Directory {
  var ledger = Ledger()
  for number in 0..size {
    hired = day("2017-01-02") + number * 7
    (position, person) = (ledger.add(:position), ledger.add(:person))
    for (id, name) in [(position, "Post {number}"), (person, "Person {number}")] {
      ledger.put(id, :status, Entry { day: hired, value: :active })
      ledger.put(id, :name, Entry { day: hired, value: :text(name) })
    }

    if number > 0 {
      ledger.put(position, :reports_to, Entry { day: hired, value: :link((number - 1) / 6 * 2) })
    }

    ledger.put(person, :position, Entry { day: hired, value: :link(position) })
    ledger.put(person, :location, Entry { day: hired + 100, value: :text("Leeds") })
    ledger.put(person, :location, Entry { day: hired + 300, value: :text("Oslo") })
  }

  Directory.of(ledger)
}

test "a company of 500 can be browsed and edited" {
  set_time_limit(120s)
  tab = open_with(large_company(500), "/?view=people&open=3")
  tab.click("Record a change")
  fill(tab, "Phone", "101")
  tab.click("Save")
  expect facts_shown(tab).has("Phone: 101")
  for _ in 0..20 { tab.click("Previous change") }
  tab.click("Chart")
  show_day(tab, "2018-01-01")
  expect tab.texts(css(".figures dd")) == ["53", "53", "0"] and tab.count(css(".seat")) == 53
}

test "clicking and typing at random breaks nothing" {
  set_time_limit(120s)
  open_office(address: each("/?open=8", "/?view=positions&open=2")).run_random_steps(80)
}
