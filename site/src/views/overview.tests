import test_tabs { css }
import ../helpers { open_office, open_with, show_day }
import ../offices { day, office_history }
import ../rules/fixtures { ada, change, di, head }

with test_tabs

test "the overview's figures and lists follow the day" {
  tab = open_office()
  expect tab.texts(css(".figures dd")) == ["3", "4", "1"]
  expect tab.texts(css(".vacancies small")) == ["Ada acts as the next manager up"]
  expect tab.texts(css(".upcoming small")) == ["Becomes Head"]
  show_day(tab, "2026-06-01")
  expect tab.texts(css(".figures dd")) == ["4", "4", "0"]
  expect tab.texts(css(".current a")) == ["Clerk", "Depot"]
  expect tab.texts(css(".upcoming a")) == ["Di", "Bo", "Cy"]
  show_day(tab, "2025-01-01")
  expect tab.texts(css(".figures dd")) == ["0", "0", "0"] and tab.is_visible("and 9 more")
}

test "a vacancy says who acts and why, or that nobody does" {
  var staff = office_history()
  staff.record(change(day("2027-02-01"), head, :stand_in, :link(di)))
  staff.record(change(day("2027-02-01"), ada, :status, :ended))
  tab = open_with(staff, "/")
  expect tab.texts(css(".vacancies small")) == ["Nobody is acting", "Di acts as the named stand-in"]
}
