import test_tabs
import ../helpers { cells, open_office, row_names, show_day }

test "a department counts its staff and vacancies on the day" with test_tabs {
  tab = open_office(address: "/?view=departments")
  expect row_names(tab) == ["Depot", "Office"]
  expect cells(tab, 2) == ["Di", "Ada"]
  expect cells(tab, 3) == ["1", "2"] and cells(tab, 4) == ["0", "1"]
  show_day(tab, "2026-05-31")
  expect row_names(tab) == ["Office"]
  expect cells(tab, 3) == ["4"] and cells(tab, 4) == ["0"]
}
