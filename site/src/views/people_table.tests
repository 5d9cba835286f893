import test_tabs
import ../helpers { cells, open_office, row_names, show_day }

with test_tabs

test "the People list is redrawn for each day" {
  tab = open_office()
  expect row_names(tab) == ["Ada", "Cy", "Di"]
  expect cells(tab, 2) == ["Chief", "Lead", "Clerk"]
  expect cells(tab, 3) == ["Office", "Office", "Depot"]
  expect cells(tab, 4) == ["—", "Ada acting", "Cy"]
  expect cells(tab, 5) == ["", "", "Oslo"]

  show_day(tab, "2026-05-31")
  expect row_names(tab) == ["Ada", "Bo", "Cy", "Di"]
  expect cells(tab, 3) == ["Office", "Office", "Office", "Office"]
  expect cells(tab, 4) == ["—", "Ada", "Bo", "Cy"]
  expect cells(tab, 5) == ["", "", "", "Leeds"]

  show_day(tab, "2027-04-01")
  expect cells(tab, 2) == ["Chief", "Head", "Clerk"]
  expect cells(tab, 4) == ["—", "Ada", "Cy acting"]

  show_day(tab, "2025-12-31")
  expect tab.is_visible("Nobody is on the staff on this day.")
}
