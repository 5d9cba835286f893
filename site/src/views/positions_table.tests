import test_tabs
import ../helpers { cells, open_office, row_names, show_day }

test "each position has its holder, or else whoever acts" with test_tabs {
  tab = open_office(address: "/?view=positions")
  expect row_names(tab) == ["Chief", "Clerk", "Head", "Lead"]
  expect cells(tab, 2) == ["Ada", "Di", "Vacant Ada acts", "Cy"]
  expect cells(tab, 3) == ["Office", "Depot", "Office", "Office"]
  expect cells(tab, 4) == ["—", "Lead", "Chief", "Head"]
  show_day(tab, "2027-04-01")
  expect cells(tab, 2) == ["Ada", "Di", "Cy", "Vacant Cy acts"]
  tab.type("Search", "vacant")
  expect row_names(tab) == ["Lead"]
}
