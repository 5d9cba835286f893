import test_tabs
import ../helpers { cells, open_office, open_with, row_names, show_day }
import ../offices { day, office_history }
import ../rules/fixtures { change, di }

test "a department counts its staff and vacancies on the day" with test_tabs {
  tab = open_office(address: "/?view=departments")
  expect row_names(tab) == ["Depot", "Office"]
  expect cells(tab, 2) == ["Di", "Ada"]
  expect cells(tab, 3) == ["1", "2"] and cells(tab, 4) == ["0", "1"]
  show_day(tab, "2026-05-31")
  expect row_names(tab) == ["Office"]
  expect cells(tab, 3) == ["4"] and cells(tab, 4) == ["0"]
}

test "a department whose top position is vacant has an acting leader" with test_tabs {
  var staff = office_history()
  staff.record(change(day("2027-03-01"), di, :status, :ended))
  expect cells(open_with(staff, "/?view=departments"), 2) == ["Cy acting", "Ada"]
}
