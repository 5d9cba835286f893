import test_tabs
import ../helpers { cells, open_office, row_names }

test "changes are listed from the latest back, and timed against the day that's shown"
    with test_tabs {
  tab = open_office(address: "/?view=changes")
  expect row_names(tab)[..5] == ["Cy", "Bo", "Di", "Clerk", "Depot"]
  expect cells(tab, 3)[..5]
    == ["Becomes Head", "Leaves", "Moves to Oslo", "Moves to Depot", "Is formed"]
  expect cells(tab, 4)[..4] == ["To come", "Earlier", "Earlier", "Earlier"]
  tab.click("Oct 1, 2026")
  expect cells(tab, 4)[..4] == ["To come", "To come", "This day", "Earlier"]
}
