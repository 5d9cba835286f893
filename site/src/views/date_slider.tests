import test_tabs { css }
import ../helpers { open_office, row_names }
import ../offices { day }

with test_tabs

test "the slider redraws the list" {
  tab = open_office()
  tab.type("Move through time", "{day("2027-01-31")}")
  expect tab.value("Day to show") == "2027-01-31" and row_names(tab) == ["Ada", "Bo", "Cy", "Di"]
}

// The span is 545 days. Four people join on its day 45, and one leaves on its day 441.
test "the graph rises to four people and falls to three" {
  tab = open_office()
  expect tab.attribute(css(".headcount"), "d") == "M0 100 H8.26 V10.0 H80.92 V32.5 H100 V100"
  expect tab.count(css(".tick")) == 5 and tab.texts(css(".year")) == ["2026", "2027"]
}
