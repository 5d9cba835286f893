import test_tabs { css, open_tab }
import ./helpers { row_names }

with test_tabs

test "the first visit shows the sample company" {
  tab = open_tab("/?view=people")
  expect row_names(tab).first() == "Amara Diallo"
}
