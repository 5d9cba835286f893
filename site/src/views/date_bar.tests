import test_tabs { BrowserTab, css, wait }
import ../helpers { open_office, show_day }

with test_tabs

fn heading(tab: BrowserTab) -> Text { tab.texts(css("h1, .era")).join(", ") }

test "the heading names the day, and Today comes back" {
  tab = open_office()
  show_day(tab, "2027-03-22")
  expect heading(tab) == "March 22, 2027, in 3 weeks"
  tab.click("Today")
  expect heading(tab) == "March 1, 2027, today" and tab.value("Day to show") == "2027-03-01"
}

test "a half-typed date leaves the page where it is" {
  tab = open_office()
  show_day(tab, each("0002-03-01", ""))
  expect heading(tab) == "March 1, 2027, today"
  tab.click(css("nav a", text: "People"))
  expect tab.value("Day to show") == "2027-03-01"
}

test "a page that's left open moves on at midnight" {
  tab = open_office()
  wait(24h)
  expect heading(tab) == "March 2, 2027, today"
}
