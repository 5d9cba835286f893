import test_tabs { BrowserTab, css, wait }
import ../helpers { open_office, show_day }

with test_tabs

fn heading(tab: BrowserTab) -> Text { tab.texts(css("h1, .era")).join(", ") }

test "the heading names the day, and Today comes back" {
  tab = open_office()
  show_day(tab, "2027-03-22")
  expect heading(tab) == "March 22, 2027, in 3 weeks"
  tab.click("Today")
  expect heading(tab) == "March 1, 2027, today" and tab.value("Day to show") == "2027-03-01"
}

test "a half-typed date leaves the page where it is" {
  tab = open_office()
  show_day(tab, each("0002-03-01", ""))
  expect heading(tab) == "March 1, 2027, today"
  tab.click(css("nav a", text: "People"))
  expect tab.value("Day to show") == "2027-03-01"
}

test "a page that's left open moves on at midnight" {
  tab = open_office()
  wait(24h)
  expect heading(tab) == "March 2, 2027, today"
}

test "the arrows step from one change to the next" {
  tab = open_office()
  tab.click("Next change")
  expect tab.value("Day to show") == "2027-04-01" and tab.is_disabled("Next change")
  tab.click("Previous change")
  tab.click("Previous change")
  expect tab.value("Day to show") == "2026-10-01"
}

test "playing tells the story from the start, until another day is chosen" {
  tab = open_office()
  tab.click("Play the history")
  expect tab.value("Day to show") == "2026-01-01"
  wait(1s)
  expect tab.value("Day to show") == "2026-06-01"
  show_day(tab, "2026-12-25")
  wait(5s)
  expect tab.value("Day to show") == "2026-12-25"
  tab.click("Play the history")
  wait(5s)
  expect tab.value("Day to show") == "2027-04-01" and tab.is_visible("Play the history")
}
