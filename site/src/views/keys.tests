import test_tabs { css }
import ../helpers { begin_with, facts_shown, open_office, open_record }
import ../rules/fixtures { di }

with test_tabs

test "the keys move through time" {
  tab = open_office()
  for key in ["[", "[", "]"] { tab.press(key) }
  expect tab.value("Day to show") == "2027-02-01"
  tab.press("t")
  expect tab.value("Day to show") == "2027-03-01"
}

test "someone who has left can still be found" {
  tab = open_office()
  tab.press("/")
  tab.type(css("dialog input"), "bo")
  tab.press("enter")
  expect tab.texts(css("h2")) == ["Bo"] and tab.count(css("dialog")) == 0
}

test "the undo key does nothing behind a form" {
  tab = open_record(di)
  begin_with(tab, "Phone", "101")
  tab.click("Save")
  tab.click("Record a change")
  tab.press_in("Cancel", "ctrl+z")
  tab.click("Cancel")
  expect facts_shown(tab).has("Phone: 101")
  tab.press("ctrl+z")
  expect not facts_shown(tab).has("Phone: 101")
}
