import test_tabs { css, open_tab }
import ../helpers { open_office, row_names }

with test_tabs

test "a backup brings back a directory that was cleared" {
  tab = open_office()
  tab.click("Your data")
  tab.click("Download a backup")
  backup = tab.downloads()[0]
  expect backup.name == "staff-2027-03-01.json"
  tab.click("Your data")
  tab.click("Clear everything")
  tab.click("Replace")
  expect tab.is_visible("There are no positions on Mar 1, 2027")

  tab.add_file(backup.name, "application/json", backup.body)
  tab.click("Your data")
  tab.type(css("input[type=file]"), backup.name)
  tab.click("Replace")
  tab.click("People")
  expect row_names(tab) == ["Ada", "Cy", "Di"]
}

test "a file that isn't a backup changes nothing" {
  tab = open_office()
  tab.add_file("other.json", "application/json", `{"name":"other"}`.bytes)
  tab.click("Your data")
  tab.type(css("input[type=file]"), "other.json")
  expect tab.is_visible("That file isn't a backup, or it breaks the directory's rules.")
  expect row_names(tab) == ["Ada", "Cy", "Di"]
}

test "the sample stays away once you've started your own" {
  tab = open_tab("/")
  tab.click("Start your own")
  tab.reload()
  expect tab.texts(css(".figures dd")) == ["0", "0", "0"] and not tab.is_visible("Start your own")
}

test "saved data that can't be read is reported, and isn't erased" {
  tab = open_office()
  tab.store(:unsent, "directory", "damaged")
  tab.reload()  // An open page keeps the good copy that it has.
  expect tab.has_text(css(".sample-notice"), "can't be read")
  tab.click("Start your own")
  expect tab.stored(:unsent, "directory.unread") == "damaged"
}
