import test_tabs { BrowserTab, css, open_tab }
import ../helpers {
  begin_with, downloaded_backup, downloaded_list, fill, last_download, open_di, open_office,
  open_record, overwrite, replace_all, restore, row_names, show_day, storage_key,
}
import ../rules/fixtures { di }

with test_tabs

test "the staff list is the shown day's" {
  tab = open_di()
  headings = "Name,Position,Department,Manager,Location,Email,Phone"
  people = "Ada,Chief,Office,,,,\r\nBo,Head,Office,Ada,,,\r\nDi,Clerk,Office,Bo,Oslo,,"
  expect downloaded_list(tab) == "\u{feff}{headings}\r\n{people}\r\n"

  show_day(tab, "2026-01-01")
  expect downloaded_list(tab).lines().last() == "Di,Clerk,Office,Cy,Oslo,,"
  expect tab.downloads().map(it => it.name) == ["staff-2027-03-01.csv", "staff-2026-01-01.csv"]
}

test "a backup brings back a directory that was cleared" {
  tab = open_office()
  backup = downloaded_backup(tab)
  expect tab.downloads()[0].name == "staff-2027-03-01.json"
  replace_all(tab, "Clear everything")
  expect tab.is_visible("There are no positions on Mar 1, 2027")

  restore(tab, backup)
  tab.click("People")
  expect row_names(tab) == ["Ada", "Cy", "Di"]
}

test "a file that isn't a backup changes nothing" {
  tab = open_office()
  tab.add_file("other.json", "application/json", `{"name":"other"}`.bytes)
  tab.click("Your data")
  tab.type(css("input[type=file]"), "other.json")
  expect tab.is_visible("That file isn't a backup, or it breaks the directory's rules.")
  expect row_names(tab) == ["Ada", "Cy", "Di"]
}

test "the sample stays away once you've started your own" {
  tab = open_tab("/")
  tab.click("Start your own")
  tab.reload()
  expect tab.texts(css(".figures dd")) == ["0", "0", "0"] and not tab.is_visible("Start your own")
}

test "saved data that can't be read is reported, and isn't erased" {
  tab = open_office()
  overwrite(tab, "damaged")
  tab.reload()  // An open page keeps the good copy that it has.
  expect tab.has_text(css(".sample-notice"), "can't be read")
  tab.click("Start your own")
  expect tab.stored(:unsent, "{storage_key}.unread") == "damaged"
}

const rescue = "Download the unreadable data"

// Returns the unreadable text that "Your data" gives, if it offers one.
fn rescued(tab: BrowserTab) -> Text? {
  tab.click("Your data")
  button = css(".data-menu button", text: rescue)
  if not tab.is_visible(button) {
    tab.press("escape")
    return none
  }

  tab.click(button)
  last_download(tab)
}

test "saved data that can't be read can be downloaded, before and after it's set aside" {
  tab = open_office()
  expect rescued(tab) is none
  overwrite(tab, "damaged")
  tab.reload()
  tab.click(css(".sample-notice button", text: rescue))
  expect last_download(tab) == "damaged"

  tab.click("Start your own")
  tab.click("Add a department")
  fill(tab, "Name", "Garden")
  tab.click("Save")
  tab.reload()
  expect rescued(tab) == "damaged"
  backup = downloaded_backup(tab)
  expect backup.starts_with(`{"records":[{"kind":"department",`)
  expect backup.ends_with(`{"text":"Garden"},"note":""}]}]}`)
}

// The texts are odd in different ways, one comes twice, and there are over nine, as "10" < "2".
test "whatever couldn't be read, the latest is given just as it was saved" {
  set_time_limit(120s)
  tab = open_office()
  texts: List<Text> = [
    "", " Zoë\r\n\t", "\u{feff}\u{0}🙂", `{"records":[`, `{"records":[{"kind":"robot"}]}`, "", "6",
    "7", "8", "9", "10", "11",
  ]
  for text in texts {
    overwrite(tab, text)
    tab.reload()
    expect rescued(tab) == text
    tab.click("Start your own")
    expect rescued(tab) == text
  }

  tab.reload()
  expect rescued(tab) == "11"
}

test "data that's damaged while the page is open is offered in every tab, heard of or not" {
  (tab, other, is_heard) = (open_record(di), open_tab("/"), each(true, false))
  overwrite(tab, "damaged", is_heard: is_heard)
  if is_heard { expect rescued(tab) == "damaged" }
  begin_with(tab, "Phone", "101")
  tab.click("Save")
  expect rescued(tab) == "damaged" and rescued(other) == "damaged"
}

test "unreadable data is still offered when there's no room to set it aside" {
  tab = open_office()
  overwrite(tab, "damaged")
  tab.reload()
  tab.set_storage_full(true)
  tab.click("Start your own")
  expect rescued(tab) == "damaged"
}
