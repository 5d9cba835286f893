import test_tabs { BrowserTab, css }
import ../helpers { facts_shown, fill, history_shown, open_record, pick, problem_shown, show_day }
import ../rules/fixtures { chief, di, head, lead }

with test_tabs

fn begin_change(tab: BrowserTab, date: Str) {
  tab.click("Record a change")
  fill(tab, "Takes effect", date)
}

test "a backdated change is fitted in before a later one, and is kept" {
  tab = open_record(di)
  begin_change(tab, "2026-05-01")
  fill(tab, "Location", "Porto")
  expect tab.texts(css(".reach"))
    == ["Was “Leeds”. Lasts until Oct 1, 2026, when it becomes “Oslo”."]
  tab.click("Save")
  expect tab.value("Day to show") == "2026-05-01" and facts_shown(tab).has("Location: Porto")
  tab.reload()
  expect facts_shown(tab).has("Location: Oslo")
  expect history_shown(tab) == ["Moves to Oslo", "Moves to Porto", "Joins as Clerk"]
}

test "backdating a half-filled form keeps what was typed, and saves no other field" {
  tab = open_record(di)
  tab.click("Record a change")
  fill(tab, "Phone", "101")
  fill(tab, "Takes effect", "2026-05-01")
  tab.click("Save")
  expect history_shown(tab) == ["Moves to Oslo", "Phone: 101", "Joins as Clerk"]
}

test "a second value on the same day replaces the first" {
  tab = open_record(di)
  begin_change(tab, "2026-10-01")
  fill(tab, "Location", "Bergen")
  expect tab.texts(css(".reach")) == ["Replaces “Oslo”, recorded for the same day."]
  tab.click("Save")
  expect history_shown(tab) == ["Moves to Bergen", "Joins as Clerk"]
}

test "a change that would loop with a planned one is refused, and can be mended" {
  tab = open_record(lead)
  begin_change(tab, "2027-03-01")
  pick(tab, "Reports to", "Chief")
  tab.click("Save")
  tab.visit("/?open={head}")
  begin_change(tab, "2030-01-01")
  pick(tab, "Reports to", "Clerk")
  tab.click("Save")

  tab.visit("/?open={lead}")
  begin_change(tab, "2028-01-01")
  pick(tab, "Reports to", "Head")
  tab.click("Save")
  expect problem_shown(tab)
    == "That would make a reporting loop on Jan 1, 2030: Head → Clerk → Lead → Head."
  pick(tab, "Reports to", "None")
  expect problem_shown(tab) == ""
  tab.click("Save")
  expect history_shown(tab) == ["Reports to: none", "Reports to Chief", "Opens under Head"]
}

test "a stand-in who is named with the keyboard acts from that day" {
  tab = open_record(head)
  begin_change(tab, "2027-02-10")
  fill(tab, "Stand-in", "di")
  tab.press("enter")
  tab.press("enter")
  expect facts_shown(tab).has("Vacant: Di acts as the named stand-in")
  show_day(tab, "2027-02-09")
  expect facts_shown(tab).has("Vacant: Ada acts as the next manager up")
}

test "a form with a mistake in it isn't saved" {
  tab = open_record(di)
  tab.click("Record a change")
  fill(tab, "Phone", "101")
  (label, text) = each(
    ("Name", " "),
    ("Position", "Wizard"),
    ("Takes effect", ""),
    ("Takes effect", "2025-01-01"),
  )
  fill(tab, label, text)
  tab.click("Save")
  expect tab.count(css("dialog.editor")) == 1
  tab.click("Cancel")
  expect history_shown(tab) == ["Moves to Oslo", "Joins as Clerk"]
}

test "Escape asks before it throws away what was typed" {
  tab = open_record(di)
  tab.click("Record a change")
  fill(tab, "Phone", "101")
  tab.press("escape")
  tab.click("Keep editing")
  expect tab.value("Phone") == "101"
  tab.press("escape")
  tab.click("Discard")
  tab.click("Record a change")
  expect tab.value("Phone") == ""
  tab.click("Save")
  expect tab.is_visible("Nothing was changed.")
}
