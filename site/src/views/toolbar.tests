import json
import test_tabs { css, open_tab }
import ../helpers { address_of, begin_with, facts_shown, open_record, overwrite, problem_shown }
import ../offices { day, office_history }
import ../rules/fixtures { change, di }

with test_tabs

test "an edit can be undone and made again" {
  tab = open_record(di)
  begin_with(tab, "Phone", "101")
  tab.click("Save")
  tab.click("Undo")
  expect not facts_shown(tab).has("Phone: 101") and tab.is_disabled("Undo")
  tab.click("Redo")
  expect facts_shown(tab).has("Phone: 101") and tab.is_disabled("Redo")
}

test "an edit that's undone on a phone can be made again" {
  tab = open_record(di)
  tab.resize(360, 800)
  begin_with(tab, "Phone", "101")
  tab.click("Save")
  tab.click("Undo")
  tab.click("Redo")
  expect facts_shown(tab).has("Phone: 101")
}

test "every button of the toolbar shows at 320, 360, 390, 600 and 900 pixels" {
  tab = open_record(di)
  expect tab.count(css(".toolbar > button")) == 5
  for width in [320, 360, 390, 600, 900] {
    tab.resize(width, 800)
    for number in 1..=5 {
      expect tab.is_visible(css(".toolbar > button:nth-of-type({number})"))
    }

    expect not tab.overflows_horizontally(css("html"))
  }
}

test "two tabs that edit at once keep both edits, and neither can undo the other's" {
  first = open_record(di)
  second = open_tab(address_of(di, section: "chart"))
  begin_with(first, "Phone", "101")
  begin_with(second, "Location", "Porto")
  first.click("Save")
  second.click("Save")
  expect facts_shown(first)[3..] == ["Location: Porto", "Phone: 101"]
  expect first.is_disabled("Undo")
}

test "a save that this tab hasn't heard of yet isn't written over" {
  tab = open_record(di)
  begin_with(tab, "Phone", "101")
  var elsewhere = office_history()
  elsewhere.record(change(day("2027-01-01"), di, :location, :text("Porto")))
  overwrite(tab, json.encode(elsewhere), is_heard: false)
  tab.click("Save")
  expect problem_shown(tab).contains("another tab")
  tab.click("Save")
  expect facts_shown(tab)[3..] == ["Location: Porto", "Phone: 101"]
}

test "the last 50 edits can be undone, and no more" {
  set_time_limit(240s)
  tab = open_record(di)
  for number in 1..=51 {
    begin_with(tab, "Phone", "{number}")
    tab.click("Save")
  }

  for _ in 0..50 { tab.click("Undo") }
  expect facts_shown(tab).has("Phone: 1") and tab.is_disabled("Undo")
}
