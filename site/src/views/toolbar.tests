import test_tabs { css }
import ../helpers { begin_with, facts_shown, open_record }
import ../rules/fixtures { di }

with test_tabs

test "an edit can be undone and made again" {
  tab = open_record(di)
  begin_with(tab, "Phone", "101")
  tab.click("Save")
  tab.click("Undo")
  expect not facts_shown(tab).has("Phone: 101") and tab.is_disabled("Undo")
  tab.click("Redo")
  expect facts_shown(tab).has("Phone: 101") and tab.is_disabled("Redo")
}

test "an edit that's undone on a phone can be made again" {
  tab = open_record(di)
  tab.resize(360, 800)
  begin_with(tab, "Phone", "101")
  tab.click("Save")
  tab.click("Undo")
  tab.click("Redo")
  expect facts_shown(tab).has("Phone: 101")
}

test "every button of the toolbar shows at 320, 360, 390, 600 and 900 pixels" {
  tab = open_record(di)
  expect tab.count(css(".toolbar > button")) == 5
  for width in [320, 360, 390, 600, 900] {
    tab.resize(width, 800)
    for number in 1..=5 {
      expect tab.is_visible(css(".toolbar > button:nth-of-type({number})"))
    }

    expect not tab.overflows_horizontally(css("html"))
  }
}

test "the last 50 edits can be undone, and no more" {
  set_time_limit(240s)
  tab = open_record(di)
  for number in 1..=51 {
    begin_with(tab, "Phone", "{number}")
    tab.click("Save")
  }

  for _ in 0..50 { tab.click("Undo") }
  expect facts_shown(tab).has("Phone: 1") and tab.is_disabled("Undo")
}
