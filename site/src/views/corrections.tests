// What becomes of an open "Correct the details" when another tab saves.
import test_tabs { BrowserTab, css, open_tab }
import ../helpers { amend, day, fill, open_with, places }
import ../rules/fixtures { temporary }
import ../team { di, team_after }

with test_tabs

const lost = "The form was closed and nothing was saved, since another tab moved or removed a change that you were correcting."

fn has_form(tab: BrowserTab) -> Bool { tab.count(css("dialog.editor")) == 1 }

// Di is in "Olso" from Jun 1 until Sep 1, and the first tab has begun to correct that.
fn two_tabs() -> (BrowserTab, BrowserTab) {
  stay = temporary(day("2027-06-01"), day("2027-09-01"), di, :location, :text("Olso"))
  address = "/?view=people&open={di}"
  (tab, other) = (open_with(team_after([stay]), address), open_tab(address))
  amend(tab, "Jun 1, 2027", "Correct the details")
  (tab, other)
}

fn move(tab: BrowserTab, from: Str, to: Str) {
  amend(tab, "{from}, 2027", "Move to another date")
  fill(tab, "New date", "2027-{to}")
  tab.click("Move")
}

fn remove(tab: BrowserTab, date: Str) {
  amend(tab, "{date}, 2027", "Remove from the history")
  tab.click("Remove")
}

test "a correction closes when another tab moves its change" {
  (tab, other) = two_tabs()
  fill(tab, "Location", "Oslo")
  move(other, "Jun 1", "06-08")
  expect not has_form(tab) and tab.is_visible(lost)
  expect places(tab, ["06-01", "06-08", "09-01"]) == ["Leeds", "Olso", "Leeds"]
}

test "or removes it" {
  (tab, other) = two_tabs()
  fill(tab, "Location", "Oslo")
  remove(other, "Jun 1")
  expect not has_form(tab) and tab.is_visible(lost)
  expect places(tab, ["06-01", "06-08", "09-01"]) == ["Leeds", "Leeds", "Leeds"]
}

test "it stays open when only the end is moved, and keeps the new one" {
  (tab, other) = two_tabs()
  fill(tab, "Location", "Oslo")
  move(other, "Sep 1", "10-01")
  tab.click("Save")
  expect places(tab, ["05-31", "06-01", "09-30", "10-01"]) == ["Leeds", "Oslo", "Oslo", "Leeds"]
  expect not tab.is_visible(lost)
}
