// What becomes of an open form when another tab saves.
import test_tabs { BrowserTab, css, open_tab }
import ../helpers { facts_shown, fill, open_di, row_names }
import ../rules/fixtures { bo }

with test_tabs

const replaced =
  "The form was closed and nothing was saved, since another tab replaced the whole directory."

const removed = "The form was closed and nothing was saved, since another tab removed its record."

fn has_form(tab: BrowserTab) -> Bool { tab.count(css("dialog.editor")) == 1 }

fn replace_all(tab: BrowserTab, choice: Str) {
  tab.click("Your data")
  tab.click(choice)
  tab.click("Replace")
}

fn add_record(tab: BrowserTab, kind: Str, name: Str) {
  tab.click("Add")
  tab.click("New {kind}")
  fill(tab, if kind == "position" { "Title" } else { "Name" }, name)
  tab.click("Save")
}

fn begin_with(tab: BrowserTab, label: Str, text: Str) {
  tab.click("Record a change")
  fill(tab, label, text)
}

test "a form closes when another tab loads the sample, and says why" {
  (tab, other) = (open_di(), open_tab("/"))
  begin_with(tab, "Name", "Di Lund")
  replace_all(other, "Load the sample company")
  expect not has_form(tab) and tab.is_visible(replaced)
  expect row_names(tab).has("Tomás Rivera") and not row_names(tab).has("Di Lund")
}

test "a form stays open when another tab makes an edit, and both are kept" {
  (tab, other) = (open_di(), open_tab("/?open={bo}"))
  begin_with(tab, "Name", "Di Lund")
  begin_with(other, "Phone", "101")
  other.click("Save")
  tab.click("Save")
  expect row_names(tab) == ["Ada", "Bo", "Di Lund"] and facts_shown(other).has("Phone: 101")
}

test "a form closes when another tab undoes its record, and doesn't pass to the next one" {
  (tab, other) = (open_di(), open_tab("/"))
  add_record(other, "person", "Eve")
  tab.click(css(".row-link", text: "Eve"))
  begin_with(tab, "Phone", "101")
  other.click("Undo")
  add_record(other, "person", "Flo")
  expect not has_form(tab) and tab.is_visible(removed)
  expect other.texts(css("h2")) == ["Flo"] and not facts_shown(other).has("Phone: 101")
}
