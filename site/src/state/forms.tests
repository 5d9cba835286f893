// What becomes of an open form when another tab saves.
import test_tabs { BrowserTab, css, open_tab }
import ../helpers {
  add_record, address_of, amend, begin_with, downloaded_backup, enter, facts_shown, fill, fill_in,
  has_form, history_shown, open_di, overwrite, pick, problem_shown, replace_all, restore, row_names,
  saved_text,
}
import ../rules/fixtures { bo, di }

with test_tabs

const replaced =
  "The form was closed and nothing was saved, since another tab replaced the whole directory."

const removed = "The form was closed and nothing was saved, since another tab removed its record."

test "a form closes when another tab loads the sample, and says why" {
  (tab, other) = (open_di(), open_tab("/"))
  begin_with(tab, "Name", "Di Lund")
  replace_all(other, "Load the sample company")
  expect not has_form(tab) and tab.is_visible(replaced)
  expect row_names(tab).has("Maren Holt") and not row_names(tab).has("Di Lund")
}

test "a form stays open when another tab makes an edit, and both are kept" {
  (tab, other) = (open_di(), open_tab(address_of(bo, section: "chart")))
  begin_with(tab, "Name", "Di Lund")
  begin_with(other, "Phone", "101")
  other.click("Save")
  tab.click("Save")
  expect row_names(tab) == ["Ada", "Bo", "Di Lund"] and facts_shown(other).has("Phone: 101")
}

test "a form closes when another tab undoes its record, and doesn't pass to the next one" {
  (tab, other) = (open_di(), open_tab("/"))
  add_record(other, "person", "Eve")
  tab.click(css(".row-link", text: "Eve"))
  begin_with(tab, "Phone", "101")
  other.click("Undo")
  add_record(other, "person", "Flo")
  expect not has_form(tab) and tab.is_visible(removed)
  expect other.texts(css("h2")) == ["Flo"] and not facts_shown(other).has("Phone: 101")
}

type Opening = change | leaving | correction | move | ending | removal | addition

// Opens a form for Di, who has a change on Jun 1, or for a new person.
fn open_form(tab: BrowserTab, opening: Opening) {
  match opening {
    :change => begin_with(tab, "Phone", "101")
    :leaving => tab.click("Record leaving")
    :correction => amend(tab, "Jun 1, 2027", "Correct the details")
    :move => amend(tab, "Jun 1, 2027", "Move to another date")
    :ending => amend(tab, "Jun 1, 2027", "Give it an end")
    :removal => amend(tab, "Jun 1, 2027", "Remove from the history")
    :addition => {
      tab.click("Add")
      tab.click("New person")
    }
  }
}

test "every form stays through an edit, and closes with its record or its directory" {
  set_time_limit(240s)
  (tab, other, opening) = (open_di(), open_tab(address_of(di, section: "chart")), each(Opening.all))
  enter(other, "Location", "Paris", "06-01")
  open_form(tab, opening)
  enter(other, "Name", "Dee", "02-01")
  other.click("Undo")
  expect has_form(tab)

  amend(other, "Jan 1, 2026", "Remove from the history")
  other.click("Remove")
  expect has_form(tab) == (opening is :addition) and tab.is_visible(removed) != has_form(tab)
  expect tab.count(css(".toast")) == if has_form(tab) { 0 } else { 1 }
  other.click("Undo")
  if opening is not :addition { open_form(tab, opening) }

  // A backup may be of any directory, so even one that looks the same counts as another.
  restore(other, downloaded_backup(other))
  expect not has_form(tab) and tab.is_visible(replaced)
}

test "a form closes when another tab clears the directory, undoes that or does it again" {
  (tab, other) = (open_di(), open_tab("/"))
  for button in ["Clear everything", "Undo", "Redo"] {
    open_form(tab, :addition)
    if button == "Clear everything" { replace_all(other, button) } else { other.click(button) }
    expect not has_form(tab)
  }
}

test "a question about discarding a form goes with the form" {
  (tab, other) = (open_di(), open_tab("/"))
  begin_with(tab, "Phone", "101")
  tab.press("escape")
  expect tab.is_visible("Keep editing")
  replace_all(other, "Clear everything")
  expect tab.count(css("dialog[open]")) == 0 and tab.is_visible(replaced)
}

test "a tab that missed its record being replaced saves nothing to the new one" {
  (tab, other) = (open_di(), open_tab("/", browser: "elsewhere"))
  overwrite(other, saved_text(tab))
  add_record(other, "person", "Eve")
  overwrite(tab, saved_text(other))
  tab.click(css(".row-link", text: "Eve"))
  begin_with(tab, "Phone", "101")
  other.click("Undo")
  add_record(other, "person", each("Flo", "Eve"))
  overwrite(tab, saved_text(other), is_heard: false)
  tab.click("Save")
  expect not has_form(tab) and tab.is_visible(removed)
  expect saved_text(tab) == saved_text(other)
}

test "a position that was chosen in a form doesn't pass to the next one that's added" {
  (tab, other) = (open_di(), open_tab("/"))
  tab.click("Record a change")
  add_record(other, "position", "Porter")
  pick(tab, "Position", "Porter")
  other.click("Undo")
  add_record(other, "position", "Gardener")
  tab.click("Save")
  expect tab.value("Position") == "Porter"
  expect problem_shown(tab) == "Choose from the list under “Position”, or clear it."
}

fn add_lead(tab: BrowserTab, name: Str) {
  open_form(tab, :addition)
  fill(tab, "Name", name)
  pick(tab, "Position", "Lead")
  tab.click("Save")
}

test "what was chosen for a position's holder doesn't pass to the next person who's added" {
  (tab, other) = (open_di(), open_tab("/"))
  add_lead(other, "Eve")
  tab.click("Record a change")
  pick(tab, "Position", "Lead")
  tab.click("Eve is left without a position")
  other.click("Undo")
  add_lead(other, "Flo")
  tab.click("Save")
  expect problem_shown(tab) == "Choose what happens to Flo."
}

test "what was ticked stays so when another tab records a change on the same day" {
  (tab, other) = (open_di(), open_tab(address_of(bo, section: "chart")))
  fill_in(tab, "Location", "Paris", "06-01")
  fill(tab, "Phone", "101")
  tab.click("Save")
  open_form(tab, :removal)
  tab.click("Di: Phone: 101")
  enter(other, "Phone", "102", "06-01")
  tab.click("Remove")
  expect history_shown(tab) == ["Phone: 101", "Joins as Clerk"]
}
