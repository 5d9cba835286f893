// What the page tests do on the page, and read from it. Their clock starts on March 1, 2027.
import json
import test_tabs { BrowserTab, css, open_tab }
import ./offices { office_history, office_with_a_vacancy }
import ./rules/directory { Directory }
import ./rules/fixtures { di }
import ./rules/schema { Id }

// What the browser has saved.

// This isn't taken from the store, since another key would lose everyone's directory.
pub const storage_key = "directory"

pub fn saved_text(tab: BrowserTab) -> Text? { tab.stored(:unsent, storage_key) }

pub fn saved_directory(tab: BrowserTab) -> Directory {
  json.decode<Directory>(saved_text(tab) else panic("nothing is saved"))
}

// Saves this text as another tab would. Without `is_heard`, the tab misses that.
pub fn overwrite(tab: BrowserTab, text: Str?, is_heard: Bool = true) {
  tab.store(:unsent, storage_key, text, is_heard: is_heard)
}

// Opening the page.

pub fn address_of(id: Id, section: Str = "people") -> Text { "/?view={section}&open={id}" }

pub fn open_with(staff: Directory, address: Str) -> BrowserTab {
  tab = open_tab(address)
  overwrite(tab, json.encode(staff))
  tab.reload()
  tab
}

pub fn open_at(staff: Directory, id: Id) -> BrowserTab { open_with(staff, address_of(id)) }

pub fn open_office(address: Str = "/?view=people") -> BrowserTab {
  open_with(office_history(), address)
}

pub fn open_record(id: Id) -> BrowserTab { open_at(office_history(), id) }

pub fn open_di() -> BrowserTab { open_at(office_with_a_vacancy(), di) }

pub fn show_record(tab: BrowserTab, id: Id) { tab.visit(address_of(id)) }

pub fn show_day(tab: BrowserTab, date: Str) { tab.type("Day to show", date) }

// Reading it back.

pub fn row_names(tab: BrowserTab) -> List<Text> { tab.texts(css(".row-link")) }

pub fn cells(tab: BrowserTab, number: Int) -> List<Text> {
  tab.texts(css("tbody td:nth-child({number})"))
}

// Returns what the side pane says of the open record, as in "Manager: Bo".
pub fn facts_shown(tab: BrowserTab) -> List<Text> {
  (labels, values) = (tab.texts(css(".facts dt")), tab.texts(css(".facts dd")))
  List.filled_by(labels.size, index => "{labels[index]}: {values[index]}")
}

pub fn history_shown(tab: BrowserTab) -> List<Text> { tab.texts(css(".history .what")) }

// Returns what the side pane shows for one field on each of these dates in 2027, such as "06-01".
pub fn shown_on(tab: BrowserTab, label: Str, dates: [Str]) -> List<Text> {
  var values = List<Text>()
  for date in dates {
    show_day(tab, "2027-{date}")
    for fact in facts_shown(tab) { values.push(fact.strip_prefix("{label}: ") else continue) }
  }

  values
}

pub fn places(tab: BrowserTab, dates: [Str]) -> List<Text> { shown_on(tab, "Location", dates) }

pub fn has_form(tab: BrowserTab) -> Bool { tab.count(css("dialog.editor")) == 1 }

pub fn problem_shown(tab: BrowserTab) -> Text { tab.texts(css(".problem")).join("") }

// Filling in forms.

pub fn pick(tab: BrowserTab, label: Str, name: Str) {
  tab.type(css("dialog input[aria-label='{label}']"), name)
  tab.click(css("[role=option] span", text: name))
}

pub fn fill(tab: BrowserTab, label: Str, text: Str) {
  tab.type(css("dialog input[aria-label='{label}']"), text)
}

pub fn begin_change(tab: BrowserTab, date: Str) {
  tab.click("Record a change")
  fill(tab, "Takes effect", date)
}

// Leaves the form open, for the day that's shown.
pub fn begin_with(tab: BrowserTab, label: Str, text: Str) {
  tab.click("Record a change")
  fill(tab, label, text)
}

// Leaves the form open. Its dates are in 2027, such as "06-01".
pub fn fill_in(tab: BrowserTab, label: Str, value: Str, from: Str, back: Str? = none) {
  begin_change(tab, "2027-{from}")
  if label is "Position" | "Reports to" { pick(tab, label, value) } else { fill(tab, label, value) }
  if back is some(date) { tab.type("If it's temporary, change back on", "2027-{date}") }
}

// Does the same, and saves.
pub fn enter(tab: BrowserTab, label: Str, value: Str, from: Str, back: Str? = none) {
  fill_in(tab, label, value, from, back: back)
  tab.click("Save")
}

pub fn add_record(tab: BrowserTab, kind: Str, name: Str) {
  tab.click("Add")
  tab.click("New {kind}")
  fill(tab, if kind == "position" { "Title" } else { "Name" }, name)
  tab.click("Save")
}

pub fn amend(tab: BrowserTab, date: Str, choice: Str) {
  tab.click("Amend the change of {date}")
  tab.click(choice)
}

// Moves a change of 2027 from a day such as "Jun 1" to one such as "06-08".
pub fn move(tab: BrowserTab, from: Str, to: Str) {
  amend(tab, "{from}, 2027", "Move to another date")
  fill(tab, "New date", "2027-{to}")
  tab.click("Move")
}

pub fn remove(tab: BrowserTab, date: Str) {
  amend(tab, "{date}, 2027", "Remove from the history")
  tab.click("Remove")
}

// Using "Your data".

pub fn replace_all(tab: BrowserTab, choice: Str) {
  tab.click("Your data")
  tab.click(choice)
  tab.click("Replace")
}

pub fn last_download(tab: BrowserTab) -> Text {
  file = tab.downloads().last() else panic("nothing was downloaded")
  file.body.utf8() else panic("it isn't text")
}

pub fn downloaded_backup(tab: BrowserTab) -> Text {
  tab.click("Your data")
  tab.click("Download a backup")
  last_download(tab)
}

pub fn restore(tab: BrowserTab, backup: Str) {
  tab.add_file("backup.json", "application/json", backup.bytes)
  tab.click("Your data")
  tab.type(css("input[type=file]"), "backup.json")
  tab.click("Replace")
}

pub fn downloaded_list(tab: BrowserTab) -> Text {
  tab.click("Your data")
  tab.click("Download this day's staff list")
  last_download(tab)
}

// Chooses a file in the open import dialog. A slash separates its rows.
pub fn choose_list(tab: BrowserTab, file: Str) {
  tab.add_file("payroll.csv", "text/csv", file.replace(" / ", "\n").bytes)
  tab.type(css("dialog input[type=file]"), "payroll.csv")
}

pub fn preview_list(tab: BrowserTab, file: Str, date: Str = "06-01") {
  tab.click("Your data")
  tab.click("Bring in a staff list")
  choose_list(tab, file)
  fill(tab, "Takes effect", "2027-{date}")
}
