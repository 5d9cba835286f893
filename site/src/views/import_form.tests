import json
import test_tabs { BrowserTab, css, open_tab }
import ../helpers {
  address_of, cells, choose_list, downloaded_list, enter, facts_shown, fill, has_form, open_at,
  open_di, open_with, overwrite, places, preview_list, problem_shown, replace_all, row_names,
  saved_directory, show_day,
}
import ../lists/examples { on, record, roll }
import ../offices { office_with_a_vacancy, team_after }
import ../rules/directory { Directory }
import ../rules/fixtures { add, bo, chief, clerk, di, head, lead, temporary }

with test_tabs

const nothing = "There's nothing to record."
const whole = "This is the whole staff"

fn summary(tab: BrowserTab) -> Text { tab.texts(css(".summary")).join("") }

fn names_in(tab: BrowserTab, group: Str) -> List<Text> { tab.texts(css(".group-{group} b")) }

fn edits_shown(tab: BrowserTab) -> List<Text> {
  tab.texts(css(".edits td")).chunks(4).map(cells => cells.join(" | "))
}

fn problems_shown(tab: BrowserTab) -> List<Text> { tab.texts(css(".stopped li")) }

test "a list fills an empty directory from the chart, and one Undo empties it" {
  tab = open_with(Directory(), "/")
  show_day(tab, "2027-06-01")
  tab.click("Or bring in a staff list")
  expect tab.value("Takes effect") == "2027-06-01" and tab.is_disabled("Save")
  choose_list(
    tab,
    "Name,Position,Department,Manager,Salary / Flo,Engineer,Lab,Eve,1"
      + " / Gus,Engineer,Lab,Eve,2 / Eve,\"Head, Lab\",Lab,,3",
  )
  expect summary(tab) == "3 people join · 3 new positions · 1 new department"
  expect names_in(tab, "joins") == ["Flo", "Gus", "Eve"] and names_in(tab, "departments") == ["Lab"]
  expect names_in(tab, "positions") == ["Engineer (Flo)", "Engineer (Gus)", "Head, Lab (Eve)"]
  expect tab.is_visible("1 column is skipped: Salary.") and saved_directory(tab) == Directory()
  tab.click("Save")
  expect roll(saved_directory(tab))
    == ["Eve,Head, Lab,Lab", "Flo,Engineer,Lab,Eve", "Gus,Engineer,Lab,Eve"]
  expect tab.texts(css(".figures dd")) == ["3", "3", "0"]
  show_day(tab, "2027-05-31")
  expect tab.texts(css(".figures dd")) == ["0", "0", "0"]
  tab.click("Undo")
  expect saved_directory(tab) == Directory() and tab.is_disabled("Undo")
}

test "a day's download has nothing to record for that day" {
  tab = open_di()
  preview_list(tab, downloaded_list(tab), date: "03-01")
  expect summary(tab) == nothing and tab.is_disabled("Save")
}

test "a download with a phone number, a stand-in and a temporary value has nothing to record" {
  var staff = office_with_a_vacancy()
  record(edit staff, "04-01", di, :phone, :text("+47 555 0101"))
  record(edit staff, "04-01", lead, :stand_in, :link(di))
  staff.record(temporary(on("06-01"), on("07-01"), di, :location, :text("Liège")))
  tab = open_at(staff, di)
  show_day(tab, "2027-06-15")
  preview_list(tab, downloaded_list(tab), date: "06-15")
  tab.click(whole)
  expect summary(tab) == nothing and tab.is_disabled("Save")
}

fn open_with_rome() -> BrowserTab {
  var staff = office_with_a_vacancy()
  record(edit staff, "09-01", di, :location, :text("Rome"))
  tab = open_at(staff, di)
  preview_list(tab, "location;name / Paris; di")
  tab
}

test "an imported value is fitted before a later one, and those who aren't listed stay" {
  tab = open_with_rome()
  expect edits_shown(tab)
    == ["Di | Location | Oslo | Paris Lasts until Sep 1, 2027, when it becomes “Rome”."]
  tab.click("Save")
  expect tab.value("Day to show") == "2027-06-01" and row_names(tab) == ["Ada", "Bo", "Di"]
  expect facts_shown(tab).has("Position: Clerk")
  expect places(tab, ["05-31", "06-01", "09-01"]) == ["Oslo", "Paris", "Rome"]
}

test "if a list is the whole staff, those who aren't on it leave" {
  tab = open_with_rome()
  tab.click(whole)
  expect summary(tab) == "2 people leave · 1 change" and names_in(tab, "leaves") == ["Ada", "Bo"]
  tab.click("Save")
  expect row_names(tab) == ["Di"] and roll(saved_directory(tab), date: "05-31").size == 3
}

test "one import swaps two people, fills a vacancy and adds a position" {
  tab = open_di()
  preview_list(tab, "Name,Position / Bo,Clerk / Di,Head / Eve,Lead / Flo,Lead")
  expect edits_shown(tab) == ["Bo | Position | Head | Clerk", "Di | Position | Clerk | Head"]
  tab.click("Save")
  expect roll(saved_directory(tab))[1..]
    == ["Bo,Clerk,Office,Eve", "Di,Head,Office,Ada,Oslo", "Eve,Lead,Office,Di", "Flo,Lead"]
  expect saved_directory(tab).ledger.ids(:position).size == 5
}

test "a new title keeps its holder's department and manager, and the preview shows both" {
  tab = open_with(team_after([]), "/?view=people")
  preview_list(tab, "Name,Position / Di,Senior Clerk / Flo,Intern")
  expect names_in(tab, "positions") == ["Senior Clerk (Di)", "Intern (Flo)"]
  expect tab.texts(css(".group-positions small")).first()
    == "Department: Office. Reports to: Lead (vacant)."
  tab.click("Save")
  expect row_names(tab) == ["Ada", "Bo", "Di", "Eve", "Flo"]
  expect cells(tab, 2)[2..] == ["Senior Clerk", "Porter", "Intern"]
  expect cells(tab, 3)[2..] == ["Office", "Office", "—"]
  expect cells(tab, 4)[2..] == ["Bo acting", "Bo acting", "—"]
  expect tab.texts(css(".vacancies div > a")) == ["Lead", "Clerk", "Cook"]
}

test "an import only changes a reporting line if the manager would be another" {
  tab = open_di()
  preview_list(tab, "Name,Position,Manager / Di,Clerk,Eve / Eve,Lead,Bo")
  expect summary(tab) == "1 person joins"
    and tab.texts(css(".group-joins small")) == ["Position: Lead."]
  choose_list(tab, "Name,Position,Manager / Di,Clerk,Bo / Eve,Lead,Bo")
  expect edits_shown(tab) == ["Clerk (Di) | Reports to | Lead (vacant) | Head (Bo)"]
  tab.click("Save")
  expect roll(saved_directory(tab))[2..] == ["Di,Clerk,Office,Bo,Oslo", "Eve,Lead,Office,Bo"]
}

test "a loop on a later date stops a whole import" {
  var staff = office_with_a_vacancy()
  record(edit staff, "04-01", clerk, :reports_to, :link(chief))
  record(edit staff, "09-01", head, :reports_to, :link(clerk))
  tab = open_at(staff, di)
  preview_list(tab, "Name,Manager,Location / Ada,,Bergen / Di,Bo,Oslo")
  expect problems_shown(tab)
    == ["That would make a reporting loop on Sep 1, 2027: Head → Clerk → Head."]
  expect tab.is_disabled("Save") and saved_directory(tab) == staff
}

test "an email finds someone under a new name, and one who has left returns" {
  var staff = office_with_a_vacancy()
  record(edit staff, "02-01", di, :email, :text("di@office.example"))
  record(edit staff, "04-01", bo, :status, :ended)
  tab = open_at(staff, di)
  preview_list(tab, "Name,Email / Di Lund,DI@office.example / Bo,")
  expect summary(tab) == "1 person returns · 1 change" and names_in(tab, "returns") == ["Bo"]
  expect edits_shown(tab) == ["Di | Name | Di | Di Lund"]
  tab.click("Save")
  expect roll(saved_directory(tab))[1..]
    == ["Bo,Head,Office,Ada", "Di Lund,Clerk,Office,Bo,Oslo,di@office.example"]
  expect saved_directory(tab).next_id() == staff.next_id()
}

test "the problems of a list's rows are shown together" {
  var staff = office_with_a_vacancy()
  add(edit staff, :person, "Eve", [], day: on("09-01"))
  tab = open_at(staff, di)
  preview_list(tab, "Name,Manager / ,Ada / Di,Zed / Bo,Ada / Bo,Ada / Eve,")
  expect problems_shown(tab) == [
    "Row 2: There's no name.",
    "Row 3: The manager, “Zed”, is unknown. It has to be someone on the staff after the import.",
    "Rows 4 and 5: These are one person, Bo. Namesakes need different emails.",
    "Row 6: Eve only starts on Sep 1, 2027.",
  ]
  expect tab.is_disabled("Save")
}

test "a file that's refused says why, and takes the place of the last one" {
  tab = open_with_rome()
  choose_list(tab, "Title,Pay / Chief,1")
  expect problem_shown(tab) == "That file can't be brought in. Its first row has no Name heading."
  expect summary(tab) == "" and tab.is_disabled("Save")
  tab.add_file("old.csv", "text/csv", concat(["Name\nZo", [u8(0xeb)]]))
  tab.type(css("dialog input[type=file]"), "old.csv")
  expect problem_shown(tab).starts_with("That file can't be read as UTF-8 text.")
  choose_list(tab, "Name / Zoë")
  expect problem_shown(tab) == "" and names_in(tab, "joins") == ["Zoë"]
}

test "an import's preview follows the date, and there's none to save without one" {
  tab = open_with_rome()
  fill(tab, "Takes effect", "2027-10-01")
  expect edits_shown(tab) == ["Di | Location | Rome | Paris"]
  tab.press_in("Takes effect", "enter")
  fill(tab, "Takes effect", "")
  expect summary(tab) == "" and tab.is_disabled("Save")
}

test "an import's preview follows another tab's edits, and closes if it replaces the directory" {
  (tab, other) = (open_with_rome(), open_tab(address_of(di, section: "chart")))
  enter(other, "Location", "Paris", "05-01")
  expect summary(tab) == nothing and tab.is_disabled("Save")
  replace_all(other, "Clear everything")
  expect not has_form(tab) and saved_directory(tab) == Directory()
  expect tab.is_visible(
    "The form was closed and nothing was saved, since another tab replaced the whole directory."
  )
}

test "a preview that missed another tab's edit saves nothing, and catches up" {
  tab = open_with_rome()
  var staff = office_with_a_vacancy()
  record(edit staff, "05-01", di, :location, :text("Bergen"))
  overwrite(tab, json.encode(staff), is_heard: false)
  tab.click("Save")
  expect saved_directory(tab) == staff and edits_shown(tab) == ["Di | Location | Bergen | Paris"]
  expect problem_shown(tab).starts_with("The directory was just changed in another tab.")
  tab.click("Save")
  expect places(tab, ["05-31", "06-01"]) == ["Bergen", "Paris"]
}
