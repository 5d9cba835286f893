// What becomes of an open form when another tab saves. That a closing's list and an import's
// preview keep up is tested with the rest of those forms.
import json
import test_tabs { BrowserTab, css, open_tab }
import ../helpers {
  add_record, address_of, amend, begin_with, downloaded_backup, enter, facts_shown, fill, fill_in,
  has_form, history_shown, move, open_at, open_di, open_record, overwrite, pick, places,
  preview_list, problem_shown, remove, replace_all, restore, row_names, saved_directory, saved_text,
  show_day, shown_on,
}
import ../offices { day, office_history, team_after }
import ../reports/names { value_text }
import ../rules/directory { Change, Directory }
import ../rules/fixtures { add, bo, change, di, eve, temporary }
import ../rules/ledger { Spot }

with test_tabs

// Any form, and saving.

const replaced =
  "The form was closed and nothing was saved, since another tab replaced the whole directory."

const removed = "The form was closed and nothing was saved, since another tab removed its record."

test "a form closes when another tab loads the sample, and says why" {
  (tab, other) = (open_di(), open_tab("/"))
  begin_with(tab, "Name", "Di Lund")
  replace_all(other, "Load the sample company")
  expect not has_form(tab) and tab.is_visible(replaced)
  expect row_names(tab).has("Maren Holt") and not row_names(tab).has("Di Lund")
}

test "a form stays open when another tab makes an edit, and both are kept" {
  (tab, other) = (open_di(), open_tab(address_of(bo, section: "chart")))
  begin_with(tab, "Name", "Di Lund")
  begin_with(other, "Phone", "101")
  other.click("Save")
  tab.click("Save")
  expect row_names(tab) == ["Ada", "Bo", "Di Lund"] and facts_shown(other).has("Phone: 101")
}

test "two tabs that edit at once keep both edits, and neither can undo the other's" {
  first = open_record(di)
  second = open_tab(address_of(di, section: "chart"))
  begin_with(first, "Phone", "101")
  begin_with(second, "Location", "Porto")
  first.click("Save")
  second.click("Save")
  expect facts_shown(first)[3..] == ["Location: Porto", "Phone: 101"]
  expect first.is_disabled("Undo")
}

test "a save that this tab hasn't heard of yet isn't written over" {
  tab = open_record(di)
  begin_with(tab, "Phone", "101")
  var elsewhere = office_history()
  elsewhere.record(change(day("2027-01-01"), di, :location, :text("Porto")))
  overwrite(tab, json.encode(elsewhere), is_heard: false)
  tab.click("Save")
  expect problem_shown(tab).contains("another tab")
  tab.click("Save")
  expect facts_shown(tab)[3..] == ["Location: Porto", "Phone: 101"]
}

test "a form closes when another tab undoes its record, and doesn't pass to the next one" {
  (tab, other) = (open_di(), open_tab("/"))
  add_record(other, "person", "Eve")
  tab.click(css(".row-link", text: "Eve"))
  begin_with(tab, "Phone", "101")
  other.click("Undo")
  add_record(other, "person", "Flo")
  expect not has_form(tab) and tab.is_visible(removed)
  expect other.texts(css("h2")) == ["Flo"] and not facts_shown(other).has("Phone: 101")
}

type Opening = change | leaving | correction | move | ending | removal | addition

// Opens a form for Di, who has a change on Jun 1, or for a new person.
fn open_form(tab: BrowserTab, opening: Opening) {
  match opening {
    :change => begin_with(tab, "Phone", "101")
    :leaving => tab.click("Record leaving")
    :correction => amend(tab, "Jun 1, 2027", "Correct the details")
    :move => amend(tab, "Jun 1, 2027", "Move to another date")
    :ending => amend(tab, "Jun 1, 2027", "Give it an end")
    :removal => amend(tab, "Jun 1, 2027", "Remove from the history")
    :addition => {
      tab.click("Add")
      tab.click("New person")
    }
  }
}

test "every form stays through an edit, and closes with its record or its directory" {
  set_time_limit(240s)
  (tab, other, opening) = (open_di(), open_tab(address_of(di, section: "chart")), each(Opening.all))
  enter(other, "Location", "Paris", "06-01")
  open_form(tab, opening)
  enter(other, "Name", "Dee", "02-01")
  other.click("Undo")
  expect has_form(tab)

  amend(other, "Jan 1, 2026", "Remove from the history")
  other.click("Remove")
  expect has_form(tab) == (opening is :addition) and tab.is_visible(removed) != has_form(tab)
  expect tab.count(css(".toast")) == if has_form(tab) { 0 } else { 1 }
  other.click("Undo")
  if opening is not :addition { open_form(tab, opening) }

  // A backup may be of any directory, so even one that looks the same counts as another.
  restore(other, downloaded_backup(other))
  expect not has_form(tab) and tab.is_visible(replaced)
}

test "a form closes when another tab clears the directory, undoes that or does it again" {
  (tab, other) = (open_di(), open_tab("/"))
  for button in ["Clear everything", "Undo", "Redo"] {
    open_form(tab, :addition)
    if button == "Clear everything" { replace_all(other, button) } else { other.click(button) }
    expect not has_form(tab)
  }
}

test "a question about discarding a form goes with the form" {
  (tab, other) = (open_di(), open_tab("/"))
  begin_with(tab, "Phone", "101")
  tab.press("escape")
  expect tab.is_visible("Keep editing")
  replace_all(other, "Clear everything")
  expect tab.count(css("dialog[open]")) == 0 and tab.is_visible(replaced)
}

test "a tab that missed its record being replaced saves nothing to the new one" {
  (tab, other) = (open_di(), open_tab("/", browser: "elsewhere"))
  overwrite(other, saved_text(tab))
  add_record(other, "person", "Eve")
  overwrite(tab, saved_text(other))
  tab.click(css(".row-link", text: "Eve"))
  begin_with(tab, "Phone", "101")
  other.click("Undo")
  add_record(other, "person", each("Flo", "Eve"))
  overwrite(tab, saved_text(other), is_heard: false)
  tab.click("Save")
  expect not has_form(tab) and tab.is_visible(removed)
  expect saved_text(tab) == saved_text(other)
}

test "a form for someone whose import is undone doesn't pass to the next import's newcomer" {
  (tab, other) = (open_di(), open_tab("/", browser: "elsewhere"))
  overwrite(other, saved_text(tab))
  preview_list(other, "Name / Eve", date: "02-01")
  other.click("Save")
  overwrite(tab, saved_text(other))
  tab.click(css(".row-link", text: "Eve"))
  tab.click("Record a change")
  other.click("Undo")
  preview_list(other, "Name / Flo", date: "02-01")
  other.click("Save")
  overwrite(tab, saved_text(other))
  expect not has_form(tab) and row_names(tab).has("Flo")
}

test "a position that was chosen in a form doesn't pass to the next one that's added" {
  (tab, other) = (open_di(), open_tab("/"))
  tab.click("Record a change")
  add_record(other, "position", "Porter")
  pick(tab, "Position", "Porter")
  other.click("Undo")
  add_record(other, "position", "Gardener")
  tab.click("Save")
  expect tab.value("Position") == "Porter"
  expect problem_shown(tab) == "Choose from the list under “Position”, or clear it."
}

fn add_lead(tab: BrowserTab, name: Str) {
  open_form(tab, :addition)
  fill(tab, "Name", name)
  pick(tab, "Position", "Lead")
  tab.click("Save")
}

test "what was chosen for a position's holder doesn't pass to the next person who's added" {
  (tab, other) = (open_di(), open_tab("/"))
  add_lead(other, "Eve")
  tab.click("Record a change")
  pick(tab, "Position", "Lead")
  tab.click("Eve is left without a position")
  other.click("Undo")
  add_lead(other, "Flo")
  tab.click("Save")
  expect problem_shown(tab) == "Choose what happens to Flo."
}

// The boxes in a dialog for removing, moving or ending.

const withdrawn =
  "The form was closed and nothing was saved, since another tab changed something that was ticked."

fn ticked(tab: BrowserTab) -> List<Text> {
  tab.texts(css("dialog fieldset label")).filter(label => tab.is_checked(label))
}

// On Jun 1, Di moves to Oslo and gets a phone number.
fn two_tabs_on_di() -> (BrowserTab, BrowserTab) {
  staff = team_after([
    change(day("2027-06-01"), di, :location, :text("Oslo")),
    change(day("2027-06-01"), di, :phone, :text("101")),
  ])

  (open_at(staff, di), open_tab(address_of(di)))
}

fn end_the_move(tab: BrowserTab) {
  amend(tab, "Jun 1, 2027", "Give it an end")
  tab.click("Di: Moves to Oslo")
  fill(tab, "Change back on", "2027-09-01")
  tab.click("Save")
}

test "what was ticked stays so when another tab records a change on the same day" {
  (tab, other) = (open_di(), open_tab(address_of(bo, section: "chart")))
  fill_in(tab, "Location", "Paris", "06-01")
  fill(tab, "Phone", "101")
  tab.click("Save")
  open_form(tab, :removal)
  tab.click("Di: Phone: 101")
  enter(other, "Phone", "102", "06-01")
  tab.click("Remove")
  expect history_shown(tab) == ["Phone: 101", "Joins as Clerk"]
}

test "a change that was unticked stays so when another tab gives it an end" {
  (tab, other) = two_tabs_on_di()
  amend(tab, "Jun 1, 2027", "Remove from the history")
  tab.click("Di: Moves to Oslo")
  end_the_move(other)
  expect ticked(tab) == ["Di: Phone: 101"]
  tab.click("Remove")
  expect places(tab, ["06-01", "09-01"]) == ["Oslo", "Leeds"]
  expect shown_on(tab, "Phone", ["06-01"]).is_empty() and not tab.is_visible(withdrawn)
}

test "a dialog closes when another tab makes what's ticked one of a record's first values" {
  var staff = team_after([])
  fay = staff.next_id()
  add(edit staff, :person, "Fay", [], day: day("2027-05-01"))
  staff.record(change(day("2027-06-01"), fay, :phone, :text("101")))
  staff.record(change(day("2027-08-01"), fay, :location, :text("Rome")))
  (tab, other) = (open_at(staff, fay), open_tab(address_of(fay)))
  amend(tab, "Jun 1, 2027", "Remove from the history")
  amend(other, "May 1, 2027", "Move to another date")
  fill(other, "New date", "2027-06-01")
  other.click("Move")
  expect not has_form(tab) and tab.is_visible(withdrawn)
  expect history_shown(tab) == ["Moves to Rome", "Joins"]
  show_day(tab, "2027-06-01")
  expect tab.is_visible("On the staff since Jun 1, 2027") and facts_shown(tab).has("Phone: 101")
  expect places(tab, ["07-31", "08-01"]) == ["Rome"]
}

test "a change that was ticked stays so when another tab corrects it and gives it an end" {
  (tab, other) = two_tabs_on_di()
  amend(tab, "Jun 1, 2027", "Move to another date")
  tab.click("Di: Phone: 101")
  end_the_move(other)
  amend(other, "Jun 1, 2027", "Correct the details")
  fill(other, "Location", "Bergen")
  fill(other, "Email", "di@x")
  other.click("Save")
  expect ticked(tab) == ["Di: Moves to Bergen (temporary, until Sep 1, 2027)"]
  expect tab.count(css("dialog fieldset label")) == 3
  fill(tab, "New date", "2027-06-08")
  tab.click("Move")
  expect places(tab, ["06-01", "06-08", "09-01"]) == ["Leeds", "Bergen", "Leeds"]
  expect shown_on(tab, "Phone", ["06-01"]) == ["101"] and not tab.is_visible(withdrawn)
}

test "an end isn't given to a change that another tab has just given one" {
  (tab, other) = two_tabs_on_di()
  amend(tab, "Jun 1, 2027", "Give it an end")
  tab.click("Di: Moves to Oslo")
  end_the_move(other)
  expect not has_form(tab) and tab.texts(css(".toast")).size == 1
  expect tab.is_visible(withdrawn)
}

test "a tab that missed another's edit removes nothing until it has caught up" {
  (tab, _) = two_tabs_on_di()
  amend(tab, "Jun 1, 2027", "Remove from the history")
  tab.click("Di: Moves to Oslo")
  unseen = json.encode(team_after([
    temporary(day("2027-06-01"), day("2027-09-01"), di, :location, :text("Oslo")),
    change(day("2027-06-01"), di, :phone, :text("101")),
  ]))

  overwrite(tab, unseen, is_heard: false)
  tab.click("Remove")
  expect saved_text(tab) == unseen and ticked(tab) == ["Di: Phone: 101"]
  expect problem_shown(tab).starts_with("The directory was just changed in another tab.")
}

test "a dialog's message stays through another tab's edit, and goes with your own input" {
  staff = team_after([change(day("2027-06-01"), di, :location, :text("Oslo"))])
  (tab, other) = (open_at(staff, di), open_tab(address_of(eve)))
  move(tab, "Jun 1", "06-01")
  said = "That's on Jun 1, 2027 already. Choose another date."
  expect problem_shown(tab) == said
  enter(other, "Phone", "101", "06-01")
  expect tab.is_visible("Eve: Phone: 101") and problem_shown(tab) == said
  fill(tab, "New date", "2027-06-08")
  expect problem_shown(tab) == ""
}

// "Correct the details".

const lost = "The form was closed and nothing was saved, since another tab moved or removed a change that you were correcting."

const june = day("2027-06-01")
const september = day("2027-09-01")

fn stay_in(place: Str) -> Change { temporary(june, september, di, :location, :text(place)) }

// Di is in "Olso" from Jun 1 until Sep 1, and the first tab has begun to correct that.
fn two_tabs_on_a_correction() -> (BrowserTab, BrowserTab) {
  (tab, other) = (open_at(team_after([stay_in("Olso")]), di), open_tab(address_of(di)))
  amend(tab, "Jun 1, 2027", "Correct the details")
  (tab, other)
}

test "a correction closes when another tab moves its change" {
  (tab, other) = two_tabs_on_a_correction()
  fill(tab, "Location", "Oslo")
  move(other, "Jun 1", "06-08")
  expect not has_form(tab) and tab.is_visible(lost)
  expect places(tab, ["06-01", "06-08", "09-01"]) == ["Leeds", "Olso", "Leeds"]
}

test "a correction closes when another tab removes its change" {
  (tab, other) = two_tabs_on_a_correction()
  fill(tab, "Location", "Oslo")
  remove(other, "Jun 1")
  expect not has_form(tab) and tab.is_visible(lost)
  expect places(tab, ["06-01", "06-08", "09-01"]) == ["Leeds", "Leeds", "Leeds"]
}

test "a correction stays open when another tab moves only its end, and keeps the new one" {
  (tab, other) = two_tabs_on_a_correction()
  fill(tab, "Location", "Oslo")
  move(other, "Sep 1", "10-01")
  tab.click("Save")
  expect places(tab, ["05-31", "06-01", "09-30", "10-01"]) == ["Leeds", "Oslo", "Oslo", "Leeds"]
  expect not tab.is_visible(lost)
}

test "a correction with nothing typed in it closes when another tab moves its change" {
  (tab, other) = two_tabs_on_a_correction()
  move(other, "Jun 1", "06-08")
  expect not has_form(tab) and tab.texts(css(".toast")).size == 1 and tab.is_visible(lost)
}

test "a correction is held back for as long as another tab's shorter change replaces its own" {
  (tab, other) = two_tabs_on_a_correction()
  fill(tab, "Location", "Oslo")
  enter(other, "Location", "Rome", "06-01", back: "07-01")
  tab.click("Save")
  expect problem_shown(tab)
    == "Another tab has replaced this change of “Location” until Jul 1, 2027, so it can't be corrected."
  other.click("Undo")
  tab.click("Save")
  expect places(tab, ["06-01", "08-31", "09-01"]) == ["Oslo", "Oslo", "Leeds"]
}

test "a correction whose tab missed its change being moved saves nothing, and then closes" {
  (tab, _) = two_tabs_on_a_correction()
  fill(tab, "Location", "Oslo")
  unseen = json.encode(team_after([Change { ..stay_in("Olso"), day: june + 7 }]))
  overwrite(tab, unseen, is_heard: false)
  tab.click("Save")
  expect not has_form(tab) and tab.is_visible(lost) and saved_text(tab) == unseen
}

test "a correction closes when you touch a field whose change another tab has removed" {
  staff =
    team_after([change(june, di, :location, :text("Olso")), change(june, di, :phone, :text("101"))])
  (tab, other) = (open_at(staff, di), open_tab(address_of(di)))
  amend(tab, "Jun 1, 2027", "Correct the details")
  fill(tab, "Location", "Oslo")
  amend(other, "Jun 1, 2027", "Remove from the history")
  other.click("Di: Moves to Olso")
  other.click("Remove")
  before = saved_text(other)
  expect has_form(tab) and history_shown(other) == ["Moves to Olso", "Joins as Clerk"]
  fill(tab, "Phone", "102")
  expect not has_form(tab) and tab.is_visible(lost) and saved_text(tab) == before
  expect places(tab, ["06-01"]) == ["Olso"]
}

// Every kind of edit to the stay, and some to what's around it.
table Meddling       | closes: Bool | stays_correctable: Bool {
  move_start         | true         | false
  remove             | true         | false
  replace_for_longer | true         | false
  replace_for_less   | false        | false
  move_end           | false        | true
  remove_end         | false        | true
  correct            | false        | true
  move_phone         | false        | true
  add_later_change   | false        | true
}

fn meddle(edit staff: Directory, meddling: Meddling) {
  stay = Spot { id: di, field: :location, day: june, until: september }
  match meddling {
    :move_start => staff.move([stay], june - 7)
    :remove => staff.erase([stay])
    :replace_for_longer => staff.record(change(june, di, :location, :text("Rome")))
    :replace_for_less => staff.record(temporary(june, june + 7, di, :location, :text("Rome")))
    :move_end => staff.move([], june + 7, ends: [stay])
    :remove_end => staff.erase([], ends: [stay])
    :correct => staff.record(stay_in("Osl"))
    :move_phone => staff.move([Spot { id: di, field: :phone, day: june }], june + 7)
    :add_later_change => staff.record(change(june + 7, di, :location, :text("Rome")))
  }
}

// Returns the start, the end and the text of each of Di's changes of location.
fn moves_in(staff: Directory) -> List<(Int, Int?, Text)> {
  (staff.ledger.timeline(di, :location) else return []).entries.map(
    it => (Int(it.day), it.until.map(end => Int(end)), value_text(staff.ledger, it.value, it.day))
  )
}

test "whatever another tab does, a correction alters its own change's value or nothing" {
  set_time_limit(240s)
  before = team_after([stay_in("Olso"), change(june, di, :phone, :text("101"))])
  (tab, types_first) = (open_at(before, di), each(true, false))
  for meddling in Meddling.all {
    var staff = copy before
    meddle(edit staff, meddling)
    overwrite(tab, json.encode(before))
    tab.reload()
    amend(tab, "Jun 1, 2027", "Correct the details")
    if types_first { fill(tab, "Location", "Oslo") } else { fill(tab, "Name", "Di") }
    overwrite(tab, json.encode(staff))
    if not types_first { fill(tab, "Location", "Oslo") }
    is_closed = not has_form(tab)
    if not is_closed { tab.click("Save") }

    expect moves_in(saved_directory(tab)) == moves_in(staff).map(((start, end, text)) => {
      (
        start,
        end,
        if meddling.stays_correctable and start == june { Text("Oslo") } else { copy text },
      )
    })

    expect is_closed == meddling.closes and tab.is_visible(lost) == is_closed
  }
}
