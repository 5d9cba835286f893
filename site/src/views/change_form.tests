import test_tabs { css }
import ../helpers {
  address_of, begin_change, begin_with, cells, enter, facts_shown, fill, fill_in, has_form,
  history_shown, open_at, open_di, open_record, pick, problem_shown, row_names, saved_text,
  show_day,
}
import ../offices { day, office_history }
import ../rules/fixtures { bo, change, cy, di, head, lead, small_office, temporary }

with test_tabs

test "a backdated change is fitted in before a later one, and is kept" {
  tab = open_record(di)
  begin_change(tab, "2026-05-01")
  fill(tab, "Location", "Porto")
  expect tab.texts(css(".reach"))
    == ["Was “Leeds”. Lasts until Oct 1, 2026, when it becomes “Oslo”."]
  tab.click("Save")
  expect tab.value("Day to show") == "2026-05-01" and facts_shown(tab).has("Location: Porto")
  tab.reload()
  expect facts_shown(tab).has("Location: Oslo")
  expect history_shown(tab) == ["Moves to Oslo", "Moves to Porto", "Joins as Clerk"]
}

test "backdating a half-filled form keeps what was typed, and saves no other field" {
  tab = open_record(di)
  begin_with(tab, "Phone", "101")
  fill(tab, "Takes effect", "2026-05-01")
  tab.click("Save")
  expect history_shown(tab) == ["Moves to Oslo", "Phone: 101", "Joins as Clerk"]
}

test "a second value on the same day replaces the first" {
  tab = open_record(di)
  begin_change(tab, "2026-10-01")
  fill(tab, "Location", "Bergen")
  expect tab.texts(css(".reach")) == ["Replaces “Oslo”, recorded for the same day."]
  tab.click("Save")
  expect history_shown(tab) == ["Moves to Bergen", "Joins as Clerk"]
}

test "the form names a change that it replaces, even one that a temporary change hides" {
  var staff = office_history()
  staff.record(temporary(day("2026-10-01"), day("2026-11-01"), di, :location, :text("Paris")))
  tab = open_at(staff, di)
  begin_change(tab, "2026-10-01")
  fill(tab, "Location", "Lyon")
  expect tab.texts(css(".reach")) == [
    "Replaces “Paris”, recorded for the same day. That was temporary, and this isn't. Also replaces “Oslo”, which was to follow.",
  ]
  tab.click("Save")
  expect history_shown(tab) == ["Moves to Lyon", "Joins as Clerk"]
}

test "the form names a note that it replaces, when the date is chosen last" {
  var staff = office_history()
  staff.record(change(day("2026-10-01"), di, :location, :text("Oslo"), note: "Agreed by Ada"))
  tab = open_at(staff, di)
  begin_with(tab, "Phone", "101")
  tab.type("Note", "New desk")
  fill(tab, "Takes effect", "2026-10-01")
  expect tab.texts(css(".reach")) == ["Replaces that day's note, “Agreed by Ada”.", "Was blank."]
  tab.type("Note", "Agreed by Ada. New desk.")
  expect tab.texts(css(".reach")) == ["Was blank."]
}

test "a change that would loop with a planned one is refused, and can be mended" {
  tab = open_record(lead)
  begin_change(tab, "2027-03-01")
  pick(tab, "Reports to", "Chief")
  tab.click("Save")
  tab.visit(address_of(head, section: "chart"))
  begin_change(tab, "2030-01-01")
  pick(tab, "Reports to", "Clerk")
  tab.click("Save")

  tab.visit(address_of(lead, section: "chart"))
  begin_change(tab, "2028-01-01")
  pick(tab, "Reports to", "Head")
  tab.click("Save")
  expect problem_shown(tab)
    == "That would make a reporting loop on Jan 1, 2030: Head → Clerk → Lead → Head."
  pick(tab, "Reports to", "None")
  expect problem_shown(tab) == ""
  tab.click("Save")
  expect history_shown(tab) == ["Reports to: none", "Reports to Chief", "Is created under Head"]
}

test "a stand-in who is named with the keyboard acts from that day" {
  tab = open_record(head)
  begin_change(tab, "2027-02-10")
  fill(tab, "Stand-in", "di")
  tab.press("enter")
  tab.press("enter")
  expect facts_shown(tab).has("Vacant: Di acts as the named stand-in")
  show_day(tab, "2027-02-09")
  expect facts_shown(tab).has("Vacant: Ada acts as the next manager up")
}

test "a form with a mistake in it isn't saved" {
  tab = open_record(di)
  begin_with(tab, "Phone", "101")
  (label, text) = each(
    ("Name", " "),
    ("Position", "Wizard"),
    ("Takes effect", ""),
    ("Takes effect", "2025-01-01"),
  )
  fill(tab, label, text)
  tab.click("Save")
  expect has_form(tab)
  tab.click("Cancel")
  expect history_shown(tab) == ["Moves to Oslo", "Joins as Clerk"]
}

test "a box with only a zero-width space in it counts as empty" {
  tab = open_record(di)
  begin_with(tab, "Name", "\u{200b}")
  tab.click("Save")
  expect problem_shown(tab) == "Enter a name."
  fill(tab, "Name", "Di")
  fill(tab, "Location", "\u{200b}")
  tab.click("Save")
  expect history_shown(tab) == ["Location: none", "Moves to Oslo", "Joins as Clerk"]
}

test "Escape asks before it throws away what was typed" {
  tab = open_record(di)
  begin_with(tab, "Phone", "101")
  tab.press("escape")
  tab.click("Keep editing")
  expect tab.value("Phone") == "101"
  tab.press("escape")
  tab.click("Discard")
  tab.click("Record a change")
  expect tab.value("Phone") == ""
  tab.click("Save")
  expect problem_shown(tab) == "Nothing was changed."
}

test "a department, a position and a person are added ahead of time" {
  tab = open_record(di)
  show_day(tab, "2027-05-03")
  tab.click("Add")
  tab.click("New department")
  fill(tab, "Name", "Garden")
  tab.click("Save")
  tab.click("Add")
  tab.click("New position")
  fill(tab, "Title", "Gardener")
  pick(tab, "Department", "Garden")
  pick(tab, "Reports to", "Lead")
  tab.click("Save")
  tab.click("Add")
  tab.click("New person")
  fill(tab, "Name", " Eve ")
  pick(tab, "Position", "Gardener")
  tab.double_click("Save")
  expect facts_shown(tab) == ["Position: Gardener", "Department: Garden", "Manager: Cy acting"]
  expect row_names(tab) == ["Ada", "Cy", "Di", "Eve"]
  tab.click("Today")
  expect row_names(tab) == ["Ada", "Cy", "Di"]
}

test "taking a position that's held asks what happens to its holder" {
  tab = open_record(di)
  tab.click("Record a change")
  pick(tab, "Position", "Lead")
  tab.click("Save")
  expect problem_shown(tab) == "Choose what happens to Cy."
  (choice, position) =
    each(("They swap, and Cy becomes Clerk", "Clerk"), ("Cy is left without a position", "—"))
  tab.click(choice)
  tab.click("Save")
  expect cells(tab, 2) == ["Chief", position, "Lead"]
  show_day(tab, "2027-04-01")
  expect cells(tab, 2) == ["Chief", "Head", "Lead"]
}

test "a swap is asked about again if the date is changed to one with nothing to swap" {
  var staff = office_history()
  staff.record(change(day("2027-03-10"), di, :position, :blank))
  tab = open_at(staff, di)
  tab.click("Record a change")
  pick(tab, "Position", "Lead")
  tab.click("They swap, and Cy becomes Clerk")
  fill(tab, "Takes effect", "2027-03-15")
  tab.click("Save")
  expect problem_shown(tab) == "Choose what happens to Cy."
  tab.click("Cy is left without a position")
  tab.click("Save")
  expect cells(tab, 2) == ["Chief", "—", "Lead"]
}

test "a vacancy that's promised to someone else can only be filled for a while" {
  tab = open_record(di)
  tab.click("Record a change")
  pick(tab, "Position", "Head")
  tab.click("Save")
  expect problem_shown(tab) == "Cy and Di would both be Head on Apr 1, 2027."
  tab.type("If it's temporary, change back on", "2027-03-01")
  tab.click("Save")
  expect problem_shown(tab) == "It can only change back after it takes effect."
  tab.type("If it's temporary, change back on", "2027-04-01")
  expect tab.texts(css(".reach")) == ["Was “Clerk”. Changes back on Apr 1, 2027."]
  tab.click("Save")
  expect history_shown(tab)[..2]
    == ["Becomes Clerk (a temporary change ends)", "Becomes Head (temporary, until Apr 1, 2027)"]
  tab.click("Undo")
  expect history_shown(tab) == ["Moves to Oslo", "Joins as Clerk"]
}

test "someone who leaves doesn't get their planned promotion" {
  tab = open_record(cy)
  tab.click("Record leaving")
  expect tab.has_text(css(".reach"), "The last day will be Feb 28, 2027.")
  tab.click("Save")
  expect history_shown(tab) == ["Becomes Head (no effect)", "Leaves", "Joins as Lead"]
  show_day(tab, "2027-04-01")
  expect row_names(tab) == ["Ada", "Di"] and cells(tab, 4) == ["—", "Ada acting"]
}

test "a promotion that someone missed by leaving is said to take effect when they return" {
  var staff = office_history()
  staff.record(change(day("2027-03-10"), cy, :status, :ended))
  staff.record(change(day("2027-06-01"), cy, :status, :active))
  tab = open_at(staff, cy)
  show_day(tab, "2027-06-01")
  expect facts_shown(tab).has("Position: Head")
  expect history_shown(tab)[..3]
    == ["Rejoins", "Becomes Head (no effect until Jun 1, 2027)", "Leaves"]
}

test "the form doesn't promise a promotion on a day that someone is away" {
  var staff = office_history()
  staff.record(change(day("2027-03-10"), cy, :status, :ended))
  tab = open_at(staff, cy)
  tab.click("Record a change")
  pick(tab, "Position", "None")
  expect tab.texts(css(".reach")) == ["Was “Lead”."]
  tab.click("Cancel")

  show_day(tab, "2027-03-20")
  tab.click("Record a return")
  pick(tab, "Position", "None")
  expect tab.texts(css(".reach"))
    == ["Was “Lead”. Lasts until Apr 1, 2027, when it becomes “Head”."]
}

test "someone can return, though not straight into a position that has been filled" {
  tab = open_record(bo)
  tab.click("Record a return")
  fill(tab, "Takes effect", "2027-06-01")
  tab.click("Save")
  expect problem_shown(tab) == "Choose what happens to Cy."
  pick(tab, "Position", "Lead")
  tab.click("Save")
  expect cells(tab, 2) == ["Chief", "Lead", "Head", "Clerk"]
}

test "the form's choices and its hint follow its own date" {
  tab = open_record(head)
  (date, hint, names) = each(
    ("2027-01-31", "Backdated: 4 weeks ago", "None Ada Bo Cy Di"),
    ("2027-03-04", "Planned: in 3 days", "None Ada Cy Di"),
  )
  begin_change(tab, date)
  expect tab.texts(css(".timing")) == [hint]
  tab.click(css("input[aria-label='Stand-in']"))
  expect tab.texts(css("[role=option] span")).join(" ") == names
}

test "a position can't be closed while someone is due to hold it" {
  tab = open_record(head)
  tab.click("Close position")
  tab.click("Save")
  expect problem_shown(tab) == "On Apr 1, 2027, Cy would hold Head, which wouldn't exist."
}

test "the form for a leaving opens on the first day there is, which a backup can name" {
  tab = open_at(small_office(day: day("0000-01-01")), di)
  tab.click("Previous change")
  tab.click("Record leaving")
  fill(tab, "Takes effect", "2027-03-01")
  tab.click("Save")
  expect history_shown(tab) == ["Leaves", "Joins as Clerk"]
}

test "a value that's already in force keeps the form open, which says so" {
  tab = open_di()
  enter(tab, "Location", "Oslo", "06-01")
  expect problem_shown(tab) == "There's nothing to record. Di is already in Oslo on Jun 1, 2027."
  tab.click("Cancel")
  expect tab.is_disabled("Undo")
}

test "an end for a change that's already there keeps the form open, which points to the pencil" {
  tab = open_di()
  enter(tab, "Location", "Paris", "06-01")
  before = saved_text(tab)
  fill_in(tab, "Location", "Paris", "06-01", back: "07-01")
  if each(false, true) { tab.type("Note", "Only for a month") }
  tab.click("Save")
  expect problem_shown(tab).contains("Di is already in Paris on Jun 1, 2027.")
  expect problem_shown(tab).ends_with("use the pencil beside it in the history.")
  expect saved_text(tab) == before
}

test "beside a new value, one that's already in force is said to get no end" {
  tab = open_di()
  fill_in(tab, "Location", "Oslo", "06-01", back: "07-01")
  fill(tab, "Phone", "101")
  expect tab.texts(css(".unchanged"))
    == ["Already in force, so it isn't recorded again with that end."]
  tab.click("Save")
  expect history_shown(tab)[1..] == ["Phone: 101 (temporary, until Jul 1, 2027)", "Joins as Clerk"]
}
