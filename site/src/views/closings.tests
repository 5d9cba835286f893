// Closing a position that others report to.
import json
import test_tabs { BrowserTab, css, open_tab }
import ../helpers {
  add_record, address_of, amend, enter, fill, history_shown, open_at, overwrite, pick,
  problem_shown, saved_directory, saved_text, show_record, shown_on,
}
import ../offices { day, team_after }
import ../rules/directory { Change, Directory }
import ../rules/fixtures {
  ada, add, change, chief, clerk, cook, di, eve, head, lead, office, porter, temporary,
}
import ../rules/schema { Id }

with test_tabs

const choice = "Its reports go to"

// These take dates in 2027, such as "06-01".
fn line_change(date: Str, id: Id, boss: Id) -> Change {
  change(day("2027-{date}"), id, :reports_to, :link(boss))
}

fn ending(date: Str, id: Id) -> Change { change(day("2027-{date}"), id, :status, :ended) }

fn begin_closing(staff: Directory, id: Id, date: Str = "06-01") -> BrowserTab {
  tab = open_at(staff, id)
  tab.click("Close position")
  fill(tab, "Takes effect", "2027-{date}")
  tab
}

fn listed(tab: BrowserTab) -> List<Text> { tab.texts(css(".reports li > span")) }

fn offered(tab: BrowserTab) -> Text { tab.value(css("input[aria-label='{choice}']")) }

fn facts_of(tab: BrowserTab, id: Id, label: Str, dates: [Str]) -> List<Text> {
  show_record(tab, id)
  shown_on(tab, label, dates)
}

fn bosses(tab: BrowserTab, id: Id, dates: [Str]) -> List<Text> {
  facts_of(tab, id, "Reports to", dates)
}

test "a closing hands its reports to its own boss, and theirs stay with them" {
  tab = begin_closing(team_after([]), lead)
  expect listed(tab) == ["Clerk (Di)", "Cook (vacant)"] and offered(tab) == "Head"
  expect tab.count(css(".reports .reach")) == 0
  tab.click("Save")
  expect history_shown(tab) == ["Closes", "Is created under Head"]
  for id in [clerk, cook] {
    expect bosses(tab, id, ["05-31", "06-01"]) == ["Lead", "Head"]
  }

  expect bosses(tab, porter, ["06-01"]) == ["Cook"]
  expect facts_of(tab, di, "Manager", ["05-31", "06-01"]) == ["Bo acting", "Bo"]
  expect shown_on(tab, "Position", ["06-01"]) == ["Clerk"]
  expect shown_on(tab, "Department", ["06-01"]) == ["Office"]
}

test "one Undo takes back a closing and its moves" {
  tab = begin_closing(team_after([]), lead)
  if each(false, true) { tab.type("If it's temporary, reopen on", "2027-09-01") }
  tab.click("Save")
  tab.click("Undo")
  expect shown_on(tab, "Oversees", ["06-01"]) == ["Clerk, Cook"] and tab.is_disabled("Undo")
  show_record(tab, clerk)
  expect history_shown(tab) == ["Is created under Lead"]
}

test "a closing's moves end with its reopening, and its note goes with the closing alone" {
  tab = begin_closing(team_after([]), lead)
  tab.type("If it's temporary, reopen on", "2027-09-01")
  tab.type("Note", "Summer")
  tab.click("Save")
  expect tab.texts(css(".history .note")) == ["Summer"]
  for id in [clerk, cook] {
    expect bosses(tab, id, ["06-01", "08-31", "09-01"]) == ["Head", "Head", "Lead"]
    expect tab.count(css(".history .note")) == 0
      and history_shown(tab) == [
        "Reports to Lead (a temporary change ends)",
        "Reports to Head (temporary, until Sep 1, 2027)",
        "Is created under Lead",
      ]
  }
}

test "when a position at the top closes, its reports go to none" {
  tab = begin_closing(team_after([ending("04-01", ada)]), chief)
  expect listed(tab) == ["Head (Bo)"] and offered(tab) == ""
  expect tab.attribute(css("dialog .picker"), "placeholder") == "None"
  tab.click("Save")
  expect bosses(tab, head, ["05-31", "06-01"]) == ["Chief", "—"]
}

test "a position that's held can't be closed, and its reports stay" {
  tab = begin_closing(team_after([]), head)
  before = saved_text(tab)
  tab.click("Save")
  expect problem_shown(tab) == "On Jun 1, 2027, Bo would hold Head, which wouldn't exist."
  expect saved_text(tab) == before
  tab.click("Cancel")
  expect bosses(tab, lead, ["06-01"]) == ["Head"]
}

test "a position with no reports closes with no list and no choice" {
  tab = begin_closing(team_after([ending("04-01", eve)]), porter)
  expect tab.count(css(".reports")) == 0 and tab.count(css("dialog .picker")) == 0
  tab.click("Save")
  expect history_shown(tab) == ["Closes", "Is created under Cook"]
}

test "a closing's moves stay where they are when it's removed or moved" {
  tab = begin_closing(team_after([]), lead)
  tab.click("Save")
  if each(true, false) {
    amend(tab, "Jun 1, 2027", "Remove from the history")
    tab.click("Remove")
  } else {
    amend(tab, "Jun 1, 2027", "Move to another date")
    fill(tab, "New date", "2027-07-01")
    tab.click("Move")
  }

  expect bosses(tab, lead, ["06-01"]) == ["Head"]
  for id in [clerk, cook] {
    expect bosses(tab, id, ["05-31", "06-01"]) == ["Lead", "Head"]
  }
}

test "a position that would only report to a closed one later isn't moved, and stops the closing" {
  tab = begin_closing(team_after([line_change("07-01", porter, lead)]), lead)
  before = saved_text(tab)
  expect listed(tab) == ["Clerk (Di)", "Cook (vacant)"]
  tab.click("Save")
  expect problem_shown(tab) == "On Jul 1, 2027, Porter would report to Lead, which wouldn't exist."
  expect saved_text(tab) == before
}

test "a closing doesn't list or move a report that's closed itself" {
  tab = begin_closing(team_after([ending("04-01", di), ending("06-01", clerk)]), lead)
  expect listed(tab) == ["Cook (vacant)"]
  tab.click("Save")
  show_record(tab, clerk)
  expect history_shown(tab) == ["Closes", "Is created under Lead"]
}

test "a department's closing and a leaving hand nothing on" {
  (id, button) = each((office, "Close department"), (ada, "Record leaving"))
  tab = open_at(team_after([]), id)
  tab.click(button)
  expect tab.count(css(".reports")) == 0 and tab.count(css("dialog .picker")) == 0
}

test "a closing's reports can go to another position, or to none" {
  (chosen, of_di, of_eve) = each(("Chief", "Ada", "Ada acting"), ("None", "—", "—"))
  tab = begin_closing(team_after([]), lead)
  pick(tab, choice, chosen)
  tab.click("Save")
  expect facts_of(tab, di, "Manager", ["06-01"]) == [of_di]
  expect facts_of(tab, eve, "Manager", ["06-01"]) == [of_eve]
}

test "a closing offers None and the other positions that are open on the form's date" {
  tab = begin_closing(team_after([ending("04-01", eve), ending("06-01", porter)]), lead)
  tab.click(css("dialog .picker"))
  expect tab.texts(css("[role=option] span")) == ["None", "Chief", "Clerk", "Cook", "Head"]
}

test "a closing's list follows the date, and so does its choice until one is made" {
  moves = [line_change("04-01", cook, chief), line_change("04-01", lead, chief)]
  tab = begin_closing(team_after(moves), lead, date: "03-01")
  expect listed(tab) == ["Clerk (Di)", "Cook (vacant)"] and offered(tab) == "Head"
  (chosen, later) = each(("", "Chief"), ("None", ""), ("Head", "Head"))
  if not chosen.is_empty() { pick(tab, choice, chosen) }
  fill(tab, "Takes effect", "2027-06-01")
  expect listed(tab) == ["Clerk (Di)"] and offered(tab) == later
  tab.click("Save")
  expect bosses(tab, clerk, ["06-01"]) == [if later.is_empty() { "—" } else { later }]
  expect bosses(tab, cook, ["06-01"]) == ["Chief"]
}

test "a closing's list follows another tab's edits, and so does its choice until one is made" {
  (tab, other) = (begin_closing(team_after([]), lead), open_tab(address_of(porter)))
  later = each("Chief", "Head")
  if later == "Head" { pick(tab, choice, "Head") }
  enter(other, "Reports to", "Lead", "05-01")
  show_record(other, lead)
  enter(other, "Reports to", "Chief", "05-01")
  expect listed(tab) == ["Clerk (Di)", "Cook (vacant)", "Porter (Eve)"] and offered(tab) == later
  tab.click("Save")
  expect bosses(other, porter, ["05-31", "06-01"]) == ["Lead", later]
}

test "a closing whose tab missed a new report saves nothing until it has listed it" {
  tab = begin_closing(team_after([]), lead)
  unseen = json.encode(team_after([line_change("05-01", porter, lead)]))
  overwrite(tab, unseen, is_heard: false)
  expect listed(tab) == ["Clerk (Di)", "Cook (vacant)"]
  tab.click("Save")
  expect problem_shown(tab)
    == "The directory was just changed in another tab. Check this, and try again."
  expect saved_text(tab) == unseen
  expect listed(tab) == ["Clerk (Di)", "Cook (vacant)", "Porter (Eve)"]
}

test "a closing's choice has to be made again if another tab takes that position back" {
  (tab, other) = (begin_closing(team_after([]), lead), open_tab("/?view=people"))
  add_record(other, "position", "Deputy")
  pick(tab, choice, "Deputy")
  other.click("Undo")
  add_record(other, "position", "Gardener")
  tab.click("Save")
  expect offered(tab) == "Deputy"
  expect problem_shown(tab) == "Choose from the list under “Its reports go to”, or clear it."
}

test "words left in a closing's picker hold it back only while it has reports" {
  moves = [line_change("07-01", clerk, head), line_change("07-01", cook, head)]
  tab = begin_closing(team_after(moves), lead)
  fill(tab, choice, "Nobody")
  tab.click("Save")
  expect problem_shown(tab) == "Choose from the list under “Its reports go to”, or clear it."
  if each(true, false) {
    fill(tab, "Takes effect", "2027-07-01")
  } else {
    fill(tab, choice, "")
    tab.press("escape")  // The picker's open list covers Save.
  }

  tab.click("Save")
  expect history_shown(tab) == ["Closes", "Is created under Head"]
}

test "a closing saves nothing if its choice would make a loop, or is to close too" {
  var staff = team_after([])
  add(edit staff, :position, "Deputy", [], day: day("2027-01-01"))
  staff.record(ending("08-01", staff.next_id() - 1))
  tab = begin_closing(staff, lead)
  before = saved_text(tab)
  for (chosen, problem) in [
    ("Clerk", "That would make a reporting loop on Jun 1, 2027: Clerk → Clerk."),
    ("Porter", "That would make a reporting loop on Jun 1, 2027: Porter → Cook → Porter."),
    ("Deputy", "On Aug 1, 2027, Clerk would report to Deputy, which wouldn't exist."),
  ] {
    pick(tab, choice, chosen)
    tab.click("Save")
    expect problem_shown(tab) == problem and saved_text(tab) == before
  }
}

test "a closing's list says how each move fits among its position's other changes" {
  same_day = change(day("2027-06-01"), cook, :reports_to, :link(lead), note: "Agreed")
  tab = begin_closing(team_after([line_change("07-01", clerk, chief), same_day, loan()]), lead)
  tab.type("Note", "Cut")
  expect tab.texts(css(".reports .reach")) == [
    "Lasts until Jul 1, 2027, when it becomes “Chief”.",
    "Replaces “Lead”, recorded for the same day.",
    "Lasts until Aug 1, 2027, when it becomes “Cook”.",
  ]
  tab.type("If it's temporary, reopen on", "2027-06-15")
  expect tab.texts(css(".reports .reach")).last() == "Changes back on Jun 15, 2027."
  tab.type("If it's temporary, reopen on", "")
  tab.click("Save")
  expect bosses(tab, clerk, ["06-30", "07-01"]) == ["Head", "Chief"]
  show_record(tab, cook)
  expect history_shown(tab) == ["Reports to Head", "Is created under Lead"]
  expect tab.texts(css(".history .note")) == ["Agreed"]
}

// Porter belongs under Cook.
fn loan() -> Change {
  temporary(day("2027-05-01"), day("2027-08-01"), porter, :reports_to, :link(lead))
}

test "a closing moves a position on loan until it goes back, and one Undo takes back all of it" {
  tab = begin_closing(team_after([loan()]), lead)
  expect tab.texts(css(".reports .reach")) == ["Lasts until Aug 1, 2027, when it becomes “Cook”."]
  tab.click("Save")
  tab.click("Undo")
  expect saved_directory(tab) == team_after([loan()])
  tab.click("Redo")
  expect bosses(tab, porter, ["05-31", "06-01", "07-31", "08-01"])
    == ["Lead", "Head", "Head", "Cook"]
  expect facts_of(tab, head, "Oversees", ["08-01"]) == ["Clerk, Cook"]
}

test "a closing moves a position on loan only until the reopening, if that's sooner" {
  tab = begin_closing(team_after([loan()]), lead)
  (back, of_porter, of_clerk) = each(
    ("10-01", "Head Head Head Cook", "Head Lead"),
    ("07-01", "Head Lead Lead Cook", "Lead Lead"),
  )

  tab.type("If it's temporary, reopen on", "2027-{back}")
  tab.click("Save")
  expect bosses(tab, porter, ["06-30", "07-01", "07-31", "08-01"]).join(" ") == of_porter
  expect bosses(tab, clerk, ["09-30", "10-01"]).join(" ") == of_clerk
}

test "a closing's list gives the end of a loan's move even if no other boss takes over then" {
  tab = begin_closing(team_after([line_change("04-01", porter, head), loan()]), lead)
  expect tab.texts(css(".reports .reach")) == ["The move ends on Aug 1, 2027."]
}
