// Longer stories that cross several features, told as their owner tells them. The first is the
// example in README.md.
import test_tabs { BrowserTab, css, open_tab }
import ./helpers {
  begin_change, enter, fill, fill_in, history_shown, move, open_at, pick, places, preview_list,
  problem_shown, remove, show_record, shown_on,
}
import ./offices { team_after }
import ./rules/fixtures { clerk, cook, di, eve, lead, porter }

with test_tabs

fn open_row(tab: BrowserTab, name: Str) { tab.click(css(".row-link", text: name)) }

fn record_leaving(tab: BrowserTab, date: Str, back: Str? = none) {
  tab.click("Record leaving")
  fill(tab, "Takes effect", "2027-{date}")
  if back is some(day) { tab.type("If they come back, return on", "2027-{day}") }
  tab.click("Save")
}

fn begin_closing_lead(tab: BrowserTab) {
  show_record(tab, lead)
  tab.click("Close position")
  fill(tab, "Takes effect", "2027-06-01")
}

test "a newcomer brings in three people, and records a plan, a late transfer and a leaving" {
  set_time_limit(120s)
  tab = open_tab("/")
  tab.click("Start your own")
  file =
    "Name,Position,Department,Manager / Ada,Chief,Office, / Bo,Head,Office,Ada / Di,Clerk,Office,Bo"
  preview_list(tab, file, date: "01-01")
  expect tab.is_visible("3 people join · 3 new positions · 1 new department")
  tab.click("Save")
  tab.click(css("nav a", text: "People"))
  open_row(tab, "Di")
  enter(tab, "Location", "Oslo", "09-01")
  fill_in(tab, "Location", "Leeds", "02-01")
  expect tab.is_visible("Was blank. Lasts until Sep 1, 2027, when it becomes “Oslo”.")
  tab.click("Save")
  open_row(tab, "Bo")
  record_leaving(tab, "06-01")
  open_row(tab, "Di")
  dates: List<Str> = ["02-01", "05-31", "06-01", "08-31", "09-01"]
  expect places(tab, dates) == ["Leeds", "Leeds", "Leeds", "Leeds", "Oslo"]
  expect shown_on(tab, "Manager", dates) == ["Bo", "Bo", "Ada acting", "Ada acting", "Ada acting"]
}

test "a closing's move of a loan still ends with the loan once a later change is removed" {
  set_time_limit(120s)
  tab = open_at(team_after([]), porter)
  enter(tab, "Reports to", "Lead", "05-01", back: "08-01")
  enter(tab, "Reports to", "Chief", "07-01")
  begin_closing_lead(tab)
  expect tab.texts(css(".reports .reach"))
    == ["Lasts until Jul 1, 2027, when it becomes “Chief”. The move ends on Aug 1, 2027."]
  tab.click("Save")
  show_record(tab, porter)
  expect shown_on(tab, "Reports to", ["06-01", "07-01", "08-01"]) == ["Head", "Chief", "Chief"]
  remove(tab, "Jul 1")
  expect shown_on(tab, "Reports to", ["07-31", "08-01"]) == ["Head", "Cook"]
}

test "a position that a report is due back to can only close until then" {
  set_time_limit(120s)
  tab = open_at(team_after([]), clerk)
  enter(tab, "Reports to", "Head", "05-01", back: "08-01")
  begin_closing_lead(tab)
  expect tab.texts(css(".reports li > span")) == ["Cook (vacant)"]
  tab.click("Save")
  expect problem_shown(tab) == "On Aug 1, 2027, Clerk would report to Lead, which wouldn't exist."
  tab.type("If it's temporary, reopen on", "2027-08-01")
  tab.click("Save")
  for id in [clerk, cook] {
    show_record(tab, id)
    expect shown_on(tab, "Reports to", ["07-31", "08-01"]) == ["Head", "Lead"]
  }
}

test "a stand-in stops acting while she's away, and acts again on her return" {
  set_time_limit(120s)
  tab = open_at(team_after([]), lead)
  begin_change(tab, "2027-04-01")
  pick(tab, "Stand-in", "Eve")
  tab.click("Save")
  show_record(tab, eve)
  record_leaving(tab, "06-01", back: "09-01")
  show_record(tab, di)
  expect shown_on(tab, "Manager", ["05-31", "06-01", "09-01"])
    == ["Eve acting", "Bo acting", "Eve acting"]
}

test "an older list that comes in later gives way only where the newer one recorded a difference" {
  set_time_limit(120s)
  tab = open_at(team_after([]), di)
  preview_list(tab, "Name,Location,Phone / Di,Leeds,101", date: "07-01")
  tab.click("Save")
  preview_list(tab, "Name,Location,Phone / Di,Oslo,102", date: "06-01")
  expect tab.texts(css(".edits td:last-child"))
    == ["Oslo", "102 Lasts until Jul 1, 2027, when it becomes “101”."]
  tab.click("Save")
  expect places(tab, ["06-01", "07-01"]) == ["Oslo", "Oslo"]
  expect shown_on(tab, "Phone", ["06-01", "07-01"]) == ["102", "101"]
}

test "a leaving that's moved past its return leaves the return with no effect" {
  set_time_limit(120s)
  tab = open_at(team_after([]), di)
  enter(tab, "Location", "Paris", "05-01", back: "07-01")
  record_leaving(tab, "06-01", back: "09-01")
  expect places(tab, ["09-01"]) == ["Leeds"]
  move(tab, "Jun 1", "10-01")
  expect history_shown(tab) == [
    "Leaves",
    "Rejoins (no effect)",
    "Moves to Leeds (a temporary change ends)",
    "Moves to Paris (temporary, until Jul 1, 2027)",
    "Joins as Clerk",
  ]
}
