// A leaving or a closing that's entered together with its return.
import test_tabs { BrowserTab, css }
import ../helpers {
  amend, cells, enter, fill, history_shown, open_di, problem_shown, row_names, saved_text, show_day,
  show_record,
}
import ../rules/fixtures { bo, clerk }

with test_tabs

// Opens the pane of Bo, who leaves on Sep 1, 2027.
fn open_bo() -> BrowserTab {
  tab = open_di()
  show_record(tab, bo)
  tab.click("Record leaving")
  fill(tab, "Takes effect", "2027-09-01")
  tab.click("Save")
  tab.click("Today")
  tab
}

fn save_absence(tab: BrowserTab, from: Str, back: Str) {
  fill(tab, "Takes effect", from)
  tab.type("If they come back, return on", back)
  tab.click("Save")
}

test "a past absence is fitted in before a later leaving, and one Undo takes it back" {
  tab = open_bo()
  before = saved_text(tab)
  tab.click("Record leaving")
  save_absence(tab, "2026-05-01", "2026-08-01")
  expect history_shown(tab) == ["Leaves", "Rejoins", "Leaves", "Joins as Head"]
  show_day(tab, "2026-07-31")
  expect cells(tab, 2) == ["Chief", "Clerk"] and cells(tab, 4) == ["—", "Ada acting"]
  show_day(tab, "2026-08-01")
  expect cells(tab, 2) == ["Chief", "Head", "Clerk"] and cells(tab, 4) == ["—", "Ada", "Bo acting"]
  show_day(tab, "2027-09-01")
  expect row_names(tab) == ["Ada", "Di"]
  tab.click("Undo")
  expect saved_text(tab) == before
}

test "a return has to come after its leaving, and before the next change of status" {
  tab = open_bo()
  tab.click("Record leaving")
  save_absence(tab, "2027-08-01", "2027-08-01")
  expect problem_shown(tab) == "The return has to be after the leaving."
  for back in ["2027-09-01", "2027-10-01", ""] {
    save_absence(tab, "2027-08-01", back)
    expect problem_shown(tab)
      == "Bo already has a change of status on Sep 1, 2027. Move or remove that one in the history."
  }

  save_absence(tab, "2027-08-01", "2027-08-31")
  expect tab.texts(css(".when .link"))
    == ["Sep 1, 2027", "Aug 31, 2027", "Aug 1, 2027", "Jan 1, 2026"]
}

test "an absence is then an ordinary leaving and return, and its note goes with the leaving" {
  tab = open_di()
  enter(tab, "Location", "Paris", "06-01")
  tab.click("Record leaving")
  tab.type("Note", "Sabbatical")
  fill(tab, "Takes effect", "2027-05-01")
  tab.type("If they come back, return on", "2027-08-01")
  expect tab.texts(css(".reach")) == [
    "The last day will be Apr 30, 2027. Later changes stay in the history, but have no effect until Aug 1, 2027.",
  ]
  tab.click("Save")
  expect tab.texts(css(".history .note")) == ["Sabbatical"]
  amend(tab, "Aug 1, 2027", "Remove from the history")
  tab.click("Remove")
  expect history_shown(tab) == ["Moves to Paris (no effect)", "Leaves", "Joins as Clerk"]
}

test "a position can close for a while though it's needed later, but not while it's held" {
  tab = open_di()
  enter(tab, "Position", "None", "05-01", back: "08-01")
  show_record(tab, clerk)
  tab.click("Close position")
  fill(tab, "Takes effect", "2027-05-01")
  for (back, problem) in [
    ("04-30", "The reopening has to be after the closing."),
    ("08-02", "On Aug 1, 2027, Di would hold Clerk, which wouldn't exist."),
    ("08-01", ""),
  ] {
    tab.type("If it's temporary, reopen on", "2027-{back}")
    tab.click("Save")
    expect problem_shown(tab) == problem
  }

  expect history_shown(tab) == ["Reopens", "Closes", "Is created under Lead"]
}
