import test_tabs { BrowserTab, css, role }
import ../helpers {
  address_of, amend, cells, enter, fill, fill_in, history_shown, open_at, open_di, open_record,
  pick, places, problem_shown, row_names, saved_text, show_day, show_record,
}
import ../offices { day, office_history }
import ../rules/fixtures { change, clerk, cy, di, head, include, lead, temporary }

with test_tabs

test "a promotion can be brought forward, but not to before the position was free" {
  tab = open_record(cy)
  amend(tab, "Apr 1, 2027", "Move to another date")
  fill(tab, "New date", "2027-01-31")
  tab.click("Move")
  expect problem_shown(tab) == "Cy and Bo would both be Head on Jan 31, 2027."
  fill(tab, "New date", "2027-02-01")
  expect problem_shown(tab) == ""
  tab.click("Move")
  expect cells(tab, 2) == ["Chief", "Head", "Clerk"]
  expect tab.texts(css(".when .link")) == ["Feb 1, 2027", "Jan 1, 2026"]
}

test "a start can't be moved onto a later change, or past it" {
  tab = open_record(di)
  amend(tab, "Jan 1, 2026", "Move to another date")
  fill(tab, "New date", "2026-10-01")
  tab.click("Move")
  expect problem_shown(tab).starts_with("Di already has a change of “Location” on Oct 1, 2026")
  fill(tab, "New date", "2026-11-01")
  tab.click("Move")
  expect problem_shown(tab) == "Di would have a change on Oct 1, 2026, with no start before it."
}

test "a start can't be moved past a change that empties a field, or be removed without it" {
  var staff = office_history()
  staff.record(change(day("2026-03-01"), di, :position, :blank))
  tab = open_at(staff, di)
  if each(true, false) {
    amend(tab, "Jan 1, 2026", "Move to another date")
    fill(tab, "New date", "2026-04-01")
    tab.click("Move")
  } else {
    amend(tab, "Jan 1, 2026", "Remove from the history")
    tab.click("Di: Position: none (Mar 1, 2026)")
    tab.click("Remove")
  }

  expect problem_shown(tab) == "Di would have a change on Mar 1, 2026, with no start before it."
  expect cells(tab, 2) == ["Chief", "Lead", "—"]
}

test "a swap is removed as a whole" {
  var staff = office_history(), swap = change(day("2026-12-01"), di, :position, :link(lead))
  include(edit swap, cy, :position, :link(clerk))
  staff.record(swap)
  tab = open_at(staff, di)
  amend(tab, "Dec 1, 2026", "Remove from the history")
  tab.click("Remove")
  expect problem_shown(tab) == "Cy and Di would both be Clerk on Dec 1, 2026."
  tab.click("Cy: Becomes Clerk")
  expect problem_shown(tab) == ""
  tab.click("Remove")
  expect cells(tab, 2) == ["Chief", "Lead", "Clerk"]
}

test "removing a start deletes the record, unless something needs it" {
  tab = open_record(di)
  amend(tab, "Jan 1, 2026", "Remove from the history")
  expect tab.is_checked("Di: Moves to Oslo (Oct 1, 2026)")
  tab.click("Remove")
  expect row_names(tab) == ["Ada", "Cy"] and tab.texts(css(".figures dd")) == ["2", "4", "2"]
  tab.visit(address_of(head, section: "chart"))
  amend(tab, "Jan 1, 2026", "Remove from the history")
  tab.click("Remove")
  expect problem_shown(tab) == "On Jan 1, 2026, Lead would report to Head, which wouldn't exist."
}

test "once a leaving is removed, the return that followed it changes nothing" {
  var staff = office_history()
  staff.record(change(day("2026-11-01"), di, :status, :ended))
  staff.record(change(day("2026-12-01"), di, :status, :active))
  tab = open_at(staff, di)
  amend(tab, "Nov 1, 2026", "Remove from the history")
  tab.click("Remove")
  expect tab.texts(css(".standing")) == ["On the staff since Jan 1, 2026"]
  expect history_shown(tab) == ["Rejoins (no effect)", "Moves to Oslo", "Joins as Clerk"]
}

test "a name and a note are corrected where they were entered" {
  tab = open_record(di)
  amend(tab, "Jan 1, 2026", "Correct the details")
  expect tab.is_disabled("Takes effect")
  fill(tab, "Name", "Dee")
  tab.type("Note", "Came from the agency.")
  tab.click("Save")
  expect history_shown(tab) == ["Moves to Oslo", "Joins as Clerk"]
  expect tab.texts(css("h2, .note")) == ["Dee", "Came from the agency."]
  amend(tab, "Jan 1, 2026", "Correct the details")
  tab.type("Note", "Came by bike.")
  tab.click("Save")
  expect tab.texts(css(".note")) == ["Came by bike."]
}

fn end_on(tab: BrowserTab, date: Str) {
  fill(tab, "Change back on", "2027-{date}")
  tab.click("Save")
}

test "a lasting change that's given an end keeps its note, and becomes an ordinary temporary one" {
  tab = open_di()
  fill_in(tab, "Location", "Paris", "06-01")
  tab.type("Note", "Audit")
  tab.click("Save")
  enter(tab, "Location", "Rome", "09-01")
  amend(tab, "Jun 1, 2027", "Give it an end")
  end_on(tab, "06-01")
  expect problem_shown(tab) == "A temporary change has to end after it starts, on Jun 1, 2027."
  end_on(tab, "07-01")
  expect places(tab, ["06-30", "07-01", "09-01"]) == ["Paris", "Oslo", "Rome"]
  expect tab.texts(css(".history .note")) == ["Audit"]
  enter(tab, "Location", "Leeds", "05-01")
  expect places(tab, ["07-01"]) == ["Leeds"]
}

test "a promotion can't be given an end once the old position has been filled" {
  tab = open_di()
  enter(tab, "Position", "Lead", "06-01")
  show_day(tab, "2027-06-15")
  tab.click("Add")
  tab.click("New person")
  fill(tab, "Name", "Eve")
  pick(tab, "Position", "Clerk")
  tab.click("Save")
  show_record(tab, di)
  before = saved_text(tab)
  amend(tab, "Jun 1, 2027", "Give it an end")
  end_on(tab, "07-01")
  expect problem_shown(tab) == "Di and Eve would both be Clerk on Jul 1, 2027."
  expect saved_text(tab) == before
}

test "of a day's changes, only those that are ticked get the end, and a swap gets it as a whole" {
  tab = open_di()
  fill_in(tab, "Position", "Head", "06-01")
  tab.click("They swap, and Bo becomes Clerk")
  fill(tab, "Location", "Paris")
  tab.click("Save")
  amend(tab, "Jun 1, 2027", "Give it an end")
  expect tab.is_disabled("Save") and tab.is_visible("Tick at least one change.")
  tab.click("Di: Becomes Head")
  end_on(tab, "07-01")
  expect problem_shown(tab) == "Di and Bo would both be Clerk on Jul 1, 2027."
  tab.click("Bo: Becomes Clerk")
  tab.click("Save")
  expect places(tab, ["07-01"]) == ["Paris"] and cells(tab, 2) == ["Chief", "Head", "Clerk"]
  tab.click("Undo")
  expect cells(tab, 2) == ["Chief", "Clerk", "Head"]
}

test "an end is offered for a lasting change, and not for a start, a status or a temporary change" {
  var staff = office_history()
  staff.record(change(day("2026-11-01"), di, :status, :ended))
  staff.record(change(day("2026-12-01"), di, :status, :active))
  staff.record(temporary(day("2027-01-01"), day("2027-02-01"), di, :phone, :text("101")))
  tab = open_at(staff, di)
  for date in tab.texts(css(".when .link")) {
    tab.click("Amend the change of {date}")
    expect tab.texts(role(:menuitem)).has("Give it an end") == (date == "Oct 1, 2026")
    tab.press("escape")
  }
}

test "a move to the same date keeps the dialog open, which says so" {
  tab = open_record(di)
  amend(tab, "Oct 1, 2026", "Move to another date")
  tab.click("Move")
  expect problem_shown(tab) == "That's on Oct 1, 2026 already. Choose another date."
}
