import test_tabs { css }
import ../helpers {
  address_of, facts_shown, history_shown, open_office, open_record, open_with, show_day,
}
import ../offices { day, office_history }
import ../rules/fixtures { ada, bo, change, cy, di, head, office }

with test_tabs

test "a person's details follow the day, and the history marks where that falls" {
  tab = open_record(di)
  expect facts_shown(tab)
    == ["Position: Clerk", "Department: Depot", "Manager: Cy", "Location: Oslo"]
  show_day(tab, "2026-03-01")
  expect facts_shown(tab)
    == ["Position: Clerk", "Department: Office", "Manager: Cy", "Location: Leeds"]
  expect tab.texts(css(".what, .marker"))
    == ["Moves to Oslo", "Showing Mar 1, 2026", "Joins as Clerk"]
  expect tab.texts(css(".history .detail")) == ["was Leeds", "Leeds"]
}

test "an acting manager is shown with the vacancy's reports" {
  expect facts_shown(open_record(ada))
    == ["Position: Chief", "Acting as: Head", "Department: Office", "Manager: —", "Manages: Cy"]
}

test "someone who has left, or hasn't joined, has only a history" {
  tab = open_record(bo)
  expect tab.is_visible("Off the staff since Feb 1, 2027") and facts_shown(tab).is_empty()
  show_day(tab, "2025-06-01")
  expect tab.is_visible("Doesn't join until Jan 1, 2026")
  expect history_shown(tab) == ["Leaves", "Joins as Head"]
}

test "a position lists its holders through time" {
  tab = open_record(head)
  expect facts_shown(tab) == [
    "Vacant: Ada acts as the next manager up",
    "Department: Office",
    "Reports to: Chief",
    "Oversees: Lead",
    "Stand-in: —",
  ]
  expect tab.texts(css(".holders a")) == ["Cy", "Bo"]
  expect tab.texts(css(".holders small")) == ["From Apr 1, 2027", "Jan 1, 2026 to Jan 31, 2027"]
}

test "a department lists that day's positions from the top down" {
  tab = open_record(office)
  expect tab.texts(css(".members small")) == ["Ada", "Vacant Ada acts", "Cy"]
  show_day(tab, "2026-03-01")
  expect tab.texts(css(".members small")) == ["Ada", "Bo", "Cy", "Di"]
}

test "links open records, and Back returns" {
  tab = open_office()
  tab.click(css(".row-link", text: "Di"))
  tab.click(css(".facts a", text: "Cy"))
  expect tab.texts(css("h2")) == ["Cy"]
  tab.back()
  expect tab.texts(css("h2")) == ["Di"]
  tab.click("Close details")
  expect tab.count(css(".figures")) == 1
}

test "an address that names no record shows the overview" {
  expect open_office(address: "/?view=nowhere&open=99").count(css(".figures")) == 1
}

test "a change is marked as planned by today's date, whichever day is showing" {
  tab = open_record(cy)
  show_day(tab, each("2025-01-01", "2028-01-01"))
  expect tab.texts(css(".when:has(.badge) .link")) == ["Apr 1, 2027"]
}

test "a record goes by the name that it had on the day" {
  var staff = office_history()
  staff.record(change(day("2026-09-01"), cy, :name, :text("Cyrus")))
  tab = open_with(staff, address_of(di, section: "chart"))
  expect facts_shown(tab).has("Manager: Cyrus")
  show_day(tab, "2026-08-31")
  expect facts_shown(tab).has("Manager: Cy")
}
