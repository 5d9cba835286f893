// Temporary changes, from the form to the history. "The stay" is Di in Paris for June 2027.
import test_tabs { BrowserTab, css }
import ../helpers {
  amend, cells, downloaded_backup, enter, facts_shown, fill, fill_in, history_shown, move, open_di,
  places, problem_shown, remove, restore, saved_text, show_day, show_record, shown_on,
}
import ../rules/fixtures { clerk, di, lead }

with test_tabs

fn enter_the_stay(tab: BrowserTab) { enter(tab, "Location", "Paris", "06-01", back: "07-01") }

test "a stay goes back to a transfer that was reported late" {
  tab = open_di()
  enter_the_stay(tab)
  if each(true, false) {
    tab.reload()
  } else {
    backup = downloaded_backup(tab)
    tab.click("Undo")
    restore(tab, backup)
    show_record(tab, di)
  }

  enter(tab, "Location", "Rome", "02-01")
  expect places(tab, ["01-31", "05-31", "06-01", "06-30", "07-01"])
    == ["Oslo", "Rome", "Paris", "Paris", "Rome"]
  remove(tab, "Feb 1")
  expect places(tab, ["07-01"]) == ["Oslo"]
}

test "a move during a stay outlasts it, whichever was entered first" {
  tab = open_di()
  is_stay_first = each(true, false)
  if is_stay_first { enter_the_stay(tab) }
  enter(tab, "Location", "Rome", "06-15")
  if not is_stay_first { enter_the_stay(tab) }
  expect places(tab, ["06-14", "06-15", "08-01"]) == ["Paris", "Rome", "Rome"]
  remove(tab, "Jun 15")
  expect places(tab, ["06-30", "07-01"]) == ["Paris", "Oslo"]
}

test "removing a temporary change removes its end" {
  tab = open_di()
  enter(tab, "Position", "Lead", "06-01", back: "07-01")
  remove(tab, "Jun 1")
  expect history_shown(tab) == ["Joins as Clerk"]
  enter(tab, "Position", "Lead", "05-01")
  expect shown_on(tab, "Position", ["08-01"]) == ["Lead"]
}

test "a stay can't be moved to start on or after its end" {
  tab = open_di()
  enter_the_stay(tab)
  for (date, to, other) in [
    ("Jun 1", "07-01", "Jul 1"), ("Jun 1", "07-05", "Jul 1"), ("Jul 1", "06-01", "Jun 1"),
    ("Jul 1", "05-20", "Jun 1"),
  ] {
    move(tab, date, to)
    expect problem_shown(tab).contains("{other}, 2027")
    tab.click("Cancel")
  }

  expect places(tab, ["05-31", "06-01", "07-01", "12-01"]) == ["Oslo", "Paris", "Oslo", "Oslo"]
}

test "a stay is postponed one date at a time, and lasts once its end is removed" {
  tab = open_di()
  enter_the_stay(tab)
  move(tab, "Jul 1", "08-05")
  move(tab, "Jun 1", "07-05")
  expect places(tab, ["07-04", "08-04", "08-05"]) == ["Oslo", "Paris", "Oslo"]
  remove(tab, "Aug 5")
  expect places(tab, ["12-01"]) == ["Paris"]
}

test "a stay that ends as another starts keeps its end when the other is removed" {
  tab = open_di()
  enter_the_stay(tab)
  enter(tab, "Location", "Rome", "05-01", back: "06-01")
  expect places(tab, ["05-31", "06-01", "07-01"]) == ["Rome", "Paris", "Oslo"]
  remove(tab, "Jun 1")
  expect places(tab, ["05-31", "06-01"]) == ["Rome", "Oslo"]
}

test "a trip during a stay goes back to the stay, unless that's over" {
  tab = open_di()
  enter_the_stay(tab)
  enter(tab, "Location", "Rome", "06-10", back: "06-20")
  expect places(tab, ["06-20", "07-01"]) == ["Paris", "Oslo"]
  move(tab, "Jun 20", "07-10")
  expect places(tab, ["07-09", "07-10"]) == ["Rome", "Oslo"]
}

test "a reporting line is refused if it would come back into a loop" {
  tab = open_di()
  show_record(tab, clerk)
  enter(tab, "Reports to", "Chief", "01-01")
  enter(tab, "Reports to", "Head", "06-01", back: "07-01")
  show_record(tab, lead)
  enter(tab, "Reports to", "Clerk", "08-01")
  show_record(tab, clerk)
  before = saved_text(tab)
  enter(tab, "Reports to", "Lead", "02-01")
  expect problem_shown(tab)
    == "That would make a reporting loop on Aug 1, 2027: Lead → Clerk → Lead."
  expect saved_text(tab) == before
}

fn positions_on(tab: BrowserTab, date: Str) -> List<Text> {
  show_day(tab, "2027-{date}")
  cells(tab, 2)
}

fn history_dates(tab: BrowserTab, name: Str) -> List<Text> {
  tab.click(css(".row-link", text: name))
  tab.texts(css(".when .link"))
}

test "a temporary swap ends, is removed and is brought back for both people" {
  tab = open_di()
  fill_in(tab, "Position", "Head", "06-01", back: "07-01")
  tab.click("They swap, and Bo becomes Clerk")
  tab.click("Save")
  enter(tab, "Position", "Lead", "02-01")
  expect positions_on(tab, "06-30") == ["Chief", "Clerk", "Head"]
  expect positions_on(tab, "07-01") == ["Chief", "Head", "Lead"]

  amend(tab, "Jun 1, 2027", "Remove from the history")
  tab.click(css("fieldset + fieldset input"))
  tab.click("Remove")
  expect history_dates(tab, "Bo") == ["Jan 1, 2026"]
  expect history_dates(tab, "Di") == ["Feb 1, 2027", "Jan 1, 2026"]

  tab.click("Undo")
  expect positions_on(tab, "06-30") == ["Chief", "Clerk", "Head"]
  expect positions_on(tab, "07-01") == ["Chief", "Head", "Lead"]
}

test "the history marks a stay, and says what its end really brings" {
  tab = open_di()
  enter_the_stay(tab)
  expect history_shown(tab) == [
    "Moves to Oslo (a temporary change ends)",
    "Moves to Paris (temporary, until Jul 1, 2027)",
    "Joins as Clerk",
  ]
  enter(tab, "Location", "Rome", "02-01")
  expect history_shown(tab)[0] == "Moves to Rome (a temporary change ends)"
  expect tab.texts(css(".history .detail")) == ["was Paris", "was Rome", "was Oslo", "Oslo"]
  enter(tab, "Location", "Bern", "06-15")
  expect tab.texts(css(".history .detail")) == ["was Paris", "was Rome", "was Oslo", "Oslo"]
  latest: List<Text> = [
    "Temporary “Location: Paris” ends (no change)",
    "Moves to Bern",
    "Moves to Paris (temporary, until Jul 1, 2027)",
  ]
  expect history_shown(tab)[..3] == latest
  tab.click("Changes")
  expect cells(tab, 3)[..3] == latest
}

test "a lasting change of the same day takes over from a stay, and isn't removed with it" {
  tab = open_di()
  enter(tab, "Location", "Rome", "06-01")
  enter_the_stay(tab)
  expect places(tab, ["06-01", "07-01"]) == ["Paris", "Rome"]
  expect history_shown(tab)[1..3] == [
    "Moves to Rome (replaced until Jul 1, 2027)",
    "Moves to Paris (temporary, until Jul 1, 2027)",
  ]
  remove(tab, "Jun 1")
  expect places(tab, ["06-01", "07-01"]) == ["Rome", "Rome"]
  tab.click("Undo")
  remove(tab, "Jul 1")
  expect history_shown(tab) == ["Moves to Paris", "Joins as Clerk"]
}

test "putting off or removing an end names the change that it would erase" {
  tab = open_di()
  enter(tab, "Location", "Rome", "06-01", back: "08-01")
  enter_the_stay(tab)
  warning: List<Text> = ["Also replaces “Rome”, which was to follow."]
  amend(tab, "Jul 1, 2027", "Move to another date")
  fill(tab, "New date", "2027-07-31")
  expect tab.count(css(".reach")) == 0
  fill(tab, "New date", "2027-08-01")
  expect tab.texts(css(".reach")) == warning
  tab.click("Cancel")
  amend(tab, "Jul 1, 2027", "Remove from the history")
  expect tab.texts(css(".reach")) == warning
}

test "someone who holds a position for a while can be given it for good" {
  tab = open_di()
  enter(tab, "Position", "Lead", "06-01", back: "07-01")
  enter(tab, "Position", "Lead", "06-15")
  expect shown_on(tab, "Position", ["08-01"]) == ["Lead"]
}

test "a record that has a stay can be deleted" {
  tab = open_di()
  enter_the_stay(tab)
  amend(tab, "Jan 1, 2026", "Remove from the history")
  tab.click("Remove")
  expect cells(tab, 2) == ["Chief", "Head"]
}

test "the form says how long a value lasts around a stay" {
  tab = open_di()
  enter_the_stay(tab)
  cases: List<(Str, Str?, Str)> = [
    (
      "02-01",
      none,
      "Was “Oslo”. Gives way to “Paris” on Jun 1, 2027, and comes back on Jul 1, 2027.",
    ),
    (
      "02-01",
      "08-01",
      "Was “Oslo”. Gives way to “Paris” on Jun 1, 2027, and comes back on Jul 1, 2027. Changes back on Aug 1, 2027.",
    ),
    ("02-01", "06-15", "Was “Oslo”. Lasts until Jun 1, 2027, when it becomes “Paris”."),
    (
      "06-01",
      none,
      "Replaces “Paris”, recorded for the same day. That was temporary, and this isn't.",
    ),
    ("06-10", none, "Was “Paris”. That was temporary, and this isn't."),
    ("06-10", "06-20", "Was “Paris”. Changes back on Jun 20, 2027."),
    ("06-10", "07-10", "Was “Paris”. Lasts until Jul 10, 2027, when it becomes “Oslo”."),
    ("07-01", none, "Was “Oslo”."),
  ]
  for (from, back, said) in cases {
    fill_in(tab, "Location", "Rome", from, back: back)
    expect tab.texts(css(".reach")).join("") == said
    tab.click("Cancel")
  }
}

test "correcting a stay keeps its end, and says so" {
  tab = open_di()
  enter_the_stay(tab)
  amend(tab, "Jun 1, 2027", "Correct the details")
  fill(tab, "Location", "Lyon")
  expect tab.texts(css(".reach")) == [
    "Replaces “Paris”, recorded for the same day. Lasts until Jul 1, 2027, when it becomes “Oslo”.",
  ]
  tab.click("Save")
  expect places(tab, ["06-30", "07-01"]) == ["Lyon", "Oslo"]
}

test "an end with a mistyped year isn't saved as a lasting change" {
  tab = open_di()
  enter(tab, "Location", "Leeds", "05-01")
  fill_in(tab, "Location", "Paris", "06-01", back: "07-01")
  tab.type("If it's temporary, change back on", each("0027-07-01", "2207-07-01"))
  tab.click("Save")
  expect history_shown(tab) == ["Moves to Leeds", "Joins as Clerk"]
}

test "every field that's touched gets the end that was typed last, or none if that's cleared" {
  tab = open_di()
  fill_in(tab, "Location", "Paris", "06-01", back: "07-01")
  fill(tab, "Phone", " 101 ")
  back = each("2027-08-01", "")
  tab.type("If it's temporary, change back on", back)
  tab.click("Save")
  expect places(tab, ["05-31", "06-01", "07-31"]) == ["Oslo", "Paris", "Paris"]
  expect facts_shown(tab).has("Phone: 101")
  expect places(tab, ["08-01"]) == [if back.is_empty() { "Paris" } else { "Oslo" }]
  expect facts_shown(tab).has("Phone: 101") == back.is_empty()
}
