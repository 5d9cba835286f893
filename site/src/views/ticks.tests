// What becomes of the boxes in a dialog for removing, moving or ending when another tab saves.
import json
import test_tabs { BrowserTab, css, open_tab }
import ../helpers {
  address_of, amend, enter, facts_shown, fill, has_form, history_shown, move, open_at, overwrite,
  places, problem_shown, saved_text, show_day, shown_on,
}
import ../offices { day, team_after }
import ../rules/fixtures { add, change, di, eve, temporary }

with test_tabs

const withdrawn =
  "The form was closed and nothing was saved, since another tab changed something that was ticked."

fn ticked(tab: BrowserTab) -> List<Text> {
  tab.texts(css("dialog fieldset label")).filter(label => tab.is_checked(label))
}

// On Jun 1, Di moves to Oslo and gets a phone number.
fn two_tabs_on_di() -> (BrowserTab, BrowserTab) {
  staff = team_after([
    change(day("2027-06-01"), di, :location, :text("Oslo")),
    change(day("2027-06-01"), di, :phone, :text("101")),
  ])

  (open_at(staff, di), open_tab(address_of(di)))
}

fn end_the_move(tab: BrowserTab) {
  amend(tab, "Jun 1, 2027", "Give it an end")
  tab.click("Di: Moves to Oslo")
  fill(tab, "Change back on", "2027-09-01")
  tab.click("Save")
}

test "a change that was unticked stays so when another tab gives it an end" {
  (tab, other) = two_tabs_on_di()
  amend(tab, "Jun 1, 2027", "Remove from the history")
  tab.click("Di: Moves to Oslo")
  end_the_move(other)
  expect ticked(tab) == ["Di: Phone: 101"]
  tab.click("Remove")
  expect places(tab, ["06-01", "09-01"]) == ["Oslo", "Leeds"]
  expect shown_on(tab, "Phone", ["06-01"]).is_empty() and not tab.is_visible(withdrawn)
}

test "a dialog closes when another tab makes what's ticked one of a record's first values" {
  var staff = team_after([])
  fay = staff.next_id()
  add(edit staff, :person, "Fay", [], day: day("2027-05-01"))
  staff.record(change(day("2027-06-01"), fay, :phone, :text("101")))
  staff.record(change(day("2027-08-01"), fay, :location, :text("Rome")))
  (tab, other) = (open_at(staff, fay), open_tab(address_of(fay)))
  amend(tab, "Jun 1, 2027", "Remove from the history")
  amend(other, "May 1, 2027", "Move to another date")
  fill(other, "New date", "2027-06-01")
  other.click("Move")
  expect not has_form(tab) and tab.is_visible(withdrawn)
  expect history_shown(tab) == ["Moves to Rome", "Joins"]
  show_day(tab, "2027-06-01")
  expect tab.is_visible("On the staff since Jun 1, 2027") and facts_shown(tab).has("Phone: 101")
  expect places(tab, ["07-31", "08-01"]) == ["Rome"]
}

test "a change that was ticked stays so when another tab corrects it and gives it an end" {
  (tab, other) = two_tabs_on_di()
  amend(tab, "Jun 1, 2027", "Move to another date")
  tab.click("Di: Phone: 101")
  end_the_move(other)
  amend(other, "Jun 1, 2027", "Correct the details")
  fill(other, "Location", "Bergen")
  fill(other, "Email", "di@x")
  other.click("Save")
  expect ticked(tab) == ["Di: Moves to Bergen (temporary, until Sep 1, 2027)"]
  expect tab.count(css("dialog fieldset label")) == 3
  fill(tab, "New date", "2027-06-08")
  tab.click("Move")
  expect places(tab, ["06-01", "06-08", "09-01"]) == ["Leeds", "Bergen", "Leeds"]
  expect shown_on(tab, "Phone", ["06-01"]) == ["101"] and not tab.is_visible(withdrawn)
}

test "an end isn't given to a change that another tab has just given one" {
  (tab, other) = two_tabs_on_di()
  amend(tab, "Jun 1, 2027", "Give it an end")
  tab.click("Di: Moves to Oslo")
  end_the_move(other)
  expect not has_form(tab) and tab.texts(css(".toast")).size == 1
  expect tab.is_visible(withdrawn)
}

test "a tab that missed another's edit removes nothing until it has caught up" {
  (tab, _) = two_tabs_on_di()
  amend(tab, "Jun 1, 2027", "Remove from the history")
  tab.click("Di: Moves to Oslo")
  unseen = json.encode(team_after([
    temporary(day("2027-06-01"), day("2027-09-01"), di, :location, :text("Oslo")),
    change(day("2027-06-01"), di, :phone, :text("101")),
  ]))

  overwrite(tab, unseen, is_heard: false)
  tab.click("Remove")
  expect saved_text(tab) == unseen and ticked(tab) == ["Di: Phone: 101"]
  expect problem_shown(tab).starts_with("The directory was just changed in another tab.")
}

test "a dialog's message stays through another tab's edit, and goes with your own input" {
  staff = team_after([change(day("2027-06-01"), di, :location, :text("Oslo"))])
  (tab, other) = (open_at(staff, di), open_tab(address_of(eve)))
  move(tab, "Jun 1", "06-01")
  said = "That's on Jun 1, 2027 already. Choose another date."
  expect problem_shown(tab) == said
  enter(other, "Phone", "101", "06-01")
  expect tab.is_visible("Eve: Phone: 101") and problem_shown(tab) == said
  fill(tab, "New date", "2027-06-08")
  expect problem_shown(tab) == ""
}
