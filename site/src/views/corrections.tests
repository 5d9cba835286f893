// What becomes of an open "Correct the details" when another tab saves.
import json
import test_tabs { BrowserTab, css, open_tab }
import ../helpers {
  address_of, amend, enter, fill, has_form, history_shown, move, open_at, overwrite, places,
  problem_shown, remove, saved_directory, saved_text,
}
import ../offices { day, team_after }
import ../reports/names { value_text }
import ../rules/directory { Change, Directory }
import ../rules/fixtures { change, di, temporary }
import ../rules/ledger { Spot }

with test_tabs

const lost = "The form was closed and nothing was saved, since another tab moved or removed a change that you were correcting."

const june = day("2027-06-01")
const september = day("2027-09-01")

fn stay_in(place: Str) -> Change { temporary(june, september, di, :location, :text(place)) }

// Di is in "Olso" from Jun 1 until Sep 1, and the first tab has begun to correct that.
fn two_tabs() -> (BrowserTab, BrowserTab) {
  (tab, other) = (open_at(team_after([stay_in("Olso")]), di), open_tab(address_of(di)))
  amend(tab, "Jun 1, 2027", "Correct the details")
  (tab, other)
}

test "a correction closes when another tab moves its change" {
  (tab, other) = two_tabs()
  fill(tab, "Location", "Oslo")
  move(other, "Jun 1", "06-08")
  expect not has_form(tab) and tab.is_visible(lost)
  expect places(tab, ["06-01", "06-08", "09-01"]) == ["Leeds", "Olso", "Leeds"]
}

test "a correction closes when another tab removes its change" {
  (tab, other) = two_tabs()
  fill(tab, "Location", "Oslo")
  remove(other, "Jun 1")
  expect not has_form(tab) and tab.is_visible(lost)
  expect places(tab, ["06-01", "06-08", "09-01"]) == ["Leeds", "Leeds", "Leeds"]
}

test "a correction stays open when another tab moves only its end, and keeps the new one" {
  (tab, other) = two_tabs()
  fill(tab, "Location", "Oslo")
  move(other, "Sep 1", "10-01")
  tab.click("Save")
  expect places(tab, ["05-31", "06-01", "09-30", "10-01"]) == ["Leeds", "Oslo", "Oslo", "Leeds"]
  expect not tab.is_visible(lost)
}

test "a correction with nothing typed in it closes when another tab moves its change" {
  (tab, other) = two_tabs()
  move(other, "Jun 1", "06-08")
  expect not has_form(tab) and tab.texts(css(".toast")).size == 1 and tab.is_visible(lost)
}

test "a correction is held back for as long as another tab's shorter change replaces its own" {
  (tab, other) = two_tabs()
  fill(tab, "Location", "Oslo")
  enter(other, "Location", "Rome", "06-01", back: "07-01")
  tab.click("Save")
  expect problem_shown(tab)
    == "Another tab has replaced this change of “Location” until Jul 1, 2027, so it can't be corrected."
  other.click("Undo")
  tab.click("Save")
  expect places(tab, ["06-01", "08-31", "09-01"]) == ["Oslo", "Oslo", "Leeds"]
}

test "a correction whose tab missed its change being moved saves nothing, and then closes" {
  (tab, _) = two_tabs()
  fill(tab, "Location", "Oslo")
  unseen = json.encode(team_after([Change { ..stay_in("Olso"), day: june + 7 }]))
  overwrite(tab, unseen, is_heard: false)
  tab.click("Save")
  expect not has_form(tab) and tab.is_visible(lost) and saved_text(tab) == unseen
}

test "a correction closes when you touch a field whose change another tab has removed" {
  staff =
    team_after([change(june, di, :location, :text("Olso")), change(june, di, :phone, :text("101"))])
  (tab, other) = (open_at(staff, di), open_tab(address_of(di)))
  amend(tab, "Jun 1, 2027", "Correct the details")
  fill(tab, "Location", "Oslo")
  amend(other, "Jun 1, 2027", "Remove from the history")
  other.click("Di: Moves to Olso")
  other.click("Remove")
  before = saved_text(other)
  expect has_form(tab) and history_shown(other) == ["Moves to Olso", "Joins as Clerk"]
  fill(tab, "Phone", "102")
  expect not has_form(tab) and tab.is_visible(lost) and saved_text(tab) == before
  expect places(tab, ["06-01"]) == ["Olso"]
}

// Every kind of edit to the stay, and some to what's around it.
table Meddling       | closes: Bool | stays_correctable: Bool {
  move_start         | true         | false
  remove             | true         | false
  replace_for_longer | true         | false
  replace_for_less   | false        | false
  move_end           | false        | true
  remove_end         | false        | true
  correct            | false        | true
  move_phone         | false        | true
  add_later_change   | false        | true
}

fn meddle(edit staff: Directory, meddling: Meddling) {
  stay = Spot { id: di, field: :location, day: june, until: september }
  match meddling {
    :move_start => staff.move([stay], june - 7)
    :remove => staff.erase([stay])
    :replace_for_longer => staff.record(change(june, di, :location, :text("Rome")))
    :replace_for_less => staff.record(temporary(june, june + 7, di, :location, :text("Rome")))
    :move_end => staff.move([], june + 7, ends: [stay])
    :remove_end => staff.erase([], ends: [stay])
    :correct => staff.record(stay_in("Osl"))
    :move_phone => staff.move([Spot { id: di, field: :phone, day: june }], june + 7)
    :add_later_change => staff.record(change(june + 7, di, :location, :text("Rome")))
  }
}

// Returns the start, the end and the text of each of Di's changes of location.
fn moves_in(staff: Directory) -> List<(Int, Int?, Text)> {
  (staff.ledger.timeline(di, :location) else return []).entries.map(
    it => (Int(it.day), it.until.map(end => Int(end)), value_text(staff.ledger, it.value, it.day))
  )
}

test "whatever another tab does, a correction alters its own change's value or nothing" {
  set_time_limit(240s)
  before = team_after([stay_in("Olso"), change(june, di, :phone, :text("101"))])
  (tab, types_first) = (open_at(before, di), each(true, false))
  for meddling in Meddling.all {
    var staff = copy before
    meddle(edit staff, meddling)
    overwrite(tab, json.encode(before))
    tab.reload()
    amend(tab, "Jun 1, 2027", "Correct the details")
    if types_first { fill(tab, "Location", "Oslo") } else { fill(tab, "Name", "Di") }
    overwrite(tab, json.encode(staff))
    if not types_first { fill(tab, "Location", "Oslo") }
    is_closed = not has_form(tab)
    if not is_closed { tab.click("Save") }

    expect moves_in(saved_directory(tab)) == moves_in(staff).map(((start, end, text)) => {
      (
        start,
        end,
        if meddling.stays_correctable and start == june { Text("Oslo") } else { copy text },
      )
    })

    expect is_closed == meddling.closes and tab.is_visible(lost) == is_closed
  }
}
