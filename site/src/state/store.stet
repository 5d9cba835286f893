// The directory, which is saved in the browser.
import page
import storage
import extra/undo { History }
import ../editing/version { Marks, Version }
import ../reports/dates
import ../reports/history
import ../reports/ruler
import ../rules/directory { Change, Directory, Refusal }
import ../rules/ledger { Spot }
import ../rules/schema { Day, Id }
import ../sample
import ./unread

const key = "directory"

var opened_on = dates.local_day()

live slot = storage.slot(
  key,
  Version { staff: sample.company(@opened_on), marks: Marks { edition: "sample" } },
  area: :unsent,
  on.outside_change: @steps.clear(),
)

var steps = History<Version>.new(max_steps: 50)

pub live current = @slot.value
pub live staff = @current.staff
pub live ledger = @staff.ledger
pub live is_sample = @slot.found is none
pub live is_unreadable = @slot.is_unreadable
pub live can_undo = @steps.can_undo()
pub live can_redo = @steps.can_redo()
pub live events = history.all_events(@ledger)
pub live change_days = ruler.change_days(@ledger)

// The latest saved text that couldn't be read, whether or not it has been set aside.
pub var unread_text: Text? = none

live other_tabs = storage.watch(key, on.outside_change: find_unread_text())

task follow_the_slot {
  restart on @is_unreadable

  find_unread_text()
}

fn find_unread_text() {
  @unread_text = unread_in_place() else unread.last_set_aside(key)
}

fn unread_in_place() -> Text? {
  if @is_unreadable { Storage.get(:unsent, key) } else { none }
}

// Each of these fails with a Refusal, and then changes nothing.

pub fn record(change: Change) {
  var next = copy @staff
  next.record(change)
  commit_edit(next)
}

pub fn record_absence(leaving: Change, id: Id, back: Day) {
  var next = copy @staff
  next.record_absence(leaving, id, back)
  commit_edit(next)
}

pub fn move(spots: [Spot], ends: [Spot], day: Day) {
  var next = copy @staff
  next.move(spots, day, ends: ends)
  commit_edit(next)
}

pub fn erase(spots: [Spot], ends: [Spot]) {
  var next = copy @staff
  next.erase(spots, ends: ends)
  commit_edit(next)
}

pub fn step_back() {
  var earlier = copy @current
  if @steps.undo(edit earlier) { save(earlier) }
}

pub fn step_forward() {
  var later = copy @current
  if @steps.redo(edit later) { save(later) }
}

// Puts another directory in the place of this one, as a step that can be undone.
pub fn replace_with(next: Directory) {
  commit(Version { staff: next, marks: Marks { edition: page.uuid() } })
}

// An edit keeps the directory's marks, and stamps each record that it adds.
fn commit_edit(take next: Directory) {
  var marks = copy @current.marks
  for id in @staff.next_id()..next.next_id() { marks.stamps.push((id, page.uuid())) }
  commit(Version { staff: next, marks })
}

fn commit(next: Version) {
  before = copy @current
  save(next)
  if next.staff != before.staff { @steps.record(before) }
}

// An edit is worked out from what this tab shows, so it mustn't be saved over another tab's.
fn save(next: Version) {
  (seen, damaged) = (copy @current, unread_in_place())
  @slot.change(saved => {
    if saved != seen { fail Refusal.misfit }
    saved = copy next
  })

  if damaged is some(text) { unread.set_aside_last(key, text) }
  find_unread_text()
}
