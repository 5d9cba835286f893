// The directory, which is saved in the browser.
import storage
import ../reports/dates
import ../reports/history
import ../reports/ruler
import ../rules/directory { Change, Directory, Refusal }
import ../rules/ledger { Spot }
import ../rules/schema { Day }
import ../sample

var opened_on = dates.local_day()
live slot = storage.slot("directory", sample.company(@opened_on), area: :unsent)

pub live staff = @slot.value
pub live ledger = @staff.ledger
pub live events = history.all_events(@ledger)
pub live change_days = ruler.change_days(@ledger)

// Each of these fails with a Refusal, and then changes nothing.

pub fn record(change: Change) {
  var next = copy @staff
  next.record(change)
  commit(next)
}

pub fn move(spots: [Spot], day: Day) {
  var next = copy @staff
  next.move(spots, day)
  commit(next)
}

pub fn erase(spots: [Spot]) {
  var next = copy @staff
  next.erase(spots)
  commit(next)
}

// An edit is worked out from what this tab shows, so it mustn't be saved over another tab's.
fn commit(next: Directory) {
  seen = copy @staff
  @slot.change(saved => {
    if saved != seen { fail Refusal.misfit }
    saved = copy next
  })
}
