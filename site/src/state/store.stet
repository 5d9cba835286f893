// The directory, which is saved in the browser.
import storage
import ../sample
import ./calendar

live slot = storage.slot("directory", sample.company(calendar.opened_on), area: :unsent)

pub live staff = @slot.value
pub live ledger = @staff.ledger
