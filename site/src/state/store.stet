// The directory, which is saved in the browser.
import storage
import ../reports/dates
import ../reports/history
import ../reports/ruler
import ../sample

var opened_on = dates.local_day()
live slot = storage.slot("directory", sample.company(@opened_on), area: :unsent)

pub live staff = @slot.value
pub live ledger = @staff.ledger
pub live events = history.all_events(@ledger)
pub live change_days = ruler.change_days(@ledger)
