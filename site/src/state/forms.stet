// The form that's open, if any.
import ../editing/amendment { Amendment }
import ../editing/draft { Draft, Intent }
import ../rules/schema { Day, Id, Kind }
import ./calendar

pub type Form = change(start: Draft, day: Day) | amend(what: Amendment, id: Id, day: Day) | find

pub var open: Form? = none

pub fn show(form: Form) {
  calendar.pause()
  @open = form
}

// A change takes effect on the day that's shown, unless another is entered.
pub fn begin(kind: Kind, intent: Intent) { show(:change(Draft { kind, intent }, calendar.day)) }

pub fn close() { @open = none }
