// The form that's open, if any, and how much it has seen of other tabs' edits.
import widgets/toasts
import ../editing/amendment { Amendment }
import ../editing/draft { Draft, Intent }
import ../editing/following { Loss, Update }
import ../editing/version { Version }
import ../rules/schema { Day, Id, Kind }
import ./calendar
import ./store

pub type Form =
  | change(start: Draft, day: Day)
  | amend(what: Amendment, id: Id, day: Day)
  | staff_list(day: Day)
  | find

data Opened { form: Form, seen: Version }

var opened: Opened? = none

live loss = loss_of(@opened, store.current)

// A form is never drawn once what it was opened for has gone, so it can't be saved to another.
pub live open = if @loss is none { @opened?.form } else { none }

fn loss_of(last: Opened?, now: Version) -> Loss? {
  Opened { form, seen } = try last
  subject = match form {
    :change(start, _) => start.subject()
    :amend(_, amended, _) => some(amended)
    :staff_list(_) => none
    :find => return none
  }

  Update { seen, now }.loss_for(subject)
}

task close_a_lost_form {
  restart on @loss

  give_up(@loss else return)
}

// A form that holds choices or ticks calls this whenever the directory changes. `take_in` brings
// those up to date, or else returns why the form has to close.
pub fn follow(take_in: fn(Update) -> Loss?) {
  Opened { form, seen } = @opened else return

  // That closes it anyway, and catching up would hide it.
  if @loss is not none { return }
  match take_in(Update { seen, now: store.current }) {
    some(found) => give_up(found)
    none => @opened = Opened { form, seen: store.current }
  }
}

// Closes the form, and says what another tab did to it.
fn give_up(found: Loss) {
  said = "The form was closed and nothing was saved, since another tab {found.deed}."
  toasts.show(said, kind: :warning, duration: 0s)
  close()
}

pub fn show(form: Form) {
  calendar.pause()
  @opened = Opened { form, seen: store.current }
}

// A change takes effect on the day that's shown, unless another is entered.
pub fn begin(kind: Kind, intent: Intent) { show(:change(Draft { kind, intent }, calendar.day)) }

pub fn begin_import() { show(:staff_list(calendar.day)) }

pub fn close() { @opened = none }
