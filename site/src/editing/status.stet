// The rules for when a record can leave, close, return or reopen. Forms and imports share them.
import ../reports/dates
import ../reports/names { name_of }
import ../rules/ledger { Ledger, Spot }
import ../rules/schema { Day, Id, Value }

// Returns why a record can't be given this status on this day, if it can't. `returns_on` is for a
// leaving or a closing that's entered together with its return.
pub fn status_problem(
  ledger: Ledger,
  id: Id,
  status: Value,
  day: Day,
  returns_on: Day? = none,
) -> Text? {
  claim if ledger.is_well_formed() and status is :ended {
    (result is none) == can_leave(ledger, id, day, returns_on)
  }

  claim if ledger.is_well_formed() and status is :active and returns_on is none {
    (result is none) == can_return(ledger, id, day)
  }

  name = name_of(ledger, id, day)
  if rival_status(ledger, id, status, day, returns_on) is some(other) {
    return "{name} already has a change of status on {dates.show(other)}. Move or remove that one in the history."
  }

  match (ledger.value(id, :status, day), status) {
    (:active, :ended) | (:ended, :active) => none
    (:active, _) => "{name} is already {presence_of(ledger, id)} on {dates.show(day)}."
    else => not_there(ledger, id, day)
  }
}

pub fn not_there(ledger: Ledger, id: Id, day: Day) -> Text {
  "{name_of(ledger, id, day)} isn't {presence_of(ledger, id)} on {dates.show(day)}."
}

fn presence_of(ledger: Ledger, id: Id) -> Text {
  if ledger.kind(id) is some(:person) { "on the staff" } else { "in the organization" }
}

// Returns the day of an entry that this status would overwrite, or would only repeat. If it has a
// return, that's any entry up to then.
fn rival_status(ledger: Ledger, id: Id, status: Value, day: Day, returns_on: Day?) -> Day? {
  claim if ledger.is_well_formed() {
    (result is not none) == match returns_on {
      some(back) => has_status_change(ledger, id, day, back)
      none => has_rival(ledger, id, status, day)
    }
  }

  prove if ledger.is_well_formed() and ledger.timeline(id, :status) is some(line) {
    every it in line.entries {
      ledger.entry(Spot { id, field: :status, day: it.day, until: it.until }) == it
        and it.until is none
    }
  }

  next = try (try ledger.timeline(id, :status)).entries.first_where(entry => entry.day >= day)
  is_rival = match returns_on {
    some(back) => next.day <= back
    none => next.day == day or next.value == status
  }

  if is_rival { next.day } else { none }
}

pub spec fn can_leave(ledger: Ledger, id: Id, day: Day, returns_on: Day?) -> Bool {
  ledger.is_active(id, day) and match returns_on {
    some(back) => not has_status_change(ledger, id, day, back)
    none => not has_rival(ledger, id, :ended, day)
  }
}

pub spec fn can_return(ledger: Ledger, id: Id, day: Day) -> Bool {
  ledger.value(id, :status, day) is :ended and not has_rival(ledger, id, :active, day)
}

spec fn has_status_change(ledger: Ledger, id: Id, first: Day, last: Day) -> Bool {
  line = ledger.timeline(id, :status) else return false
  any entry in line.entries { first <= entry.day <= last }
}

// Whether a record's status changes on this very day, or its next change is to this same status.
spec fn has_rival(ledger: Ledger, id: Id, status: Value, day: Day) -> Bool {
  line = ledger.timeline(id, :status) else return false
  any entry in line.entries {
    is_next = day < entry.day and not line.entries.any(other => day <= other.day < entry.day)
    entry.day == day or (is_next and entry.value == status)
  }
}
