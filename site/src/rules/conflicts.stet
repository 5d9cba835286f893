// The things that must never be true of the organization, and the search for them through time.
import ./ledger { Ledger, carries_over }
import ./loops { is_loop, loop_above }
import ./schema { Day, Field, Id }

pub type Conflict =
  | reporting_loop(ring: List<Id>)
  | two_holders(first: Id, second: Id)
  | dead_link(from: Id, field: Field, to: Id)  // It needs a position or department that isn't open.
  | before_start(id: Id, field: Field)         // It has a value, but hasn't started yet.
  | nameless(id: Id)

pub data Clash { day: Day, conflict: Conflict }

// A stand-in isn't among these, since that appointment just lapses when the person leaves.
const binding_links: List<Field> = [:position, :department, :reports_to]

fn is_dead_link(ledger: Ledger, from: Id, field: Field, to: Id, day: Day) -> Bool {
  ledger.link(from, field, day) == to
    and ledger.is_active(from, day)
    and not ledger.is_active(to, day)
}

fn is_before_start(ledger: Ledger, id: Id, field: Field, day: Day) -> Bool {
  ledger.value(id, :status, day) is :blank and ledger.value(id, field, day) is not :blank
}

fn is_nameless(ledger: Ledger, id: Id, day: Day) -> Bool {
  ledger.value(id, :status, day) is not :blank and ledger.value(id, :name, day) is :blank
}

pub spec fn exists_on(ledger: Ledger, conflict: Conflict, day: Day) -> Bool {
  match conflict {
    :reporting_loop(ring) => is_loop(ledger, ring, day)
    :two_holders(first, second) => {
      held = ledger.position_held(first, day)
      first != second and held is not none and ledger.position_held(second, day) == held
    }
    :dead_link(from, field, to) =>
      binding_links.has(field) and is_dead_link(ledger, from, field, to, day)
    :before_start(id, field) => is_before_start(ledger, id, field, day)
    :nameless(id) => is_nameless(ledger, id, day)
  }
}

// No conflict exists on any day, past or future.
pub spec fn is_sound(ledger: Ledger) -> Bool {
  every day: Day {
    every conflict: Conflict { not exists_on(ledger, conflict, day) }
  }
}

spec fn Conflict.involves(self, id: Id) -> Bool {
  match self {
    :reporting_loop(ring) => ring.has(id)
    :two_holders(one, other) | :dead_link(one, _, other) => id == one or id == other
    :before_start(one, _) | :nameless(one) => id == one
  }
}

spec fn is_clear(ledger: Ledger, id: Id, day: Day) -> Bool {
  every conflict: Conflict {
    not (conflict.involves(id) and exists_on(ledger, conflict, day))
  }
}

fn rival_holder(ledger: Ledger, person: Id, day: Day) -> Conflict? {
  claim match result {
    some(conflict) => exists_on(ledger, conflict, day)
    none => every other: Id {
      held = ledger.position_held(person, day)
      other == person or held is none or ledger.position_held(other, day) != held
    }
  }

  position = try ledger.position_held(person, day)
  for other in 0..ledger.records.size {
    if other != person and ledger.position_held(other, day) == position {
      return :two_holders(person, other)
    }
  }

  none
}

fn dead_link_from(ledger: Ledger, from: Id, day: Day) -> Conflict? {
  claim match result {
    some(conflict) => exists_on(ledger, conflict, day)
    none => every to: Id {
      not binding_links.any(it => is_dead_link(ledger, from, it, to, day))
    }
  }

  for field in binding_links {
    to = ledger.link(from, field, day) else continue
    if is_dead_link(ledger, from, field, to, day) { return :dead_link(from, field, to) }
  }

  none
}

fn dead_link_to(ledger: Ledger, to: Id, day: Day) -> Conflict? {
  claim match result {
    some(conflict) => exists_on(ledger, conflict, day)
    none => every from: Id {
      not binding_links.any(it => is_dead_link(ledger, from, it, to, day))
    }
  }

  for from in 0..ledger.records.size {
    field = binding_links.first_where(it => is_dead_link(ledger, from, it, to, day)) else continue
    return :dead_link(from, field, to)
  }

  none
}

fn conflict_involving(ledger: Ledger, id: Id, day: Day) -> Conflict? {
  claim match result {
    some(conflict) => exists_on(ledger, conflict, day)
    none => is_clear(ledger, id, day)
  }

  if Field.all.first_where(it => is_before_start(ledger, id, it, day)) is some(field) {
    return :before_start(id, field)
  }

  if is_nameless(ledger, id, day) { return :nameless(id) }
  if loop_above(ledger, id, day) is some(ring) { return :reporting_loop(ring) }
  if not ledger.is_active(id, day) { return dead_link_to(ledger, id, day) }
  dead_link_from(ledger, id, day) else rival_holder(ledger, id, day)
}

// Returns the earliest conflict, if there's any. A conflict can only begin on a day when one of its
// own records changes, so each record is examined on just those days.
pub fn first_clash(ledger: Ledger) -> Clash? {
  claim match result {
    some(clash) => exists_on(ledger, clash.conflict, clash.day)
    none => is_sound(ledger)
  }

  for (day, id) in checkpoints(ledger) {
    if conflict_involving(ledger, id, day) is some(conflict) { return Clash { day, conflict } }
  }

  prove every day: Day {
    every conflict: Conflict { not exists_on(ledger, conflict, day) }
  } by {
    never_begins(ledger, conflict, day)
  }

  none
}

// Returns each day on which a record changes, with that record, in order.
fn checkpoints(ledger: Ledger) -> List<(Day, Id)> {
  claim every id: Id {
    every day: Day {
      if ledger.changes_on(id, day) { result.has((day, id)) }
    }
  }

  var found = List<(Day, Id)>()
  for id in 0..ledger.records.size {
    invariant every earlier: Id {
      every day: Day {
        if earlier < id and ledger.changes_on(earlier, day) { found.has((day, earlier)) }
      }
    }

    found.append(ledger.days_of(id).map(day => (day, id)))
  }

  found.sorted()
}

// Going back from any day, a conflict would last until a day when one of its records changed.
proof fn never_begins(ledger: Ledger, conflict: Conflict, day: Day) {
  require every id: Id {
    every other: Day {
      if ledger.changes_on(id, other) { is_clear(ledger, id, other) }
    }
  }

  claim not exists_on(ledger, conflict, day)
  decreases day - schema.first_day

  if any id: Id { conflict.involves(id) and ledger.changes_on(id, day) } { return }
  if Day.of(day - 1) is some(eve) { never_begins(ledger, conflict, eve) }
  prove every id: Id {
    every field: Field {
      if conflict.involves(id) {
        ledger.value(id, field, day) == ledger.value_before(id, field, day)
      }
    }
  } by {
    carries_over(ledger, id, field, day)
  }
}
