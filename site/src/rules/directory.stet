// A ledger that's free of conflicts, and the ways to edit it.
import json { Json }
import ./archive { Archive }
import ./conflicts { Clash, exists_on, first_clash, is_sound }
import ./ledger {
  FieldOnDay, Ledger, Spot, ledgers_go_by_entries, only_current_entries_count, reach_is_limited,
}
import ./loops { is_loop }
import ./schema { Day, Field, Id, Kind, Value }
import ./starts { newly_stranded, strands_nothing }
import ./timeline { Entry, stop_of }

part amending

pub type Directory { pub readonly ledger: Ledger }
  // There's no reporting loop on any date.
  claim every day: Day {
    every ring: List<Id> { not is_loop(@ledger, ring, day) }
  }
  // Nor is there any other conflict, such as two people in one position.
  claim is_sound(@ledger)
  // Every value suits its field, as it has to for a saved directory to be read back.
  claim @ledger.is_well_formed()

pub Directory is StandIn {
  fn stand_in(self) -> Archive { archive.pack(self) }

  fn from_stand_in(take saved: Archive) -> Directory? { archive.unpack(saved) }
}

pub Directory is Json

// If it's temporary, `until` is the first day without it.
pub data NewValue { value: Value, until: Day? = none, note: Text = "" }

// Values that take effect together, from a form or an import. The records that it `adds` are
// numbered on from the directory's `next_id`.
pub data Change { day: Day, values: Map<(Id, Field), NewValue> = Map(), adds: List<Kind> = [] }

spec fn Change.is_over(self, seen: FieldOnDay) -> Bool {
  @values.get((seen.id, seen.field)) is some(new) and stop_of(new.until) <= seen.day
}

pub type Refusal =
  | clash(found: Clash, proposed: Ledger)
  | day_taken(spot: Spot)  // A moved entry would land on another.
  | late_start(end: Day)   // A temporary entry's start would be moved to its end, or beyond.
  | early_end(start: Day)  // Or its end would be moved back as far as its start.
  | no_start(spot: Spot)   // An entry would be left from before its record starts.
  | misfit                 // It names something that isn't there, or has a value of the wrong sort.

pub fn Directory.new() -> Directory { Directory { ledger: Ledger() } }

pub fn Directory.of(take ledger: Ledger) -> Directory {
  proved require ledger.is_well_formed()
  claim succeeds == is_sound(old ledger)
  claim if succeeds { identical(result.ledger, old ledger) }
  claim if fails :clash(found, proposed) {
    identical(proposed, old ledger) and exists_on(proposed, found.conflict, found.day)
  }

  if first_clash(ledger) is some(found) { fail Refusal.clash(found, ledger) }
  prove every day: Day {
    every ring: List<Id> { not is_loop(ledger, ring, day) }
  } by {
    prove not exists_on(ledger, :reporting_loop(ring), day)
  }

  Directory { ledger }
}

pub fn Directory.next_id(self) -> Id { @ledger.records.size }

// Enters a change among those that are there, whether it's backdated or in the future. Only the
// outcome has to keep the rules, so people can swap.
pub fn Directory.record(edit self, change: Change) {
  spec before = old @ledger
  claim terminates
  claim never panics
  claim if fails { identical(self, old self) }

  // Its values are entered on its day, and every entry that they don't replace stays as it was.
  claim if succeeds { is_recorded(before, change, @ledger) }

  // If the outcome would keep the rules, and so could be a directory, the change is accepted.
  claim every wanted: Directory {
    if is_recorded(before, change, wanted.ledger) { succeeds }
  }

  claim if fails :clash(found, proposed) {
    is_recorded(before, change, proposed) and exists_on(proposed, found.conflict, found.day)
  }

  // Every change of another day stays as it was entered, and none is added.
  claim every spot: Spot {
    spot.day == change.day or @ledger.entry(spot) == before.entry(spot)
  }

  // Whoever looks at an earlier date, or one that a later change governs, sees no difference.
  claim every seen: FieldOnDay {
    if before.is_out_of_reach(change.day, seen) { @ledger.value_at(seen) == before.value_at(seen) }
  }

  // Once a temporary value is over, its field reads as if it had never been entered.
  claim every seen: FieldOnDay {
    if change.is_over(seen) { @ledger.value_at(seen) == before.value_at(seen) }
  }

  after = with_change(@ledger, change)
  prove every wanted: Directory {
    if is_recorded(before, change, wanted.ledger) { identical(after, wanted.ledger) }
  } by {
    ledgers_go_by_entries(after, wanted.ledger)
  }

  self = Directory.of(after)
  prove every seen: FieldOnDay {
    if change.is_over(seen) { @ledger.value_at(seen) == before.value_at(seen) }
  } by {
    only_current_entries_count(before, @ledger, seen.id, seen.field, seen.day)
  }

  prove every seen: FieldOnDay {
    if before.is_out_of_reach(change.day, seen) { @ledger.value_at(seen) == before.value_at(seen) }
  } by {
    reach_is_limited(before, @ledger, change.day, seen)
  }
}

// Enters a leaving and its record's return as one edit. Only the outcome has to keep the rules, so
// a position can close for a while though it's needed later.
pub fn Directory.record_absence(edit self, leaving: Change, id: Id, back: Day) {
  spec before = old @ledger
  claim terminates
  claim never panics
  claim if fails { identical(self, old self) }
  claim if succeeds { is_absence(before, leaving, id, back, @ledger) }

  // Every change of another day than the leaving's stays as it was entered.
  claim every spot: Spot {
    if spot.day != leaving.day and before.entry(spot) is some(entry) {
      @ledger.entry(spot) == entry
    }
  }

  // If the return has a later day to itself, and the outcome would keep the rules, it's accepted.
  claim succeeds
    == (id < before.records.size
      and leaving.day < back
      and before.entry(Spot { id, field: :status, day: back }) is none
      and any wanted: Directory { is_absence(before, leaving, id, back, wanted.ledger) })

  claim if fails :clash(found, proposed) {
    is_absence(before, leaving, id, back, proposed)
      and exists_on(proposed, found.conflict, found.day)
  }

  arrival = Spot { id, field: :status, day: back }
  if id >= @next_id() { fail Refusal.misfit }
  if back <= leaving.day { fail Refusal.early_end(leaving.day) }
  if @ledger.entry(arrival) is not none { fail Refusal.day_taken(arrival) }
  var returned = copy @ledger
  returned.put(id, :status, Entry { day: back, value: :active })
  prove every wanted: Ledger {
    is_absence(before, leaving, id, back, wanted) == is_recorded(returned, leaving, wanted)
  }

  after = with_change(returned, leaving)
  prove every wanted: Directory {
    if is_recorded(returned, leaving, wanted.ledger) { identical(after, wanted.ledger) }
  } by {
    ledgers_go_by_entries(after, wanted.ledger)
  }

  self = Directory.of(after)
}

pub spec fn is_absence(before: Ledger, leaving: Change, id: Id, back: Day, after: Ledger) -> Bool {
  is_shaped_by(before, leaving, after) and every spot: Spot {
    after.entry(spot)
      == if spot == Spot { id, field: :status, day: back } {
        some(Entry { day: back, value: :active })
      } else {
        entry_after(before, leaving, spot)
      }
  }
}

pub spec fn is_recorded(before: Ledger, change: Change, after: Ledger) -> Bool {
  is_shaped_by(before, change, after)
    and every spot: Spot { after.entry(spot) == entry_after(before, change, spot) }
}

// Whether a change's ends come after its day, and a ledger has the records that it should then.
spec fn is_shaped_by(before: Ledger, change: Change, after: Ledger) -> Bool {
  (every _, new in change.values { change.day < stop_of(new.until) })
    and has_added(before, change.adds, after)
}

spec fn has_added(before: Ledger, kinds: [Kind], after: Ledger) -> Bool {
  count = before.records.size
  after.records.size == count + kinds.size and every id: Id {
    after.kind(id) == if id < count { before.kind(id) } else { kinds.get(id - count) }
  }
}

spec fn entry_after(before: Ledger, change: Change, spot: Spot) -> Entry? {
  new = change.values.get((spot.id, spot.field)) else return before.entry(spot)
  written = Spot { ..spot, day: change.day, until: new.until }
  if not written.replaces(spot) { return before.entry(spot) }
  if spot != written or stop_of(spot.until) <= spot.day { return none }
  Entry { day: spot.day, value: new.value, note: new.note, until: spot.until }
}

// Returns the outcome, which may have conflicts.
pub fn with_change(before: Ledger, change: Change) -> Ledger {
  claim if succeeds { is_recorded(before, change, result) }
  claim if succeeds and before.is_well_formed() { result.is_well_formed() }
  claim every wanted: Ledger {
    if is_recorded(before, change, wanted) and wanted.is_well_formed() { succeeds }
  }

  claim succeeds or fails :misfit

  var after = copy before
  for kind in change.adds { _ = after.add(kind) }

  for (id, field), NewValue { value, until, note } in change.values {
    invariant if before.is_well_formed() { after.is_well_formed() }
    invariant every spot: Spot {
      is_waiting = _rest.has((spot.id, spot.field))
      after.entry(spot)
        == if is_waiting { before.entry(spot) } else { entry_after(before, change, spot) }
    }

    target = Spot { id, field, day: change.day, until }

    if not after.fits(target, value) { fail Refusal.misfit }
    after.enter(id, field, Entry { day: change.day, value, note, until })
  }

  after
}
