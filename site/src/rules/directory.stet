// A ledger that's free of conflicts, and the three ways to edit it.
import json { Json }
import ./archive { Archive }
import ./conflicts { Clash, first_clash, is_sound }
import ./ledger { Ledger, Spot, reach_is_limited }
import ./loops { is_loop }
import ./schema { Day, Field, Id, Kind, Value }
import ./timeline { Entry }

pub type Directory { pub readonly ledger: Ledger }
  // There's no reporting loop on any date.
  claim every day: Day {
    every ring: List<Id> { not is_loop(@ledger, ring, day) }
  }
  // Nor is there any other conflict, such as two people in one position.
  claim is_sound(@ledger)

pub Directory is StandIn {
  fn stand_in(self) -> Archive { archive.pack(self) }

  fn from_stand_in(take saved: Archive) -> Directory? { archive.unpack(saved) }
}

pub Directory is Json

// Values that take effect together. If it `adds` a record, that gets the directory's `next_id`.
pub data Change { day: Day, values: Map<(Id, Field), Value>, note: Text = "", adds: Kind? = none }

pub type Refusal =
  | clash(found: Clash, proposed: Ledger)
  | day_taken(spot: Spot)  // A moved entry would land on another.
  | misfit                 // It names something that isn't there, or has a value of the wrong sort.

pub fn Directory.new() -> Directory { Directory { ledger: Ledger() } }

pub fn Directory.of(take ledger: Ledger) -> Directory {
  claim succeeds == is_sound(old ledger)
  claim if succeeds { identical(result.ledger, old ledger) }

  if first_clash(ledger) is some(found) { fail Refusal.clash(found, ledger) }
  prove every day: Day {
    every ring: List<Id> { not is_loop(ledger, ring, day) }
  } by {
    prove not conflicts.exists_on(ledger, :reporting_loop(ring), day)
  }

  Directory { ledger }
}

pub fn Directory.next_id(self) -> Id { @ledger.records.size }

// Enters a change among those that are there, whether it's backdated or in the future.
pub fn Directory.record(edit self, change: Change) {
  spec before = old @ledger
  claim if fails { identical(self, old self) }

  // Its values are entered on its day, and every other entry stays exactly as it was.
  claim if succeeds {
    every spot: Spot { @ledger.entry(spot) == entry_after(before, change, spot) }
  }

  // Whoever looks at a date that a later change governs sees no difference.
  claim every spot: Spot {
    if before.is_out_of_reach(change.day, spot) { @ledger.value_at(spot) == before.value_at(spot) }
  }

  self = Directory.of(with_change(@ledger, change))
  prove every spot: Spot {
    if before.is_out_of_reach(change.day, spot) { @ledger.value_at(spot) == before.value_at(spot) }
  } by {
    reach_is_limited(before, @ledger, change.day, spot)
  }
}

spec fn entry_after(before: Ledger, change: Change, spot: Spot) -> Entry? {
  if spot.day == change.day and change.values.get((spot.id, spot.field)) is some(value) {
    Entry { day: change.day, value, note: change.note }
  } else {
    before.entry(spot)
  }
}

fn with_change(before: Ledger, change: Change) -> Ledger {
  claim if succeeds {
    every spot: Spot { result.entry(spot) == entry_after(before, change, spot) }
  }

  var after = copy before
  if change.adds is some(kind) { _ = after.add(kind) }
  for (id, field), value in change.values {
    invariant every spot: Spot {
      is_waiting = _rest.has((spot.id, spot.field))
      after.entry(spot)
        == if is_waiting { before.entry(spot) } else { entry_after(before, change, spot) }
    }

    if not after.fits(id, field, value) { fail Refusal.misfit }
    after.put(id, field, Entry { day: change.day, value, note: change.note })
  }

  after
}

// Takes back entries that were made by mistake.
pub fn Directory.erase(edit self, spots: [Spot]) {
  claim if fails { identical(self, old self) }
  claim if succeeds { spots.all(spot => @ledger.entry(spot) is none) }
  claim every spot: Spot {
    spots.has(spot) or @ledger.entry(spot) == (old @ledger).entry(spot)
  }

  self = Directory.of(without(@ledger, spots))
}

fn without(before: Ledger, spots: [Spot]) -> Ledger {
  claim if succeeds {
    every spot: Spot {
      result.entry(spot) == if spots.has(spot) { none } else { before.entry(spot) }
    }
  }

  var after = copy before
  for erased in spots {
    if before.entry(erased) is none { fail Refusal.misfit }
    after.erase(erased)
  }

  after
}

// Gives entries another effective date. It never writes over an entry that's staying.
pub fn Directory.move(edit self, spots: [Spot], day: Day) {
  spec before = old @ledger
  claim if fails { identical(self, old self) }
  claim if succeeds { spots.all(spot => has_arrived(before, @ledger, spot, day)) }
  claim every spot: Spot {
    if before.entry(spot) is some(entry) and not spots.has(spot) { @ledger.entry(spot) == entry }
  }

  var after = without(@ledger, spots)
  for at, moved in spots {
    invariant spots[..at].all(spot => has_arrived(before, after, spot, day))

    entry = @ledger.entry(moved) else fail Refusal.misfit
    target = Spot { ..moved, day }
    if after.entry(target) is not none { fail Refusal.day_taken(target) }
    after.put(moved.id, moved.field, Entry { ..entry, day })
  }

  self = Directory.of(after)
}

spec fn has_arrived(before: Ledger, after: Ledger, spot: Spot, day: Day) -> Bool {
  before.entry(spot) is some(entry) and after.entry(Spot { ..spot, day }) == Entry { ..entry, day }
}
