// Entering lasting values for many records as one edit.
part of directory

// The records that it `adds` are numbered on from the directory's `next_id`.
pub data Batch { day: Day, values: Map<(Id, Field), Value> = Map(), adds: List<Kind> = [] }

// Only the outcome has to keep the rules, so people can swap.
pub fn Directory.record_batch(edit self, batch: Batch) {
  spec before = old @ledger
  claim terminates
  claim never panics
  claim if fails { identical(self, old self) }
  claim if succeeds { is_batch_recorded(before, batch, @ledger) }

  // If the outcome would keep the rules, it's accepted.
  claim every wanted: Directory {
    if is_batch_recorded(before, batch, wanted.ledger) { succeeds }
  }

  claim if fails :clash(found, proposed) {
    is_batch_recorded(before, batch, proposed) and exists_on(proposed, found.conflict, found.day)
  }

  // Every change of another day stays as it was entered, and none is added.
  claim every spot: Spot {
    spot.day == batch.day or @ledger.entry(spot) == before.entry(spot)
  }

  // Whoever looks at an earlier date, or one that a later change governs, sees no difference.
  claim every seen: FieldOnDay {
    if before.is_out_of_reach(batch.day, seen) { @ledger.value_at(seen) == before.value_at(seen) }
  }

  after = with_batch(@ledger, batch)
  prove every wanted: Directory {
    if is_batch_recorded(before, batch, wanted.ledger) { identical(after, wanted.ledger) }
  } by {
    ledgers_go_by_entries(after, wanted.ledger)
  }

  self = Directory.of(after)
  prove every seen: FieldOnDay {
    if before.is_out_of_reach(batch.day, seen) { @ledger.value_at(seen) == before.value_at(seen) }
  } by {
    reach_is_limited(before, @ledger, batch.day, seen)
  }
}

pub spec fn is_batch_recorded(before: Ledger, batch: Batch, after: Ledger) -> Bool {
  has_added(before, batch.adds, after)
    and every spot: Spot { after.entry(spot) == entry_after_batch(before, batch, spot) }
}

spec fn has_added(before: Ledger, kinds: [Kind], after: Ledger) -> Bool {
  count = before.records.size
  after.records.size == count + kinds.size and every id: Id {
    after.kind(id) == if id < count { before.kind(id) } else { kinds.get(id - count) }
  }
}

// A lasting value replaces all that its field had for that day.
spec fn entry_after_batch(before: Ledger, batch: Batch, spot: Spot) -> Entry? {
  value = batch.values.get((spot.id, spot.field)) else return before.entry(spot)
  if spot.day != batch.day { return before.entry(spot) }
  if spot.until is not none { return none }
  Entry { day: spot.day, value, note: before.kept_note(spot.id, spot.field, spot.day) }
}

// Returns the outcome, which may have conflicts.
pub fn with_batch(before: Ledger, batch: Batch) -> Ledger {
  claim if succeeds { is_batch_recorded(before, batch, result) }
  claim if succeeds and before.is_well_formed() { result.is_well_formed() }
  claim every wanted: Ledger {
    if is_batch_recorded(before, batch, wanted) and wanted.is_well_formed() { succeeds }
  }

  claim succeeds or fails :misfit

  var after = copy before
  for at, kind in batch.adds {
    invariant has_added(before, batch.adds[..at], after)

    _ = after.add(kind)
  }

  for (id, field), value in batch.values {
    invariant if before.is_well_formed() { after.is_well_formed() }
    invariant every spot: Spot {
      is_waiting = _rest.has((spot.id, spot.field))
      after.entry(spot)
        == if is_waiting { before.entry(spot) } else { entry_after_batch(before, batch, spot) }
    }

    prove every wanted: Ledger {
      if is_batch_recorded(before, batch, wanted) {
        wanted.entry(Spot { id, field, day: batch.day })?.value == value
      }
    }

    if not after.fits(Spot { id, field, day: batch.day }, value) { fail Refusal.misfit }
    note = before.kept_note(id, field, batch.day)
    after.enter(id, field, Entry { day: batch.day, value, note })
  }

  after
}
