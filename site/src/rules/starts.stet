// The rule that a record's changes come after its start.
import ./ledger { Ledger, Spot }
import ./schema { Day, Field, Id }

spec fn has_started(ledger: Ledger, id: Id, day: Day) -> Bool {
  line = ledger.timeline(id, :status) else return false
  any entry in line.entries { entry.day <= day and entry.value is :active }
}

// Whether there's an entry here, though its record hasn't started by then.
spec fn is_stranded(ledger: Ledger, spot: Spot) -> Bool {
  ledger.entry(spot) is not none and not has_started(ledger, spot.id, spot.day)
}

// A saved directory may have stranded entries already, and it still has to load and be edited.
pub spec fn strands_nothing(before: Ledger, after: Ledger) -> Bool {
  every spot: Spot {
    if is_stranded(after, spot) { is_stranded(before, spot) }
  }
}

pub fn newly_stranded(before: Ledger, after: Ledger) -> Spot? {
  claim match result {
    some(spot) => is_stranded(after, spot) and not is_stranded(before, spot)
    none => strands_nothing(before, after)
  }

  for id in 0..after.records.size {
    for field in Field.all {
      if newly_stranded_in(before, after, id, field) is some(spot) { return spot }
    }
  }

  none
}

fn newly_stranded_in(before: Ledger, after: Ledger, id: Id, field: Field) -> Spot? {
  claim match result {
    some(spot) => is_stranded(after, spot) and not is_stranded(before, spot)
    none => every spot: Spot {
      if spot.id == id and spot.field == field and is_stranded(after, spot) {
        is_stranded(before, spot)
      }
    }
  }

  for entry in (try after.timeline(id, field)).entries {
    spot = Spot { id, field, day: entry.day, until: entry.until }
    if lacks_a_start(after, spot) and not lacks_a_start(before, spot) { return spot }
  }

  none
}

fn lacks_a_start(ledger: Ledger, spot: Spot) -> Bool {
  claim result == is_stranded(ledger, spot)

  statuses = (ledger.timeline(spot.id, :status) else return false).entries
  if statuses.first_where(it => it.value is :active) is some(start) and start.day <= spot.day {
    return false
  }

  ledger.entry(spot) is not none
}
