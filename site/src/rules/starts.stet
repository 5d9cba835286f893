// The rule that a record's changes come after its start.
import ./ledger { Ledger, Spot }
import ./schema { Day, Id }

spec fn has_started(ledger: Ledger, id: Id, day: Day) -> Bool {
  line = ledger.timeline(id, :status) else return false
  any entry in line.entries { entry.day <= day and entry.value is :active }
}

// Whether there's an entry here, though its record hasn't started by then.
pub spec fn is_stranded(ledger: Ledger, spot: Spot) -> Bool {
  ledger.entry(spot) is not none and not has_started(ledger, spot.id, spot.day)
}

// A saved directory may have stranded entries already, and it still has to load and be edited.
pub spec fn strands_nothing(before: Ledger, after: Ledger) -> Bool {
  every spot: Spot {
    if is_stranded(after, spot) { is_stranded(before, spot) }
  }
}
