// Reporting loops among positions.
import ./ledger { Ledger }
import ./schema { Day, Id }

// Each of these positions reports to one of them, so going up from any of them never ends.
pub spec fn is_loop(ledger: Ledger, ring: [Id], day: Day) -> Bool {
  ring.size > 0 and every position in ring {
    ledger.link(position, :reports_to, day) is some(boss) and ring.has(boss)
  }
}

// Follows the reporting line up from `start`. If it comes round on itself, this returns the
// positions that it went through, in order.
pub fn loop_above(ledger: Ledger, start: Id, day: Day) -> List<Id>? {
  claim match result {
    some(ring) => is_loop(ledger, ring, day)
    none => every ring: List<Id> { not (ring.has(start) and is_loop(ledger, ring, day)) }
  }

  claim terminates

  var path: List<Id> = [start], current = start
  loop {
    invariant path.size > 0 and path[path.size - 1] == current
    invariant every i in 0..path.size - 1 { ledger.link(path[i], :reports_to, day) == path[i + 1] }
    invariant every ring: List<Id> {
      if ring.has(start) and is_loop(ledger, ring, day) { ring.has(current) }
    }

    // No position is on the path twice, so it can't grow for ever.
    invariant every i in 0..path.size {
      every earlier in 0..i { path[earlier] != path[i] }
    }

    decreases ledger.records.size + 1 - path.size

    current = try ledger.link(current, :reports_to, day)
    proof pigeonhole_in_range(path, id => id, 0, ledger.records.size)
    if path.has(current) { return path }
    path.push(current)
  }
}
