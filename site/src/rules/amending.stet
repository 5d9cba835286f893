// Removing entries from a directory, and moving them to another day.
part of directory

// Takes back entries that were made by mistake. Those in `ends` lose only their end, and so last.
pub fn Directory.erase(edit self, spots: [Spot], ends: [Spot] = []) {
  claim terminates
  claim never panics
  claim if fails { identical(self, old self) }
  claim if succeeds { spots.all(spot => @ledger.entry(spot) is none) }

  // A change that loses its end lasts, with the value and the note that it had.
  claim if succeeds {
    every spot in ends {
      spots.has(Spot { ..spot, until: none }) or has_new_end(old @ledger, @ledger, spot, none)
    }
  }

  // Every other change stays, unless one of the same day is lengthened over it.
  claim if succeeds { is_erased(old @ledger, spots, ends, @ledger) }
  claim strands_nothing(old @ledger, @ledger)

  // If it names entries that are there, and the outcome would keep the rules, it's accepted.
  claim succeeds
    == (can_erase(old @ledger, spots, ends) and any wanted: Directory {
      is_erased(old @ledger, spots, ends, wanted.ledger)
        and strands_nothing(old @ledger, wanted.ledger)
    })

  claim if fails :clash(found, proposed) {
    is_erased(old @ledger, spots, ends, proposed) and exists_on(proposed, found.conflict, found.day)
  }

  after = without(with_ends(@ledger, ends, none), spots)
  prove every wanted: Directory {
    if is_erased(@ledger, spots, ends, wanted.ledger) { identical(after, wanted.ledger) }
  } by {
    ledgers_go_by_entries(after, wanted.ledger)
  }

  self = amended(@ledger, after)
}

// A move or a removal can take a start away, so it has one more rule to keep than other edits.
fn amended(before: Ledger, take after: Ledger) -> Directory {
  proved require after.is_well_formed()

  staff = Directory.of(after)
  if newly_stranded(before, staff.ledger) is some(spot) { fail Refusal.no_start(spot) }
  staff
}

spec fn can_erase(before: Ledger, spots: [Spot], ends: [Spot]) -> Bool {
  can_end(before, ends, none)
    and every spot in spots { entry_with_ends(before, ends, none, spot) is not none }
}

// This says what's at every spot, so nothing is left behind or added.
spec fn is_erased(before: Ledger, spots: [Spot], ends: [Spot], after: Ledger) -> Bool {
  after.has_records_of(before) and every spot: Spot {
    after.entry(spot)
      == if spots.has(spot) { none } else { entry_with_ends(before, ends, none, spot) }
  }
}

fn without(before: Ledger, spots: [Spot]) -> Ledger {
  claim if every spot in spots { before.entry(spot) is not none } {
    succeeds
  } else {
    fails :misfit
  }

  claim if succeeds { keeps_form(before, result) }
  claim if succeeds {
    every spot: Spot {
      result.entry(spot) == if spots.has(spot) { none } else { before.entry(spot) }
    }
  }

  var after = copy before
  for erased in spots {
    if before.entry(erased) is none { fail Refusal.misfit }
    after.erase(erased)
  }

  after
}

// Gives entries another end, or none.
fn with_ends(before: Ledger, ends: [Spot], until: Day?) -> Ledger {
  claim succeeds == can_end(before, ends, until)
  claim never fails :clash(_, _)
  claim if succeeds { keeps_form(before, result) }
  claim if succeeds { ends.all(spot => spot.day < stop_of(until)) }
  claim if succeeds {
    every spot in ends { has_new_end(before, result, spot, until) }
  }

  claim if succeeds {
    every spot: Spot {
      result.entry(spot) == entry_with_ends(before, ends, until, spot)
    }
  }

  var after = copy before, starts = Set<Spot>()
  for at, moved in ends {
    invariant can_end(before, ends[..at], until)
    invariant keeps_form(before, after)
    invariant every spot: Spot {
      after.entry(spot) == entry_with_ends(before, ends[..at], until, spot)
    }

    invariant every spot: Spot {
      starts.has(Spot { ..spot, until: none }) == ends[..at].any(it => it.starts_with(spot))
    }

    invariant every spot in ends[..at] { has_new_end(before, after, spot, until) }

    // Two entries of one start can't be given the same end, since one would vanish.
    if not starts.add(Spot { ..moved, until: none }) { fail Refusal.misfit }
    if after.entry(moved) is none { fail Refusal.misfit }
    if moved.until is none and (until is none or has_to_last(before, moved)) { fail Refusal.misfit }
    if until is some(end) {
      if end <= moved.day { fail Refusal.early_end(moved.day) }
      if is_replaced_until(after, moved, end) { fail Refusal.day_taken(moved) }
    }

    after.set_end(moved, until)
  }

  after
}

// A status can't be given an end, and nor can the values that a record starts with.
pub fn has_to_last(ledger: Ledger, spot: Spot) -> Bool {
  spot.field is :status or ledger.start_of(spot.id) == spot.day
}

// Each is an entry with a start of its own, which would still have a day to show on. A lasting one
// has no end to lose.
spec fn can_end(before: Ledger, ends: [Spot], until: Day?) -> Bool {
  every at, moved in ends {
    before.entry(moved) is not none
      and (moved.until is not none
        or (until is not none
          and moved.field is not :status
          and before.start_of(moved.id) != moved.day))
      and moved.day < stop_of(until)
      and not is_hidden_until(before, moved, until)
      and every earlier in 0..at { not ends[earlier].starts_with(moved) }
  }
}

spec fn is_hidden_until(ledger: Ledger, spot: Spot, until: Day?) -> Bool {
  any other: Spot {
    other.starts_with(spot)
      and ledger.entry(other) is not none
      and stop_of(until) <= stop_of(other.until) < stop_of(spot.until)
  }
}

spec fn has_new_end(before: Ledger, after: Ledger, spot: Spot, until: Day?) -> Bool {
  before.entry(spot) is some(entry)
    and entry.day < stop_of(until)
    and after.entry(Spot { ..spot, until }) == Entry { ..entry, until }
}

// An entry goes to its new end, and replaces those of its start that it's lengthened over.
spec fn entry_with_ends(before: Ledger, ends: [Spot], until: Day?, spot: Spot) -> Entry? {
  moved = ends.first_where(it => it.starts_with(spot)) else return before.entry(spot)
  if spot.until == until and before.entry(moved) is some(entry) and entry.day < stop_of(until) {
    return Entry { ..entry, until }
  }

  is_overtaken = stop_of(moved.until) < stop_of(spot.until) < stop_of(until)
  if spot == moved or is_overtaken { none } else { before.entry(spot) }
}

// Whether a shorter entry of the same day shows in this one's place all the way to `end`.
fn is_replaced_until(ledger: Ledger, spot: Spot, end: Day) -> Bool {
  claim result == is_hidden_until(ledger, spot, end)

  entries = (ledger.timeline(spot.id, spot.field) else return false).entries
  prove every it in entries {
    ledger.entry(Spot { ..spot, day: it.day, until: it.until }) == it
  }

  entries.any(it => it.day == spot.day and end <= stop_of(it.until) < stop_of(spot.until))
}

// Moves the start of each entry in `spots`, and the end of each in `ends`, to another day. A
// lasting entry in `ends` gets its first end. A start never writes over an entry that's staying.
pub fn Directory.move(edit self, spots: [Spot], day: Day, ends: [Spot] = []) {
  spec before = old @ledger
  claim terminates
  claim never panics
  claim if fails { identical(self, old self) }

  // No start is put on or after its end.
  claim if succeeds {
    spots.all(spot => day < stop_of(spot.until)) and ends.all(spot => spot.day < day)
  }

  // A change whose end is moved keeps its start, its value and its note.
  claim if succeeds {
    every spot in ends { has_new_end(before, @ledger, spot, day) }
  }

  // One whose start is moved keeps its end, its value and its note. Every other change stays,
  // unless one of the same day is lengthened over it.
  claim if succeeds { is_moved(before, spots, ends, day, @ledger) }
  claim strands_nothing(before, @ledger)

  // If there's room for it on that day, and the outcome would keep the rules, it's accepted.
  claim succeeds
    == (can_end(before, ends, day)
      and can_start(before, spots, ends, day)
      and any wanted: Directory {
        is_moved(before, spots, ends, day, wanted.ledger) and strands_nothing(before, wanted.ledger)
      })

  claim if fails :clash(found, proposed) {
    is_moved(before, spots, ends, day, proposed) and exists_on(proposed, found.conflict, found.day)
  }

  after = with_starts(with_ends(@ledger, ends, day), spots, day)
  prove every wanted: Directory {
    if is_moved(before, spots, ends, day, wanted.ledger) { identical(after, wanted.ledger) }
  } by {
    ledgers_go_by_entries(after, wanted.ledger)
  }

  self = amended(@ledger, after)
}

// Giving changes of one day an end alters no entry of any other day. So each field reads as it did
// before that day, and whenever a later change is in force.
pub proof fn an_end_spares_later_changes(
  before: Ledger,
  after: Ledger,
  ends: [Spot],
  start: Day,
  end: Day,
  spot: Spot,
  seen: FieldOnDay,
) {
  require is_moved(before, [], ends, end, after) and ends.all(it => it.day == start)
  claim spot.day == start or after.entry(spot) == before.entry(spot)
  claim if before.is_out_of_reach(start, seen) { after.value_at(seen) == before.value_at(seen) }

  if before.is_out_of_reach(start, seen) { reach_is_limited(before, after, start, seen) }
}

// Each is an entry that would still start before its end, and wouldn't land on another.
spec fn can_start(before: Ledger, spots: [Spot], ends: [Spot], day: Day) -> Bool {
  every at, moved in spots {
    target = Spot { ..moved, day }
    entry_with_ends(before, ends, day, moved) is not none
      and day < stop_of(moved.until)
      and (every earlier in 0..at { Spot { ..spots[earlier], day } != target })
      and every other: Spot {
        is_staying = entry_with_ends(before, ends, day, other) is not none and not spots.has(other)
        moved.day == day or not (is_staying and other.starts_with(target))
      }
  }
}

// This says what's at every spot, so no copy stays on the old date, and nothing else is added.
spec fn is_moved(before: Ledger, spots: [Spot], ends: [Spot], day: Day, after: Ledger) -> Bool {
  after.has_records_of(before) and every spot: Spot {
    after.entry(spot) == match source_of(spot, spots, day) {
      some(moved) => restarted(entry_with_ends(before, ends, day, moved), day)
      none => if spots.has(spot) { none } else { entry_with_ends(before, ends, day, spot) }
    }
  }
}

// Returns the one of `spots` that lands on this spot when its start is moved to `day`.
spec fn source_of(spot: Spot, spots: [Spot], day: Day) -> Spot? {
  spots.first_where(it => Spot { ..it, day } == spot)
}

spec fn restarted(moved: Entry?, day: Day) -> Entry? {
  entry = try moved
  if day < stop_of(entry.until) { Entry { ..entry, day } } else { none }
}

fn with_starts(before: Ledger, spots: [Spot], day: Day) -> Ledger {
  claim succeeds == can_start(before, spots, [], day)
  claim never fails :clash(_, _)
  claim if succeeds {
    keeps_form(before, result) and is_moved(before, spots, [], day, result)
  }

  claim if succeeds {
    every spot in spots { has_arrived(before, result, spot, day) }
  }

  claim if succeeds {
    every spot: Spot {
      if before.entry(spot) is some(entry) and not spots.has(spot) { result.entry(spot) == entry }
    }
  }

  staying = without(before, spots)
  var after = copy staying
  for at, moved in spots {
    invariant keeps_form(before, after)
    invariant every spot: Spot {
      after.entry(spot) == match source_of(spot, spots[..at], day) {
        some(source) => restarted(before.entry(source), day)
        none => staying.entry(spot)
      }
    }

    invariant every done, it in spots[..at] {
      (it.day == day or staying.starting(it.id, it.field, day) is none)
        and every earlier in 0..done { Spot { ..spots[earlier], day } != Spot { ..it, day } }
    }

    entry = before.entry(moved) else fail Refusal.misfit
    target = Spot { ..moved, day }
    if moved.until is some(end) and end <= day { fail Refusal.late_start(end) }
    is_taken = day != moved.day and staying.starting(moved.id, moved.field, day) is not none
    if is_taken or after.entry(target) is not none { fail Refusal.day_taken(target) }
    after.put(moved.id, moved.field, Entry { ..entry, day })
  }

  after
}

spec fn has_arrived(before: Ledger, after: Ledger, spot: Spot, day: Day) -> Bool {
  before.entry(spot) is some(entry) and after.entry(Spot { ..spot, day }) == Entry { ..entry, day }
}

spec fn keeps_form(before: Ledger, after: Ledger) -> Bool {
  after.has_records_of(before) and if before.is_well_formed() { after.is_well_formed() }
}
