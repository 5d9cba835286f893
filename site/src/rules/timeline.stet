// The history of one field of one record.
import ./schema { Day, Value }

// A change to the field. If it's temporary, `until` is the first day without it.
pub data Entry { day: Day, value: Value, note: Text = "", until: Day? = none }
  where day < stop_of(until)

// For comparing ends, a lasting change stops after the last day that there is.
pub fn stop_of(until: Day?) -> Int { until else schema.last_day + 1 }

// Whether it has begun by this day, and hasn't ended.
pub fn Entry.spans(self, day: Day) -> Bool { @day <= day < stop_of(@until) }

// An entry gives way to one that starts later, and to a shorter one of the same day.
pub fn Entry.yields_to(self, other: Entry) -> Bool {
  @day < other.day or (@day == other.day and stop_of(other.until) < stop_of(@until))
}

pub type Timeline { pub readonly entries: List<Entry> }
  // Each entry gives way to all that follow it, so two never tie for a day.
  claim every later in 0..@entries.size {
    every earlier in 0..later { @entries[earlier].yields_to(@entries[later]) }
  }

pub fn Timeline.new() -> Timeline { Timeline { entries: [] } }

// Returns the entry that has exactly these dates.
pub fn Timeline.entry(self, day: Day, until: Day?) -> Entry? {
  claim every entry in @entries {
    if entry.day == day and entry.until == until { result == entry }
  }

  claim if result is some(entry) {
    entry.day == day and entry.until == until and @entries.has(entry)
  }

  @entries.first_where(entry => entry.day == day and entry.until == until)
}

// Returns the latest-starting entry that has begun by this day, and hasn't ended.
pub fn Timeline.in_force(self, day: Day) -> read Entry? {
  claim if result is some(found) { @entries.has(found) and found.spans(day) }
  claim every other in @entries {
    if other.spans(day) {
      result is some(found) and (other == found or other.yields_to(found))
    }
  }

  @entries.last_where(entry => entry.spans(day))
}

pub fn Timeline.value(self, day: Day) -> Value { (@in_force(day) else return :blank).value }

// The value that a day would have if nothing started after `known`.
pub spec fn Timeline.value_as_of(self, known: Day, day: Day) -> Value {
  @entries.last_where(entry => entry.day <= known and entry.spans(day))?.value else :blank
}

// Returns the day that this day's value would give way to another, if nothing started after it. Its
// own entry may end sooner, and leave one with the same value.
pub fn Timeline.end_of_value(self, day: Day) -> Day? {
  claim if result is some(end) { day < end and @value_as_of(day, end) != @value(day) }
  claim every later: Day {
    if day <= later < stop_of(result) { @value_as_of(day, later) == @value(day) }
  }

  value = @value(day)
  var end = day
  for at, entry in reverse @entries {
    invariant day <= end
    invariant every done in at + 1..@entries.size {
      @entries[done].day > day or stop_of(@entries[done].until) <= end
    }

    // The entries that have been passed give this value all the way to `end`.
    invariant every later: Day {
      if day <= later < end { @value_as_of(day, later) == value }
    }

    if entry.day > day or not entry.spans(end) { continue }
    if entry.value != value { return end }
    end = try entry.until
  }

  if value is :blank { none } else { end }
}

// Returns the days on which an entry starts or ends, in no particular order.
pub fn Timeline.days(self) -> List<Day> {
  @entries.map(entry => entry.day) + @entries.filter_map(entry => entry.until)
}

// Fits an entry between the others. It replaces one that has the same dates.
pub fn Timeline.put(edit self, entry: Entry) {
  claim @entry(entry.day, entry.until) == entry
  claim every day: Day {
    every until: Day? {
      (day == entry.day and until == entry.until)
        or @entry(day, until) == (old self).entry(day, until)
    }
  }

  at = @entries.find_where(other => not other.yields_to(entry)) else @entries.size
  if at < @entries.size and not entry.yields_to(@entries[at]) {
    @entries[at] = entry
  } else {
    @entries.insert(at, entry)
  }
}

// Puts an entry over those of the same day. Any that outlast it stay, to take over at its end.
pub fn Timeline.enter(edit self, entry: Entry) {
  @erase(entry.day, entry.day, entry.until)
  @put(entry)
}

// Erases the entries that start on this day, and end anywhere from `soonest` to `latest`.
pub fn Timeline.erase(edit self, day: Day, soonest: Day?, latest: Day?) {
  claim every start: Day {
    every until: Day? {
      is_erased = start == day and stop_of(soonest) <= stop_of(until) <= stop_of(latest)
      @entry(start, until) == if is_erased { none } else { (old self).entry(start, until) }
    }
  }

  @entries.retain(
    it => not (it.day == day and stop_of(soonest) <= stop_of(it.until) <= stop_of(latest))
  )
}

// A timeline's entries have only one order.
pub proof fn timelines_go_by_entries(one: Timeline, other: Timeline) {
  require every day: Day {
    every until: Day? { one.entry(day, until) == other.entry(day, until) }
  }

  claim identical(one, other)

  // The other has all of this one's entries.
  prove every entry in one.entries { other.entry(entry.day, entry.until) == entry }

  // And the reverse. The prover can do without this, but a reader needs both halves.
  prove every entry in other.entries { one.entry(entry.day, entry.until) == entry }

  // Both are sorted, with no ties, and they have the same members.
  same_members_sorted(one.entries, other.entries, (a, b) => a.yields_to(b))
}
