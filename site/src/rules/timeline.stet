// The history of one field of one record.
import ./schema { Day, Value }

// A value is in force from its entry's day until the day of the next entry.
pub data Entry { day: Day, value: Value, note: Text = "" }

pub type Timeline { pub readonly entries: List<Entry> }
  // The entries are in order, and no two are on the same day.
  claim every later in 0..@entries.size {
    every earlier in 0..later { @entries[earlier].day < @entries[later].day }
  }

pub fn Timeline.new() -> Timeline { Timeline { entries: [] } }

// Returns how many entries have taken effect by this day.
fn Timeline.count_by(self, day: Int) -> Size {
  claim result <= @entries.size
  claim every i in 0..@entries.size { (i < result) == (@entries[i].day <= day) }

  @entries.find_where(entry => entry.day > day) else @entries.size
}

// Returns the entry that takes effect on exactly this day.
pub fn Timeline.entry(self, day: Day) -> Entry? {
  claim every entry in @entries {
    if entry.day == day { result == entry }
  }

  claim if result is some(entry) { entry.day == day and @entries.has(entry) }

  @entries.first_where(entry => entry.day == day)
}

// Returns the value that's in force on this day.
pub fn Timeline.value(self, day: Day) -> Value {
  count = @count_by(day)
  if count == 0 { :blank } else { @entries[count - 1].value }
}

// Fits an entry between the others. It replaces one that's on the same day.
pub fn Timeline.put(edit self, entry: Entry) {
  claim @entry(entry.day) == entry
  claim every day: Day { day == entry.day or @entry(day) == (old self).entry(day) }

  count = @count_by(entry.day)
  if count > 0 and @entries[count - 1].day == entry.day {
    @entries[count - 1] = entry
  } else {
    @entries.insert(count, entry)
  }
}

pub fn Timeline.erase(edit self, day: Day) {
  claim @entry(day) is none
  claim every other: Day { other == day or @entry(other) == (old self).entry(other) }

  if @entries.find_where(entry => entry.day == day) is some(at) { _ = @entries.remove(at) }
}

// A value starts on the day of its entry, and carries over to each day that has none.
pub proof fn carries_over(timeline: Timeline, day: Day) {
  claim timeline.value(day) == match (timeline.entry(day), Day.of(day - 1)) {
    (some(entry), _) => entry.value
    (none, some(eve)) => timeline.value(eve)
    (none, none) => Value.blank
  }
}
