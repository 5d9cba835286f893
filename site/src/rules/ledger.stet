// Every record's timelines. A ledger takes any entry, and a Directory decides which are allowed.
import ./schema { Day, Field, Id, Kind, Value }
import ./timeline { Entry, Timeline, stop_of, timelines_go_by_entries }

// Says where an entry is, or would be. A temporary one is known by both of its dates.
pub data Spot { id: Id, field: Field, day: Day, until: Day? = none }

pub spec fn Spot.starts_with(self, other: Spot) -> Bool {
  @id == other.id and @field == other.field and @day == other.day
}

// Whether an entry here would leave one at the other spot no day to show on.
pub spec fn Spot.replaces(self, other: Spot) -> Bool {
  @starts_with(other) and stop_of(other.until) <= stop_of(@until)
}

// Says what's being looked at, where a Spot says what was entered. The entry that shows may have
// started on any day up to this one.
pub data FieldOnDay { id: Id, field: Field, day: Day }

pub data Record { kind: Kind, timelines: List<Timeline> } where timelines.size == Field.all.size

pub type Ledger { pub readonly records: List<Record> }

pub fn Ledger.new() -> Ledger { Ledger { records: [] } }

pub fn Ledger.kind(self, id: Id) -> Kind? { @records.get(id)?.kind }

pub fn Ledger.timeline(self, id: Id, field: Field) -> read Timeline? {
  (try @records.get(id)).timelines[Int(field)]
}

pub fn Ledger.entry(self, spot: Spot) -> Entry? {
  (try @timeline(spot.id, spot.field)).entry(spot.day, spot.until)
}

pub fn Ledger.in_force(self, id: Id, field: Field, day: Day) -> Entry? {
  (try @timeline(id, field)).in_force(day)
}

// Returns the entry that takes effect on exactly this day.
pub fn Ledger.starting(self, id: Id, field: Field, day: Day) -> Entry? {
  claim match result {
    some(entry) => @entry(Spot { id, field, day, until: entry.until }) == entry
    none => every spot: Spot {
      if spot.starts_with(Spot { id, field, day }) { @entry(spot) is none }
    }
  }

  entry = try @in_force(id, field, day)
  if entry.day == day { entry } else { none }
}

pub fn Ledger.value(self, id: Id, field: Field, day: Day) -> Value {
  (@timeline(id, field) else return :blank).value(day)
}

// Returns the value that was in force on the eve of this day.
pub fn Ledger.value_before(self, id: Id, field: Field, day: Day) -> Value {
  @value(id, field, Day.of(day - 1) else return :blank)
}

pub fn Ledger.link(self, id: Id, field: Field, day: Day) -> Id? { @value(id, field, day).target() }

pub fn Ledger.is_active(self, id: Id, day: Day) -> Bool { @value(id, :status, day) is :active }

// Someone who isn't on the staff holds none.
pub fn Ledger.position_held(self, person: Id, day: Day) -> Id? {
  if @is_active(person, day) { @link(person, :position, day) } else { none }
}

// Returns a record's first day, or none if all of its entries have been erased.
pub fn Ledger.start_of(self, id: Id) -> Day? { (try @timeline(id, :status)).entries.first()?.day }

pub fn Ledger.ids(self, kind: Kind) -> List<Id> {
  claim every id: Id { result.has(id) == (@kind(id) == kind) }

  List.filled_by(@records.size, id => Id(id)).filter(id => @kind(id) == kind)
}

pub fn Ledger.active(self, kind: Kind, day: Day) -> List<Id> {
  @ids(kind).filter(id => @is_active(id, day))
}

// Whether this record has such a field, and the field takes such a value for such a time.
pub fn Ledger.fits(self, spot: Spot, value: Value) -> Bool {
  Spot { id, field, day, until } = spot
  kind = @kind(id) else return false
  if stop_of(until) <= day { return false }
  if field is :status { return until is none and value is :active | :ended }
  kind.fields().has(field) and match value {
    :blank => true
    :text(text) => field.links_to is none and not text.is_blank()
    :link(target) => field.links_to is some(wanted) and @kind(target) == wanted
    :active | :ended => false
  }
}

pub spec fn Ledger.is_well_formed(self) -> Bool {
  every spot: Spot {
    if @entry(spot) is some(entry) { @fits(spot, entry.value) }
  }
}

// Whether two ledgers have the same records, whatever their entries are.
pub spec fn Ledger.has_records_of(self, other: Ledger) -> Bool {
  @records.size == other.records.size and every id: Id { @kind(id) == other.kind(id) }
}

// Whether this is before a change on `changed`, or while a later entry has taken over from it.
pub spec fn Ledger.is_out_of_reach(self, changed: Day, seen: FieldOnDay) -> Bool {
  seen.day < changed
    or (@in_force(seen.id, seen.field, seen.day) is some(entry) and entry.day > changed)
}

pub spec fn Ledger.value_at(self, seen: FieldOnDay) -> Value {
  @value(seen.id, seen.field, seen.day)
}

// Adds a record that has no entries yet.
pub fn Ledger.add(edit self, kind: Kind) -> Id {
  claim result == old @records.size and @records.size == result + 1
  claim every id: Id {
    @kind(id) == if id == result { some(kind) } else { (old self).kind(id) }
  }

  claim every spot: Spot { @entry(spot) == (old self).entry(spot) }
  claim every seen: FieldOnDay { @value_at(seen) == (old self).value_at(seen) }

  @records.push(Record { kind, timelines: List.filled(Field.all.size, Timeline()) })
  @records.size - 1
}

pub fn Ledger.put(edit self, id: Id, field: Field, entry: Entry) {
  require id < @records.size
  spec written = Spot { id, field, day: entry.day, until: entry.until }
  claim @has_records_of(old self)
  claim @entry(written) == entry
  claim every spot: Spot { spot == written or @entry(spot) == (old self).entry(spot) }

  @records[id].timelines[Int(field)].put(entry)
}

pub fn Ledger.enter(edit self, id: Id, field: Field, entry: Entry) {
  require id < @records.size
  spec written = Spot { id, field, day: entry.day, until: entry.until }
  claim @has_records_of(old self)
  claim @entry(written) == entry
  claim every spot: Spot {
    spot == written
      or @entry(spot) == if written.replaces(spot) { none } else { (old self).entry(spot) }
  }

  @records[id].timelines[Int(field)].enter(entry)
}

pub fn Ledger.erase(edit self, erased: Spot) {
  require erased.id < @records.size
  claim @has_records_of(old self)
  claim @entry(erased) is none
  claim every spot: Spot { spot == erased or @entry(spot) == (old self).entry(spot) }

  @records[erased.id].timelines[Int(erased.field)].erase(erased.day, erased.until, erased.until)
}

// Gives an entry another end. It replaces those of the same day that then no longer outlast it.
pub fn Ledger.set_end(edit self, moved: Spot, until: Day?) {
  require moved.day < stop_of(until)
  spec target = Spot { ..moved, until }
  claim @has_records_of(old self)
  claim (old self).entry(moved) is some(entry) and @entry(target) == Entry { ..entry, until }
  claim every spot: Spot {
    is_gone = spot == moved or (target.replaces(spot) and not moved.replaces(spot))
    spot == target or @entry(spot) == if is_gone { none } else { (old self).entry(spot) }
  }

  entry = @entry(moved) else panic("only an entry has an end")
  @erase(moved)
  @records[moved.id].timelines[Int(moved.field)].erase(moved.day, moved.until, until)
  @put(moved.id, moved.field, Entry { ..entry, until })
}

// Returns the days on which any of a record's entries starts or ends, in no particular order.
pub fn Ledger.days_of(self, id: Id) -> Set<Day> {
  claim every day: Day {
    if @changes_on(id, day) { result.has(day) }
  }

  record = @records.get(id) else return Set()
  Set.of(record.timelines.flat_map(line => line.days()))
}

pub spec fn Ledger.changes_on(self, id: Id, day: Day) -> Bool {
  any spot: Spot {
    spot.id == id and @entry(spot) is not none and (spot.day == day or spot.until == day)
  }
}

// Returns the note for an imported value or a closing's move. Having none of their own, they keep
// those that their field had for that day.
pub fn Ledger.kept_note(self, id: Id, field: Field, day: Day) -> Text {
  claim terminates
  claim never panics

  @replaced_notes(id, field, day).join(" ")
}

fn Ledger.replaced_notes(self, id: Id, field: Field, day: Day) -> List<Text> {
  claim every spot: Spot {
    if spot.starts_with(Spot { id, field, day }) and @entry(spot) is some(entry) {
      entry.note.is_empty() or result.has(entry.note)
    }
  }

  var notes = List<Text>()
  line = @timeline(id, field) else return notes
  for at, entry in line.entries {
    invariant every it in line.entries[..at] {
      it.day != day or it.note.is_empty() or notes.has(it.note)
    }

    if entry.day == day and not entry.note.is_empty() and not notes.has(entry.note) {
      notes.push(entry.note)
    }
  }

  notes
}

// A field shows the latest-starting of its entries that have begun and haven't ended.
pub proof fn shows_the_latest(ledger: Ledger, id: Id, field: Field, day: Day) {
  spec shown = ledger.in_force(id, field, day)
  claim ledger.value(id, field, day) == (shown?.value else :blank)
  claim if shown is some(found) {
    found.spans(day)
      and ledger.entry(Spot { id, field, day: found.day, until: found.until }) == found
  }

  claim every spot: Spot {
    if spot.id == id
        and spot.field == field
        and ledger.entry(spot) is some(other)
        and other.spans(day) {
      shown is some(found) and (other == found or other.yields_to(found))
    }
  }
}

// A value carries over to each day on which nothing starts or ends.
pub proof fn carries_over(ledger: Ledger, id: Id, field: Field, day: Day) {
  require not ledger.changes_on(id, day)
  claim ledger.value(id, field, day) == ledger.value_before(id, field, day)

  shows_the_latest(ledger, id, field, day)
  if Day.of(day - 1) is some(eve) { shows_the_latest(ledger, id, field, eve) }
}

// If two ledgers differ only in their entries for the day `changed`, they agree about a field on
// every earlier day, and whenever a later entry is in force.
pub proof fn reach_is_limited(before: Ledger, after: Ledger, changed: Day, seen: FieldOnDay) {
  require every spot: Spot {
    spot.day == changed or after.entry(spot) == before.entry(spot)
  }

  require before.is_out_of_reach(changed, seen)
  claim after.value_at(seen) == before.value_at(seen)

  shows_the_latest(before, seen.id, seen.field, seen.day)
  shows_the_latest(after, seen.id, seen.field, seen.day)
}

// A field's value on a day depends only on its entries that have begun and haven't ended. So once a
// temporary change is over, a ledger reads as one that never had it, whatever else they both have.
pub proof fn only_current_entries_count(
  one: Ledger,
  other: Ledger,
  id: Id,
  field: Field,
  day: Day,
) {
  require every spot: Spot {
    if spot.id == id and spot.field == field and spot.day <= day < stop_of(spot.until) {
      one.entry(spot) == other.entry(spot)
    }
  }

  claim one.value(id, field, day) == other.value(id, field, day)

  shows_the_latest(one, id, field, day)
  shows_the_latest(other, id, field, day)
}

// There's nothing more to a ledger than its records' kinds and their entries.
pub proof fn ledgers_go_by_entries(one: Ledger, other: Ledger) {
  require one.has_records_of(other) and every spot: Spot { one.entry(spot) == other.entry(spot) }
  claim identical(one, other)

  prove every id in 0..one.records.size { identical(one.records[id], other.records[id]) } by {
    prove every at in 0..Field.all.size {
      identical(one.records[id].timelines[at], other.records[id].timelines[at])
    } by {
      fields_go_by_entries(one, other, id, Field.all[at])
    }
  }
}

proof fn fields_go_by_entries(one: Ledger, other: Ledger, id: Id, field: Field) {
  require id < one.records.size and id < other.records.size
  require every spot: Spot { one.entry(spot) == other.entry(spot) }

  spec first = one.records[id].timelines[Int(field)]
  spec second = other.records[id].timelines[Int(field)]
  claim identical(first, second)

  prove every day: Day {
    every until: Day? { first.entry(day, until) == second.entry(day, until) }
  } by {
    prove one.entry(Spot { id, field, day, until }) == other.entry(Spot { id, field, day, until })
  }

  timelines_go_by_entries(first, second)
}
