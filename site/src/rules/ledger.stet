// Every record's timelines. A ledger takes any entry, and a Directory decides which are allowed.
import ./schema { Day, Field, Id, Kind, Value }
import ./timeline { Entry, Timeline }

// Says where an entry is, or would be.
pub data Spot { id: Id, field: Field, day: Day }

pub data Record { kind: Kind, timelines: List<Timeline> } where timelines.size == Field.all.size

pub type Ledger { pub readonly records: List<Record> }

pub fn Ledger.new() -> Ledger { Ledger { records: [] } }

pub fn Ledger.kind(self, id: Id) -> Kind? { @records.get(id)?.kind }

pub fn Ledger.timeline(self, id: Id, field: Field) -> read Timeline? {
  (try @records.get(id)).timelines[Int(field)]
}

pub fn Ledger.entry(self, spot: Spot) -> Entry? {
  (try @timeline(spot.id, spot.field)).entry(spot.day)
}

pub fn Ledger.next_entry(self, spot: Spot) -> Entry? {
  (try @timeline(spot.id, spot.field)).entries.first_where(entry => entry.day > spot.day)
}

pub fn Ledger.value(self, id: Id, field: Field, day: Day) -> Value {
  (@timeline(id, field) else return :blank).value(day)
}

// Returns the value that was in force on the eve of this day.
pub fn Ledger.value_before(self, id: Id, field: Field, day: Day) -> Value {
  @value(id, field, Day.of(day - 1) else return :blank)
}

pub fn Ledger.link(self, id: Id, field: Field, day: Day) -> Id? { @value(id, field, day).target() }

pub fn Ledger.is_active(self, id: Id, day: Day) -> Bool { @value(id, :status, day) is :active }

// Returns a record's first day, or none if all of its entries have been erased.
pub fn Ledger.start_of(self, id: Id) -> Day? { (try @timeline(id, :status)).entries.first()?.day }

pub fn Ledger.ids(self, kind: Kind) -> List<Id> {
  List.filled_by(@records.size, id => Id(id)).filter(id => @kind(id) == kind)
}

pub fn Ledger.active(self, kind: Kind, day: Day) -> List<Id> {
  @ids(kind).filter(id => @is_active(id, day))
}

// Whether this record has such a field, and the field takes such a value.
pub fn Ledger.fits(self, id: Id, field: Field, value: Value) -> Bool {
  kind = @kind(id) else return false
  if field is :status { return value is :active | :ended }
  kind.fields().has(field) and match value {
    :blank => true
    :text(text) => field.links_to is none and not text.is_blank()
    :link(target) => field.links_to is some(wanted) and @kind(target) == wanted
    :active | :ended => false
  }
}

// Whether a spot comes before a change on `changed`, or after a later entry has taken over from it.
pub spec fn Ledger.is_out_of_reach(self, changed: Day, spot: Spot) -> Bool {
  spot.day < changed or any next: Day {
    changed < next <= spot.day and @entry(Spot { ..spot, day: next }) is not none
  }
}

pub spec fn Ledger.value_at(self, spot: Spot) -> Value { @value(spot.id, spot.field, spot.day) }

// Adds a record that has no entries yet.
pub fn Ledger.add(edit self, kind: Kind) -> Id {
  claim result == old @records.size and @records.size == result + 1
  claim every spot: Spot { @entry(spot) == (old self).entry(spot) }
  claim every spot: Spot { @value_at(spot) == (old self).value_at(spot) }

  @records.push(Record { kind, timelines: List.filled(Field.all.size, Timeline()) })
  @records.size - 1
}

pub fn Ledger.put(edit self, id: Id, field: Field, entry: Entry) {
  require id < @records.size
  spec written = Spot { id, field, day: entry.day }
  claim @records.size == old @records.size
  claim @entry(written) == entry
  claim every spot: Spot { spot == written or @entry(spot) == (old self).entry(spot) }

  @records[id].timelines[Int(field)].put(entry)
}

pub fn Ledger.erase(edit self, erased: Spot) {
  require erased.id < @records.size
  claim @records.size == old @records.size
  claim @entry(erased) is none
  claim every spot: Spot { spot == erased or @entry(spot) == (old self).entry(spot) }

  @records[erased.id].timelines[Int(erased.field)].erase(erased.day)
}

// Returns the days on which any of a record's fields has an entry, in no particular order.
pub fn Ledger.days_of(self, id: Id) -> Set<Day> {
  claim every field: Field {
    every day: Day {
      if @entry(Spot { id, field, day }) is not none { result.has(day) }
    }
  }

  record = @records.get(id) else return Set()
  Set.of(record.timelines.flat_map(line => line.entries.map(entry => entry.day)))
}

// A value starts on the day of its entry, and carries over to each day that has none.
pub proof fn carries_over(ledger: Ledger, spot: Spot) {
  spec carried = ledger.value_before(spot.id, spot.field, spot.day)
  claim ledger.value_at(spot) == (ledger.entry(spot)?.value else carried)

  if ledger.timeline(spot.id, spot.field) is some(line) { timeline.carries_over(line, spot.day) }
}

// If two ledgers differ only in their entries for the day `changed`, they agree about a field on
// every earlier day, and on every day from that field's next entry on.
pub proof fn reach_is_limited(before: Ledger, after: Ledger, changed: Day, spot: Spot) {
  require every other: Spot {
    other.day == changed or after.entry(other) == before.entry(other)
  }

  require before.is_out_of_reach(changed, spot)
  claim after.value_at(spot) == before.value_at(spot)
  decreases spot.day - schema.first_day

  // Either both have the same entry on this day, or both carry over the day before.
  carries_over(before, spot)
  carries_over(after, spot)
  if before.entry(spot) is none and Day.of(spot.day - 1) is some(eve) {
    reach_is_limited(before, after, changed, Spot { ..spot, day: eve })
  }
}
