// A directory as JSON, for the browser's storage and for backup files.
import json { Json }
import time
import ./directory { Directory }
import ./ledger { Ledger, Spot, ledgers_go_by_entries }
import ./schema { Day, Field, Id, Kind, Value }
import ./timeline { Entry }

// A record's id is its place in this list.
pub data Archive { records: List<SavedRecord> }
pub data SavedRecord { kind: Kind, entries: List<SavedEntry> }

pub data SavedEntry {
  field: Field,
  from: time.Date,
  value: Value,
  note: Text = "",
  until: time.Date? = none,
}

Archive is Json

fn SavedEntry.spot(self, id: Id) -> Spot {
  until = @until.map(date => Day(date.day_number()))
  Spot { id, field: @field, day: @from.day_number(), until }
}

// Whether an archive has a ledger's records, and each of their entries just once.
spec fn Archive.describes(self, ledger: Ledger) -> Bool {
  @records.size == ledger.records.size and every id, record in @records {
    ledger.kind(id) == record.kind and lists(record.entries, ledger, id)
  }
}

spec fn lists(entries: [SavedEntry], ledger: Ledger, id: Id) -> Bool {
  lists_some(entries, ledger, id) and every spot: Spot {
    if spot.id == id and ledger.entry(spot) is not none { mentions(entries, spot) }
  }
}

spec fn lists_some(entries: [SavedEntry], ledger: Ledger, id: Id) -> Bool {
  every at, saved in entries {
    ledger.entry(saved.spot(id)) is some(entry)
      and entry.value == saved.value
      and entry.note == saved.note
      and every earlier in 0..at { entries[earlier].spot(id) != saved.spot(id) }
  }
}

spec fn mentions(entries: [SavedEntry], spot: Spot) -> Bool {
  any saved in entries { saved.spot(spot.id) == spot }
}

pub fn pack(staff: Directory) -> Archive {
  claim result.describes(staff.ledger)

  var records = List<SavedRecord>()
  for id, record in staff.ledger.records {
    records.push(SavedRecord { kind: record.kind, entries: pack_entries(staff.ledger, id) })
  }

  Archive { records }
}

fn pack_entries(ledger: Ledger, id: Id) -> List<SavedEntry> {
  require id < ledger.records.size
  claim lists(result, ledger, id)

  var entries = List<SavedEntry>()
  for number, field in Field.all {
    invariant lists_some(entries, ledger, id)
    invariant every spot: Spot {
      if spot.id == id {
        mentions(entries, spot) == (Int(spot.field) < number and ledger.entry(spot) is not none)
      }
    }

    line = ledger.records[id].timelines[Int(field)]
    spec earlier = entries
    for at, entry in line.entries {
      invariant lists_some(entries, ledger, id)
      invariant every spot: Spot {
        is_done = spot.field == field
          and line.entries[..at].any(it => it.day == spot.day and it.until == spot.until)
        if spot.id == id {
          mentions(entries, spot) == (mentions(earlier, spot) or is_done)
        }
      }

      entries.push(pack_entry(field, entry))
    }
  }

  entries
}

fn pack_entry(field: Field, entry: Entry) -> SavedEntry {
  claim every id: Id {
    result.spot(id) == Spot { id, field, day: entry.day, until: entry.until }
  }

  from = time.Date.from_day_number(entry.day)
  until = entry.until.map(day => time.Date.from_day_number(day))
  SavedEntry { field, from, value: entry.value, note: entry.note, until }
}

// A file may have been edited by hand, so it has to pass the same rules as any edit.
pub fn unpack(archive: Archive) -> Directory? {
  claim if result is some(staff) { archive.describes(staff.ledger) }
  claim every staff: Directory {
    if archive.describes(staff.ledger) { result is some(loaded) and identical(loaded, staff) }
  }

  ledger = try unpack_ledger(archive)
  prove every staff: Directory {
    if archive.describes(staff.ledger) { identical(ledger, staff.ledger) }
  } by {
    describes_only_one(archive, ledger, staff.ledger)
  }

  Directory.of(ledger) catch _ { return none }
}

fn unpack_ledger(archive: Archive) -> Ledger? {
  claim match result {
    some(ledger) => archive.describes(ledger) and ledger.is_well_formed()
    none => every ledger: Ledger { not (archive.describes(ledger) and ledger.is_well_formed()) }
  }

  var ledger = Ledger()
  for id, record in archive.records {
    invariant ledger.records.size == id
    invariant every done in 0..id { ledger.kind(done) == archive.records[done].kind }

    _ = ledger.add(record.kind)
  }

  for id, record in archive.records {
    invariant every done in 0..id { lists(archive.records[done].entries, ledger, done) }
    invariant every spot: Spot { spot.id < id or ledger.entry(spot) is none }

    if not unpack_entries(edit ledger, id, record.entries) { return none }
  }

  ledger
}

// Returns false if an entry doesn't suit its field, or has the same dates as another.
fn unpack_entries(edit ledger: Ledger, id: Id, entries: [SavedEntry]) -> Bool {
  proved require ledger.is_well_formed()
  proved require every spot: Spot { spot.id != id or ledger.entry(spot) is none }
  claim ledger.has_records_of(old ledger) and ledger.is_well_formed()
  claim every spot: Spot {
    spot.id == id or ledger.entry(spot) == (old ledger).entry(spot)
  }

  claim if result { lists(entries, ledger, id) }
  claim every source: Ledger {
    if source.has_records_of(old ledger)
        and source.is_well_formed()
        and lists_some(entries, source, id) {
      result
    }
  }

  for at, saved in entries {
    invariant lists(entries[..at], ledger, id)

    spot = saved.spot(id)
    if not ledger.fits(spot, saved.value) or ledger.entry(spot) is not none { return false }
    ledger.put(id, spot.field, Entry {
      day: spot.day,
      value: saved.value,
      note: saved.note,
      until: spot.until,
    })
  }

  true
}

proof fn describes_only_one(archive: Archive, one: Ledger, other: Ledger) {
  require archive.describes(one) and archive.describes(other)
  claim identical(one, other)

  ledgers_go_by_entries(one, other)
}

// Any directory reads back just as it was saved, with all of its ends and notes.
pub proof fn reads_back(staff: Directory) {
  claim unpack(pack(staff)) is some(loaded) and identical(loaded, staff)
  claim json.try_decode<Archive>(json.encode(pack(staff))) == pack(staff)
  claim json.try_decode<Directory>(json.encode(staff)) == staff
}
