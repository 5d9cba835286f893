// A directory as JSON, for the browser's storage and for backup files.
import json { Json }
import time
import ./directory { Directory }
import ./ledger { Ledger, Spot }
import ./schema { Day, Field, Kind, Value }
import ./timeline { Entry }

// A record's id is its place in this list.
pub data Archive { records: List<SavedRecord> }
pub data SavedRecord { kind: Kind, entries: List<SavedEntry> }

pub data SavedEntry {
  field: Field,
  from: time.Date,
  value: Value,
  note: Text = "",
  until: time.Date? = none,
}

Archive is Json

pub fn pack(staff: Directory) -> Archive {
  var records = List<SavedRecord>()
  for record in staff.ledger.records {
    var entries = List<SavedEntry>()
    for field in Field.all {
      for entry in record.timelines[Int(field)].entries {
        from = time.Date.from_day_number(entry.day)
        until = entry.until.map(day => time.Date.from_day_number(day))
        entries.push(SavedEntry { field, from, value: entry.value, note: entry.note, until })
      }
    }

    records.push(SavedRecord { kind: record.kind, entries })
  }

  Archive { records }
}

// A file may have been edited by hand, so it has to pass the same rules as any edit.
pub fn unpack(archive: Archive) -> Directory? {
  var ledger = Ledger()
  for record in archive.records {
    invariant every spot: Spot { ledger.entry(spot) is none }

    _ = ledger.add(record.kind)
  }

  for id, record in archive.records {
    invariant ledger.is_well_formed()

    for saved in record.entries {
      invariant ledger.is_well_formed()

      (field, day) = (saved.field, saved.from.day_number())
      until = saved.until.map(date => Day(date.day_number()))
      spot = Spot { id, field, day, until }
      if not ledger.fits(spot, saved.value) or ledger.entry(spot) is not none { return none }
      ledger.put(id, field, Entry { day, value: saved.value, note: saved.note, until })
    }
  }

  Directory.of(ledger) catch _ { return none }
}
