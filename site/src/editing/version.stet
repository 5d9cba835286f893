// The directory as the browser keeps it, with marks that tell other tabs whose numbers these are.
// A number alone doesn't say, since another directory has the same ones, and Undo frees the last.
import json { Json }
import ../rules/archive { Archive, SavedRecord }
import ../rules/directory { Directory }
import ../rules/ledger { Spot }
import ../rules/schema { Id }
import ../rules/timeline { Entry, Timeline }

// The edition changes when the whole directory is replaced, and a record is stamped as it's added.
// Undo brings back the earlier marks. A save from before there were any reads as having none.
pub data Marks { edition: Text = "", stamps: List<(Id, Text)> = [] }

fn Marks.stamp_of(self, id: Id) -> Text? { @stamps.last_where(it => it.0 == id).map(it => it.1) }

pub data Version { staff: Directory, marks: Marks }

// This is a backup's JSON with one more member, so each can be read as the other.
pub data SavedVersion { records: List<SavedRecord>, marks: Marks = Marks {} }

pub Version is StandIn {
  fn stand_in(self) -> SavedVersion {
    SavedVersion { records: archive.pack(@staff).records, marks: @marks }
  }

  fn from_stand_in(take saved: SavedVersion) -> Version? {
    SavedVersion { records, marks } = take saved
    Version { staff: try archive.unpack(Archive { records }), marks }
  }
}

pub Version is Json

pub proof fn reads_back(version: Version) {
  claim json.try_decode<Version>(json.encode(version)) == version

  archive.reads_back(version.staff)
}

pub fn Version.replaces(self, earlier: Version) -> Bool { @marks.edition != earlier.marks.edition }

// Whether a number still stands for the record that it did in an earlier version.
pub fn Version.keeps(self, id: Id, earlier: Version) -> Bool {
  not @replaces(earlier)
    and @marks.stamp_of(id) == earlier.marks.stamp_of(id)
    and @staff.ledger.start_of(id) is not none
}

// Returns where a change of an earlier version is now, or none if it has gone. Changes have no
// marks, but an edit alters only one of a change's start, its end and its value.
pub fn Version.place_of(self, spot: Spot, earlier: Version) -> Spot? {
  if not @keeps(spot.id, earlier) { return none }
  entry = try earlier.staff.ledger.entry(spot)
  if @staff.ledger.entry(spot)?.value == entry.value { return spot }

  before = try earlier.staff.ledger.timeline(spot.id, spot.field)
  after = try @staff.ledger.timeline(spot.id, spot.field)
  found = try counterpart(entry, missing_from(before, after))
  if counterpart(found, missing_from(after, before)) != entry { return none }
  Spot { ..spot, day: found.day, until: found.until }
}

// Returns the entries of `other` that this timeline doesn't have, whatever their notes are.
fn missing_from(line: Timeline, other: Timeline) -> List<Entry> {
  other.entries.filter(it => line.entry(it.day, it.until)?.value != it.value)
}

// The value counts first, since a change that's lengthened can take the dates of one it replaces.
fn counterpart(entry: Entry, others: [Entry]) -> Entry? {
  redated = others.filter(
    it => it.value == entry.value and (it.day == entry.day or it.until == entry.until)
  )

  match redated {
    [only] => only
    [] => others.first_where(it => it.day == entry.day and it.until == entry.until)
    else => none
  }
}
