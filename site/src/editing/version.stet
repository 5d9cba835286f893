// The directory as the browser keeps it, with marks that tell other tabs whose numbers these are.
// A number alone doesn't say, since another directory has the same ones, and Undo frees the last.
import json { Json }
import ../rules/archive { Archive, SavedRecord }
import ../rules/directory { Directory }
import ../rules/schema { Id }

// The edition changes when the whole directory is replaced, and a record is stamped as it's added.
// Undo brings back the earlier marks. A save from before there were any reads as having none.
pub data Marks { edition: Text = "", stamps: List<(Id, Text)> = [] }

pub fn Marks.stamp_of(self, id: Id) -> Text? {
  @stamps.last_where(it => it.0 == id).map(it => it.1)
}

pub data Version { staff: Directory, marks: Marks }

// This is a backup's JSON with one more member, so each can be read as the other.
pub data SavedVersion { records: List<SavedRecord>, marks: Marks = Marks {} }

pub Version is StandIn {
  fn stand_in(self) -> SavedVersion {
    SavedVersion { records: archive.pack(@staff).records, marks: @marks }
  }

  fn from_stand_in(take saved: SavedVersion) -> Version? {
    SavedVersion { records, marks } = take saved
    Version { staff: try archive.unpack(Archive { records }), marks }
  }
}

pub Version is Json

pub proof fn reads_back(version: Version) {
  claim json.try_decode<Version>(json.encode(version)) == version

  archive.reads_back(version.staff)
}
