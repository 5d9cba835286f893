// How long things have been as they are.
import ../rules/ledger { Ledger }
import ../rules/schema { Day, Id, Kind, Value }
import ./dates

// Says whether a record has started or ended by this day, and when.
pub fn standing_of(ledger: Ledger, id: Id, day: Day) -> Text {
  entries = (ledger.timeline(id, :status) else return "").entries

  // An entry may only repeat the status, once the one before it has been moved or removed.
  changes = entries.filter(it => it.value != ledger.value_before(id, :status, it.day))
  entry = changes.last_where(it => it.day <= day) else changes.first() else return ""
  "{standing_words(ledger.records[id].kind, ledger.value(id, :status, day))} {dates.show(entry.day)}"
}

table standing_words(kind: Kind, status: Value) -> Str {
  :person | :active => "On the staff since"
  :person | :ended  => "Off the staff since"
  :person | _       => "Doesn't join until"
  _       | :active => "Has existed since"
  _       | :ended  => "Closed since"
  _       | _       => "Doesn't exist until"
}

// `through` is the holder's last day in the position.
pub data Tenure { person: Id, from: Day, through: Day? = none }

// Returns everyone who has held a position or will, with the earliest first.
pub fn tenures_of(ledger: Ledger, position: Id) -> List<Tenure> {
  var tenures = List<Tenure>()
  for person in ledger.ids(:person) {
    var was_holding = false
    for day in ledger.days_of(person).map(day => day).sorted() {
      is_holding = ledger.position_held(person, day) == position
      if is_holding and not was_holding { tenures.push(Tenure { person, from: day }) }
      if was_holding and not is_holding { tenures[tenures.size - 1].through = day - 1 }
      was_holding = is_holding
    }
  }

  tenures.sorted_by(tenure => tenure.from)
}
