// The directory as it is on the day that the page is showing.
import ../reports/names
import ../rules/org { Org }
import ../rules/schema { Field, Id, Kind }
import ./calendar
import ./store

pub live chart = Org.on(store.staff, calendar.day)

pub fn active(kind: Kind) -> List<Id> { store.ledger.active(kind, calendar.day) }

pub fn name(id: Id) -> Text { names.name_of(store.ledger, id, calendar.day) }

pub fn text(id: Id, field: Field) -> Text {
  names.field_text(store.ledger, id, field, calendar.day)
}

pub fn link(id: Id, field: Field) -> Id? { store.ledger.link(id, field, calendar.day) }

// Whether one of a record's changes takes effect on this very day.
pub fn has_changed(id: Id) -> Bool { store.ledger.days_of(id).has(calendar.day) }
