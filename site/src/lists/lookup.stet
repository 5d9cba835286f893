// Finding records by a name or an email, whatever its capitals and outer spaces.
import unicode { name_key }
import ../reports/names { field_text }
import ../rules/ledger { Ledger }
import ../rules/schema { Day, Field, Id }

pub type Lookup { found: Map<Text, List<Id>> }

// A record that only starts later goes by its first day's text. A deleted one is left out.
pub fn Lookup.new(ledger: Ledger, ids: [Id], field: Field, day: Day) -> Lookup {
  var lookup = Lookup { found: Map() }
  for id in ids {
    start = ledger.start_of(id) else continue
    lookup.add(field_text(ledger, id, field, max(day, start)), id)
  }

  lookup
}

pub fn Lookup.add(edit self, text: Str, id: Id) {
  key = name_key(text)
  if not key.is_empty() { @found.get_or_insert(key, []).push(id) }
}

// They come in the order that they were added.
pub fn Lookup.all(self, text: Str) -> List<Id> { @found.get(name_key(text)) else [] }

pub fn is_same(one: Str, other: Str) -> Bool { name_key(one) == name_key(other) }
