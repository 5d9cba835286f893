// What records, fields and values are called.
import ../rules/ledger { Ledger }
import ../rules/schema { Day, Field, Id, Kind, Value }

pub table label_of(kind: Kind, field: Field) -> Str {
  :position | :name       => "Title"
  _         | :name       => "Name"
  _         | :status     => "Status"
  _         | :position   => "Position"
  _         | :location   => "Location"
  _         | :email      => "Email"
  _         | :phone      => "Phone"
  _         | :department => "Department"
  _         | :reports_to => "Reports to"
  _         | :stand_in   => "Stand-in"
  _         | :purpose    => "Purpose"
}

// Before a record starts, it goes by the name that it will start with.
pub fn name_of(ledger: Ledger, id: Id, day: Day) -> Text {
  start = ledger.start_of(id) else return "a deleted record"
  value_text(ledger, ledger.value(id, :name, max(day, start)), day)
}

pub fn value_text(ledger: Ledger, value: Value, day: Day) -> Text {
  match value {
    :text(text) => text
    :link(id) => name_of(ledger, id, day)
    :blank | :active | :ended => ""
  }
}

pub fn field_text(ledger: Ledger, id: Id, field: Field, day: Day) -> Text {
  value_text(ledger, ledger.value(id, field, day), day)
}

// A department keeps its color through time. The look has six, and 0 stands for none.
pub fn hue_of(ledger: Ledger, department: Id?) -> Int {
  id = department else return 0
  ledger.records[..id].count(record => record.kind is :department) % 6 + 1
}

pub fn initials(name: Str) -> Text {
  words = name.split(' ').list().filter(word => not word.is_empty())
  first = first_chars(words.first() else return "", 1)
  if words.size == 1 { first } else { first + first_chars(words[words.size - 1], 1) }
}

pub fn shortened(text: Str, limit: Int) -> Text {
  if text.char_count() <= limit { text } else { "{first_chars(text, limit - 1)}…" }
}

fn first_chars(text: Str, count: Int) -> Text {
  var kept = ""
  for char in text.chars {
    if kept.char_count() < count { kept.push_char(char) }
  }

  kept
}

expect initials("Émile van Zola") == "ÉZ" and initials("Bo") == "B"
expect shortened("Chloé Martin", 6) == "Chloé…" and shortened("Chloé", 5) == "Chloé"
