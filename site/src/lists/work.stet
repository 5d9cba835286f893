// An import as it's being worked out: what it would record, and what's wrong with its rows.
import ../reports/names { value_text }
import ../rules/directory { Change, NewValue, with_change }
import ../rules/ledger { Ledger }
import ../rules/schema { Day, Field, Id, Kind, Value }
import ./lookup { is_same }

// `rows` is empty if the problem is with someone who isn't listed.
pub data Problem { rows: List<Int>, text: Text }

pub fn Problem.sentence(self) -> Text {
  last = @rows.last() else return "Not listed, but can't leave: {@text}"
  if @rows.size == 1 { return "Row {last}: {@text}" }
  "Rows {@rows[..@rows.size - 1].map(number => "{number}").join(", ")} and {last}: {@text}"
}

pub type Work {
  pub readonly before: Ledger,
  pub readonly change: Change,
  pub readonly problems: List<Problem> = [],
}
  claim has_lasting_differences(@change, @before)

// Whether a change has only differences, so that a value that's in force for a while stays
// temporary. Each of them lasts, and keeps the notes of those that it replaces.
pub spec fn has_lasting_differences(change: Change, before: Ledger) -> Bool {
  every (id, field), new in change.values {
    new.value != before.value(id, field, change.day)
      and new.until is none
      and new.note == before.kept_note(id, field, change.day)
  }
}

pub fn Work.new(before: Ledger, day: Day) -> Work { Work { before, change: Change { day } } }

pub fn Work.day(self) -> Day { @change.day }

// Returns a field's value on the effective date, as the import has it so far.
pub fn Work.value(self, id: Id, field: Field) -> Value {
  @change.values.get((id, field))?.value else @before.value(id, field, @day())
}

pub fn Work.text(self, id: Id, field: Field) -> Text {
  value = @value(id, field)
  if value is :link(target) { return value_text(@before, @value(target, :name), @day()) }
  value_text(@before, value, @day())
}

pub fn Work.outcome(self) -> Ledger {
  with_change(@before, @change) catch _ { panic("an import only gives fields what suits them") }
}

pub fn Work.set(edit self, id: Id, field: Field, value: Value) {
  if value == @before.value(id, field, @day()) {
    @change.values.swap_remove((id, field))
  } else {
    @change.values[(id, field)] = NewValue { value, note: @before.kept_note(id, field, @day()) }
  }
}

pub fn Work.set_text(edit self, id: Id, field: Field, text: Str) {
  if is_same(text, @text(id, field)) { return }
  @set(id, field, if text.is_empty() { :blank } else { :text(text) })
}

pub fn Work.add(edit self, kind: Kind, name: Str) -> Id {
  id = Id(@before.records.size + @change.adds.size)
  @change.adds.push(kind)
  @set(id, :status, :active)
  @set(id, :name, :text(name))
  id
}

pub fn Work.report(edit self, rows: [Int], text: Str) { @problems.push(Problem { rows, text }) }
