// What has been entered in the change form, and the change that it comes to.
import unicode
import ../reports/history { note_on }
import ../rules/conflicts { position_held }
import ../rules/directory { Change }
import ../rules/ledger { Ledger }
import ../rules/schema { Day, Field, Id, Kind, Value }

// A correction is a change to what was recorded for one day, so its date is fixed.
pub type Intent = add | change(Id) | correct(Id) | end(Id) | restore(Id)

// What becomes of someone whose position is given to another.
pub type Handover = swap | unassign

// `entered` has only the fields that were touched. The others show whatever is in force on the
// effective date, and aren't saved. If they were, a backdated form would write today's values into
// the past.
pub data Draft {
  kind: Kind,
  intent: Intent,
  entered: Map<Field, Value> = Map(),
  searches: Map<Field, Text> = Map(),  // Words in a picker that no choice has followed yet.
  note: Text? = none,
  back_on: Day? = none,  // The day that a temporary change is over.
  handovers: Map<Id, Handover> = Map(),
}

pub fn Draft.id(self, ledger: Ledger) -> Id {
  match @intent {
    :add => ledger.records.size
    :change(id) | :correct(id) | :end(id) | :restore(id) => id
  }
}

pub fn Draft.status(self) -> Value? {
  match @intent {
    :add | :restore(_) => :active
    :end(_) => :ended
    :change(_) | :correct(_) => none
  }
}

// Emptying a picker is a way to choose none.
pub fn Draft.search(edit self, field: Field, words: Str) {
  if words.is_blank() { @pick(field, none) } else { @searches[field] = words }
}

pub fn Draft.pick(edit self, field: Field, target: Id?) {
  @searches.swap_remove(field)
  @entered[field] = target.map(id => Value.link(id)) else :blank
}

pub fn Draft.shown(self, ledger: Ledger, field: Field, day: Day) -> Value {
  @entered.get(field) else ledger.value(@id(ledger), field, day)
}

pub fn Draft.shown_note(self, ledger: Ledger, day: Day) -> Text {
  @note else note_on(ledger, @id(ledger), day)
}

// Returns the day that a field's new value is over. A correction keeps the end that's there.
pub fn Draft.end_of(self, ledger: Ledger, field: Field, day: Day) -> Day? {
  if @intent is :correct(id) { (try ledger.starting(id, field, day)).until } else { @back_on }
}

// Returns a field's new value, unless that's in force already. One that's only in force for a while
// is still new if it's given other dates.
pub fn Draft.changed(self, ledger: Ledger, field: Field, day: Day) -> Value? {
  value = tidied(try @entered.get(field))
  if value != ledger.value(@id(ledger), field, day) { return value }
  current = try ledger.in_force(@id(ledger), field, day)
  has_same_dates = current.day == day and current.until == @end_of(ledger, field, day)
  if current.until is none or has_same_dates { none } else { value }
}

fn tidied(value: Value) -> Value {
  :text(typed) = value else return value
  text = unicode.trim(typed)
  if text.is_empty() { :blank } else { :text(text) }
}

// Returns whoever else holds the chosen position on that day.
pub fn Draft.displaced(self, ledger: Ledger, day: Day) -> Id? {
  if (@status() else ledger.value(@id(ledger), :status, day)) is not :active { return none }
  position = try @shown(ledger, :position, day).target()
  others = ledger.ids(:person).filter(other => other != @id(ledger))
  others.first_where(other => position_held(ledger, other, day) == position)
}

pub fn Draft.to_change(self, ledger: Ledger, day: Day) -> Change {
  // A field that wasn't touched gets no new value, and no new end.
  claim every field: Field {
    key = (@id(ledger), field)
    if field is not :status and not @entered.has(field) and result.values.get(key) is some(value) {
      ledger.starting(key.0, field, day) is some(kept)
        and kept.value == value
        and kept.until == result.ends.get(key)
    }
  }

  id = @id(ledger)
  var values = Map<(Id, Field), Value>(), ends = Map<(Id, Field), Day>()
  for field in Field.all {
    invariant every key, _ in ends { values.has(key) }
    invariant every key, value in values {
      @saved(ledger, key.1, day) == some((value, ends.get(key)))
    }

    (value, until) = @saved(ledger, field, day) else continue
    values[(id, field)] = value
    if until is some(end) { ends[(id, field)] = end }
  }

  if @status() is some(status) { values[(id, :status)] = status }
  if @displaced(ledger, day) is some(other) and @handovers.get(other) is some(handover) {
    values[(other, :position)] = match (handover, position_held(ledger, id, day)) {
      (:swap, some(vacated)) => :link(vacated)
      else => :blank
    }

    if @end_of(ledger, :position, day) is some(end) { ends[(other, :position)] = end }
  }

  adds = if @intent is :add { some(@kind) } else { none }
  Change { day, values, ends, note: unicode.trim(@shown_note(ledger, day)), adds }
}

// Returns the value and the end to save for a field. What the record already has for this day is
// entered again, so that it all shares one note.
fn Draft.saved(self, ledger: Ledger, field: Field, day: Day) -> (Value, Day?)? {
  if @changed(ledger, field, day) is some(value) { return (value, @end_of(ledger, field, day)) }
  kept = try ledger.starting(@id(ledger), field, day)
  (kept.value, kept.until)
}
