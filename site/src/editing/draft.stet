// What has been entered in the change form, and the change that it comes to.
import unicode
import ../reports/history { note_on }
import ../rules/directory { Change, NewValue, is_absence, is_recorded }
import ../rules/ledger { FieldOnDay, Ledger, Spot, shows_the_latest }
import ../rules/schema { Day, Field, Id, Kind, Value }
import ../rules/timeline { stop_of }
import ./status { can_leave }

part closing
part saving_proofs

// A correction is a change to what was recorded for one day, so its date is fixed.
pub type Intent = add | change(Id) | correct(Id) | end(Id) | restore(Id)

// What becomes of someone whose position is given to another.
pub type Handover = swap | unassign

// `entered` has only the fields that were touched. The others show whatever is in force on the
// effective date, and aren't saved. If they were, a backdated form would write today's values into
// the past.
pub data Draft {
  kind: Kind,
  intent: Intent,
  entered: Map<Field, Value> = Map(),
  searches: Map<Field, Text> = Map(),  // Words in a picker that no choice has followed yet.
  note: Text? = none,
  until: Day? = none,  // The day that a temporary change is over.
  handovers: Map<Id, Handover> = Map(),
  ending: Ending = Ending {},  // For a leaving or a closing, which closing.stet has.
}

// Returns the record that the form is for, unless that's a new one.
pub fn Draft.subject(self) -> Id? {
  match @intent {
    :add => none
    :change(id) | :correct(id) | :end(id) | :restore(id) => id
  }
}

pub fn Draft.id(self, ledger: Ledger) -> Id { @subject() else ledger.records.size }

pub fn Draft.status(self) -> Value? {
  match @intent {
    :add | :restore(_) => :active
    :end(_) => :ended
    :change(_) | :correct(_) => none
  }
}

// Emptying a picker is a way to choose none.
pub fn Draft.search(edit self, field: Field, words: Str) {
  if words.is_blank() { @pick(field, none) } else { @searches[field] = words }
}

pub fn Draft.pick(edit self, field: Field, target: Id?) {
  @searches.swap_remove(field)
  @entered[field] = target.map(id => Value.link(id)) else :blank
}

// A record that has gone can't stay chosen, since its number may pass to another. Its name is left
// in the picker, as words that no choice has followed.
pub fn Draft.forget(edit self, id: Id, name: Str) {
  @handovers.swap_remove(id)
  @ending.forget(id, name)
  for field in Field.all {
    if @entered.get(field) != Value.link(id) { continue }
    @entered.swap_remove(field)
    if not @searches.has(field) { @searches[field] = name }
  }
}

pub fn Draft.shown(self, ledger: Ledger, field: Field, day: Day) -> Value {
  @entered.get(field) else ledger.value(@id(ledger), field, day)
}

pub fn Draft.shown_note(self, ledger: Ledger, day: Day) -> Text {
  @note else note_on(ledger, @id(ledger), day)
}

pub fn Draft.saved_note(self, ledger: Ledger, day: Day) -> Text {
  unicode.trim(@shown_note(ledger, day))
}

// Returns the day that a field's new value is over. A correction keeps the end that's there.
pub fn Draft.end_of(self, ledger: Ledger, field: Field, day: Day) -> Day? {
  claim result == @typed_end(ledger, field, day)

  if @intent is :correct(id) { (try ledger.starting(id, field, day)).until } else { @until }
}

// Returns a field's new value, unless that's in force already. One that's only in force for a while
// is still new if it's given other dates.
pub fn Draft.changed(self, ledger: Ledger, field: Field, day: Day) -> Value? {
  claim result == match @entered.get(field) {
    some(typed) if not @repeats(ledger, field, as_typed(typed), day) => some(as_typed(typed))
    else => none
  }

  value = tidied(try @entered.get(field))
  if value != ledger.value(@id(ledger), field, day) { return value }
  current = try ledger.in_force(@id(ledger), field, day)
  has_same_dates = current.day == day and current.until == @end_of(ledger, field, day)
  if current.until is none or has_same_dates { none } else { value }
}

fn tidied(value: Value) -> Value {
  claim result == as_typed(value)

  :text(typed) = value else return value
  text = unicode.trim(typed)
  if text.is_blank() { :blank } else { :text(text) }
}

// Returns whoever else holds the chosen position on that day.
pub fn Draft.displaced(self, ledger: Ledger, day: Day) -> Id? {
  claim match result {
    some(other) => @displaces(ledger, other, day)
    none => every other: Id { not @displaces(ledger, other, day) }
  }

  if (@status() else ledger.value(@id(ledger), :status, day)) is not :active { return none }
  position = try @shown(ledger, :position, day).target()
  others = ledger.ids(:person).filter(other => other != @id(ledger))
  others.first_where(other => ledger.position_held(other, day) == position)
}

// Returns the position that a displaced person gets, or none if that's still to be chosen. A swap
// may have been chosen for another date, and doesn't count on one with nothing to swap.
pub fn Draft.handed_to(self, ledger: Ledger, other: Id, day: Day) -> Value? {
  match try @handovers.get(other) {
    :swap => :link(try ledger.position_held(@id(ledger), day))
    :unassign => :blank
  }
}

pub fn Draft.to_change(self, ledger: Ledger, day: Day) -> Change {
  // A field that wasn't touched gets no new value, and no new end.
  claim every field: Field {
    if field is not :status and not @entered.has(field) {
      leaves_alone(result, ledger, @id(ledger), field)
    }
  }

  // One that was touched gets the value and the end that were typed, unless it has them already.
  claim every field, typed in @entered {
    if field is not :status and not @repeats(ledger, field, as_typed(typed), day) {
      gives(result, @id(ledger), field, as_typed(typed), @typed_end(ledger, field, day))
    }
  }

  claim every field, typed in @entered {
    if field is not :status and @repeats(ledger, field, as_typed(typed), day) {
      leaves_alone(result, ledger, @id(ledger), field)
    }
  }

  // The status changes only if that's what the form is for. No form has a box for it.
  claim match @intent {
    :add | :restore(_) => gives(result, @id(ledger), :status, :active, none)
    :end(id) => gives(result, id, :status, :ended, none)
    :change(id) | :correct(id) => @entered.has(:status) or leaves_alone(result, ledger, id, :status)
  }

  // No other record changes, except that a position's holder may be handed another, or none, and
  // that a closing hands on its reports.
  claim every (other, field), _ in result.values {
    other == @id(ledger)
      or (field is :position and @displaces(ledger, other, day) and @handovers.has(other))
      or (field is :reports_to and @hands_on(ledger, other, day))
  }

  // That's done as it was chosen, and for as long as the position is taken.
  claim if @displaced(ledger, day) is some(other) and @handovers.get(other) is some(handover) {
    handed = if handover is :swap { ledger.position_held(@id(ledger), day) } else { none }
    if handover is :swap and handed is none {
      not result.values.has((other, :position))
    } else {
      position = handed.map(it => Value.link(it)) else :blank
      gives(result, other, :position, position, @typed_end(ledger, :position, day))
    }
  }

  // Nobody else is left without a position unless that's what was chosen for them.
  claim every (other, field), new in result.values {
    if other != @id(ledger) and field is :position and new.value is :blank {
      @handovers.get(other) is some(:unassign)
    }
  }

  // Each report gets its move, which doesn't have the form's note.
  claim every other: Id {
    if @hands_on(ledger, other, day) {
      result.values.get((other, :reports_to)) == @move_of(ledger, other, day)
    }
  }

  // Every other value does have it.
  claim every (other, field), new in result.values {
    (field is :reports_to and @hands_on(ledger, other, day))
      or new.note == unicode.trim(@note else note_on(ledger, @id(ledger), day))
  }

  claim result.day == day
  claim if @intent is :add { result.adds == [@kind] } else { result.adds.is_empty() }

  (id, note) = (@id(ledger), @saved_note(ledger, day))
  var values = @saved_fields(ledger, day, note)
  if @status() is some(status) { values[(id, :status)] = NewValue { value: status, note } }
  if @displaced(ledger, day) is some(other) and @handed_to(ledger, other, day) is some(value) {
    values[(other, :position)] = NewValue { value, until: @end_of(ledger, :position, day), note }
  }

  @add_moves(edit values, ledger, day)
  Change { day, values, adds: if @intent is :add { [@kind] } else { [] } }
}

fn Draft.saved_fields(self, ledger: Ledger, day: Day, note: Str) -> Map<(Id, Field), NewValue> {
  claim every key, new in result { key.0 == @id(ledger) and new.note == note }
  claim every field: Field {
    result.get((@id(ledger), field)).map(new => (new.value, new.until))
      == @saved(ledger, field, day)
  }

  id = @id(ledger)
  var values = Map<(Id, Field), NewValue>()
  for at, field in Field.all {
    invariant every done: Field {
      if Int(done) < at {
        values.has((id, done)) == (@saved(ledger, done, day) is not none)
      }
    }

    invariant every key, new in values {
      key.0 == id
        and new.note == note
        and @saved(ledger, key.1, day) == some((new.value, new.until))
    }

    (value, until) = @saved(ledger, field, day) else continue
    values[(id, field)] = NewValue { value, until, note }
  }

  values
}

// Returns the value and the end to save for a field. What the record already has for this day is
// entered again, so that it all shares one note.
fn Draft.saved(self, ledger: Ledger, field: Field, day: Day) -> (Value, Day?)? {
  if @changed(ledger, field, day) is some(value) { return (value, @end_of(ledger, field, day)) }
  kept = try ledger.starting(@id(ledger), field, day)
  (kept.value, kept.until)
}

// The claims say with these what the code works out in its own way, so that one slip can't change
// both. They do share `displaced` and `end_of_move` with the code, so those have claims of their
// own. The rest that they share are lookups, such as `id` and `note_on`.

spec fn as_typed(value: Value) -> Value {
  opaque
  match value {
    :text(typed) if unicode.trim(typed).is_blank() => :blank
    :text(typed) => :text(unicode.trim(typed))
    else => value
  }
}

// A correction has no box for an end, and keeps the one that's there.
spec fn Draft.typed_end(self, ledger: Ledger, field: Field, day: Day) -> Day? {
  :correct(id) = @intent else return @until
  corrected = try ledger.in_force(id, field, day)
  if corrected.day == day { corrected.until } else { none }
}

// Whether a field has this value already, either for good or with the very same dates.
spec fn Draft.repeats(self, ledger: Ledger, field: Field, value: Value, day: Day) -> Bool {
  current = ledger.in_force(@id(ledger), field, day) else return value is :blank
  current.value == value
    and (current.until is none
      or (current.day == day and current.until == @typed_end(ledger, field, day)))
}

// Whether this is another person, who holds the position that the form's own person would hold.
spec fn Draft.displaces(self, ledger: Ledger, other: Id, day: Day) -> Bool {
  is_on_staff = match @intent {
    :add | :restore(_) => true
    :end(_) => false
    :change(id) | :correct(id) => ledger.is_active(id, day)
  }

  chosen = @entered.get(:position) else ledger.value(@id(ledger), :position, day)
  is_on_staff
    and other != @id(ledger)
    and ledger.kind(other) is some(:person)
    and chosen is :link(position)
    and ledger.position_held(other, day) == position
}

spec fn gives(change: Change, id: Id, field: Field, value: Value, until: Day?) -> Bool {
  change.values.get((id, field)) is some(new) and new.value == value and new.until == until
}

// Whether a change leaves a field out, or only enters again what it has for that day.
spec fn leaves_alone(change: Change, ledger: Ledger, id: Id, field: Field) -> Bool {
  new = change.values.get((id, field)) else return true
  ledger.in_force(id, field, change.day) is some(kept)
    and kept.day == change.day
    and kept.value == new.value
    and kept.until == new.until
}
