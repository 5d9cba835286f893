// The rules for when a form's Save is held back, before the directory is asked.
import ../reports/dates
import ../reports/names { field_text, label_of, name_of }
import ../rules/directory { Change, is_recorded }
import ../rules/ledger { Ledger, Spot, shows_the_latest }
import ../rules/schema { Day, Field, Id, Kind, Value }
import ../rules/timeline { stop_of }
import ./draft { Draft }
import ./hints { destination_label }
import ./status { can_leave, can_return, not_there, status_problem }

// Returns what's wrong with a form, or none if it can be saved.
pub fn problem_with(form: Draft, ledger: Ledger, day: Day) -> Text? {
  claim if ledger.is_well_formed() and form.to_change(ledger, day) returns made {
    (result is none) == (is_timely(form, ledger, day) and is_complete(form, made, ledger, day))
  }

  // Saving a form that has no problem always alters the history.
  claim if result is none and form.to_change(ledger, day) returns made {
    not is_recorded(ledger, made, ledger)
  }

  if timing_problem(form, ledger, day) is some(problem) { return problem }
  if (form.changed(ledger, :name, day) else ledger.value(form.id(ledger), :name, day)) is :blank {
    return "Enter a {label_of(form.kind, :name).lower_ascii()}."
  }

  if stop_of(form.until) <= day { return "It can only change back after it takes effect." }
  if stop_of(form.ending.returns_on) <= day {
    if form.kind is :person { return "The return has to be after the leaving." }
    return "The reopening has to be after the closing."
  }

  if form.searches.keys().first() is some(field) { return unchosen(label_of(form.kind, field)) }

  // With no reports, the picker isn't shown, so what was left in it doesn't matter.
  if form.ending.destination is :searching(_) and not form.reports(ledger, day).is_empty() {
    return unchosen(destination_label)
  }

  change = form.to_change(ledger, day)
  if not has_news(form, change, ledger) or drops_its_end(form, change) {
    return why_not_recorded(form, change, ledger)
  }

  other = try form.displaced(ledger, day)
  if form.handed_to(ledger, other, day) is not none { return none }
  "Choose what happens to {name_of(ledger, other, day)}."
}

// Whether the form's dates suit its record's status.
spec fn is_timely(form: Draft, ledger: Ledger, day: Day) -> Bool {
  match form.intent {
    :add => true
    :change(id) => ledger.is_active(id, day)
    :correct(id) => ledger.is_active(id, day) or ledger.days_of(id).has(day)
    :end(id) => can_leave(ledger, id, day, form.ending.returns_on)
    :restore(id) => can_return(ledger, id, day)
  }
}

fn timing_problem(form: Draft, ledger: Ledger, day: Day) -> Text? {
  match form.intent {
    :add => none
    :change(id) | :correct(id) if ledger.is_active(id, day) => none
    :correct(id) if ledger.days_of(id).has(day) => none
    :change(id) | :correct(id) => not_there(ledger, id, day)
    :end(id) => status_problem(ledger, id, :ended, day, returns_on: form.ending.returns_on)
    :restore(id) => status_problem(ledger, id, :active, day)
  }
}

fn unchosen(label: Str) -> Text { "Choose from the list under “{label}”, or clear it." }

spec fn is_complete(form: Draft, change: Change, ledger: Ledger, day: Day) -> Bool {
  name = change.values.get((form.id(ledger), :name))?.value
    else ledger.value(form.id(ledger), :name, day)
  name is not :blank
    and day < stop_of(form.until)
    and day < stop_of(form.ending.returns_on)
    and form.searches.is_empty()
    and (form.ending.destination is not :searching(_)
      or every other: Id { not form.hands_on(ledger, other, day) })
    and (any (id, field), _ in change.values { is_new(form, change, ledger, id, field) })
    and if form.intent is :change(_) and form.until is some(end) {
      any _, new in change.values { new.until == end }
    }
    and if form.displaced(ledger, day) is some(other) {
      form.handovers.get(other) is some(handover)
        and (handover is :unassign or ledger.position_held(form.id(ledger), day) is not none)
    }
}

// Whether a change gives a field another value or end than it has from that day, or a typed note.
spec fn is_new(form: Draft, change: Change, ledger: Ledger, id: Id, field: Field) -> Bool {
  new = change.values.get((id, field)) else return false
  kept = ledger.in_force(id, field, change.day) else return true
  kept.day != change.day
    or new.value != kept.value
    or new.until != kept.until
    or (form.note is not none and new.note != kept.note)
}

// A change enters its day's other values again, to share its note, and that alone is no news.
fn has_news(form: Draft, change: Change, ledger: Ledger) -> Bool {
  claim result == any (id, field), _ in change.values { is_new(form, change, ledger, id, field) }
  claim if result { not is_recorded(ledger, change, ledger) }

  prove every (id, field), new in change.values {
    if is_recorded(ledger, change, ledger) { not is_new(form, change, ledger, id, field) }
  } by {
    shows_the_latest(ledger, id, field, change.day)
    prove if is_recorded(ledger, change, ledger) {
      ledger.entry(Spot { id, field, day: change.day, until: new.until })?.value == new.value
    }
  }

  change.values.any((key, new) => {
    kept = ledger.starting(key.0, key.1, change.day) else return true
    kept.value != new.value
      or kept.until != new.until
      or (form.note is not none and kept.note != new.note)
  })
}

fn drops_its_end(form: Draft, change: Change) -> Bool {
  form.intent is :change(_)
    and form.until is some(end)
    and not change.values.any((_, new) => new.until == end)
}

fn why_not_recorded(form: Draft, change: Change, ledger: Ledger) -> Text {
  var said: Text = if has_news(form, change, ledger) {
    "There's no new value to give that end."
  } else if change.values.is_empty() and not form.saved_note(ledger, change.day).is_empty() {
    "A note needs a change to go with it."
  } else if form.entered.is_empty() {
    "Nothing was changed."
  } else {
    "There's nothing to record."
  }

  (id, day) = (form.id(ledger), change.day)
  for field, _ in form.entered {
    state = already(form.kind, field, field_text(ledger, id, field, day))
    said.add(" {name_of(ledger, id, day)} {state} on {dates.show(day)}.")
  }

  if form.until is not none {
    said.add(" To give a change an end, use the pencil beside it in the history.")
  }

  said
}

fn already(kind: Kind, field: Field, value: Str) -> Text {
  label = label_of(kind, field).lower_ascii()
  match field {
    :reports_to if value.is_empty() => "already reports to no position"
    _ if value.is_empty() => "already has no {label}"
    :position => "is already {value}"
    :department | :location => "is already in {value}"
    :reports_to => "already reports to {value}"
    else => "already has the {label} “{value}”"
  }
}
