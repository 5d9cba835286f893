// What the directory shows once a form has been saved. These join the claims of `Draft.to_change`
// to those of `Directory.record` and `Directory.record_absence`.
part of draft

// A field that was touched shows what was typed, on the day that it takes effect.
pub proof fn shows_what_was_typed(
  form: Draft,
  before: Ledger,
  after: Ledger,
  field: Field,
  day: Day,
) {
  require is_recorded(before, form.to_change(before, day), after) and field is not :status
  claim if form.entered.get(field) is some(typed) {
    after.value(form.id(before), field, day) == as_typed(typed)
  }

  shows_the_latest(before, form.id(before), field, day)
  shows_the_latest(after, form.id(before), field, day)
  spec change = form.to_change(before, day)
  spec key = (form.id(before), field)
  prove if change.values.get(key) is some(new) {
    after.entry(Spot { id: key.0, field, day, until: new.until })?.value == new.value
  }
}

// Every other field of every record reads as it did on every day, apart from the record's own
// status, the position of someone who was displaced, and the line of a report that was handed on.
pub proof fn shows_no_other_change(
  form: Draft,
  before: Ledger,
  after: Ledger,
  day: Day,
  seen: FieldOnDay,
) {
  require is_recorded(before, form.to_change(before, day), after)
  require if seen.id == form.id(before) {
    seen.field is not :status and not form.entered.has(seen.field)
  } else {
    (seen.field is not :position or not form.displaces(before, seen.id, day))
      and (seen.field is not :reports_to or not form.hands_on(before, seen.id, day))
  }

  claim after.value_at(seen) == before.value_at(seen)

  shows_the_latest(before, seen.id, seen.field, day)
  shows_the_latest(before, seen.id, seen.field, seen.day)
  shows_the_latest(after, seen.id, seen.field, seen.day)
}

// Once a closing has been saved, the position is closed and its reports are under the chosen one.
// Nothing else reads differently, so nobody has lost a position, a department or a report.
pub proof fn a_closing_changes_nothing_else(
  form: Draft,
  before: Ledger,
  after: Ledger,
  day: Day,
  seen: FieldOnDay,
) {
  require form.intent is :end(_) and form.entered.is_empty() and form.ending.returns_on is none
  require is_recorded(before, form.to_change(before, day), after)
  claim if before.is_well_formed() and not before.is_out_of_reach(day, seen) {
    if seen.id == form.id(before) and seen.field is :status { after.value_at(seen) is :ended }
  }

  claim if form.shows_a_move(before, day, seen) {
    after.value_at(seen) == form.chosen_boss(before, day)
  } else if seen.id != form.id(before) or seen.field is not :status {
    after.value_at(seen) == before.value_at(seen)
  }

  claim spares_other_lines(before, form.id(before), after, seen)

  shows_the_latest(after, seen.id, seen.field, seen.day)
  if seen.field is :reports_to and form.hands_on(before, seen.id, day) {
    a_move_shows_while_it_lasts(form, before, after, day, seen)
  } else if seen.id == form.id(before) and seen.field is :status {
    prove after.entry(Spot { id: seen.id, field: :status, day })?.value == Value.ended
  } else {
    shows_no_other_change(form, before, after, day, seen)
  }
}

// Once an absence that fits has been saved, its record is away from the first date until the
// second. Any reports are under the chosen position meanwhile, and every field of every record
// otherwise reads as it did.
pub proof fn an_absence_changes_nothing_else(
  form: Draft,
  before: Ledger,
  after: Ledger,
  day: Day,
  back: Day,
  seen: FieldOnDay,
) {
  require before.is_well_formed() and form.intent is :end(_) and form.entered.is_empty()
  require form.ending.returns_on == back
    and day < back
    and can_leave(before, form.id(before), day, back)
  require is_absence(before, form.to_change(before, day), form.id(before), back, after)

  spec is_away = seen.id == form.id(before) and seen.field is :status and day <= seen.day < back
  claim after.value_at(seen)
    == if is_away {
      Value.ended
    } else if form.shows_a_move(before, day, seen) {
      form.chosen_boss(before, day)
    } else {
      before.value_at(seen)
    }

  claim spares_other_lines(before, form.id(before), after, seen)

  shows_the_latest(before, seen.id, seen.field, day)
  shows_the_latest(before, seen.id, seen.field, seen.day)
  shows_the_latest(after, seen.id, seen.field, seen.day)
  spec id = form.id(before)
  if seen.field is :reports_to and form.hands_on(before, seen.id, day) {
    a_move_shows_while_it_lasts(form, before, after, day, seen)
    return
  }

  if seen.id != id or seen.field is not :status {
    prove every spot: Spot {
      if spot.id == seen.id and spot.field == seen.field {
        after.entry(spot)?.value == before.entry(spot)?.value
      }
    }

    return
  }

  // No status was recorded for these days, so the leaving and the return are all that's new.
  prove every spot: Spot {
    if spot.id == id and spot.field is :status and before.entry(spot) is not none {
      spot.until is none and not day <= spot.day <= back
    }
  }

  prove after.entry(Spot { id, field: :status, day })?.value == Value.ended
  prove after.entry(Spot { id, field: :status, day: back })?.value == Value.active
  prove every spot: Spot {
    if spot.id == id and spot.field is :status {
      after.entry(spot) == before.entry(spot)
        or (spot.until is none and (spot.day == day or spot.day == back))
    }
  }
}

// What a report's line reads as, once its move has been entered.
pub proof fn a_move_shows_while_it_lasts(
  form: Draft,
  before: Ledger,
  after: Ledger,
  day: Day,
  seen: FieldOnDay,
) {
  spec until = form.end_of_move(before, seen.id, day)
  spec move = Spot { id: seen.id, field: :reports_to, day, until }

  require seen.field is :reports_to and form.hands_on(before, seen.id, day)
  require after.entry(move)?.value == form.chosen_boss(before, day)
  require every spot: Spot {
    if spot.id == seen.id and spot.field is :reports_to and spot != move {
      after.entry(spot) == if move.replaces(spot) { none } else { before.entry(spot) }
    }
  }

  claim after.value_at(seen)
    == if form.shows_a_move(before, day, seen) {
      form.chosen_boss(before, day)
    } else {
      before.value_at(seen)
    }

  claim spares_other_lines(before, form.id(before), after, seen)

  shows_the_latest(before, seen.id, seen.field, seen.day)
  shows_the_latest(after, seen.id, seen.field, seen.day)
  prove form.shows_a_move(before, day, seen)
    == (seen.day < stop_of(until) and not before.is_out_of_reach(day, seen))
}

// A closing never changes whom a position reports to, on a day when that wouldn't have been the
// closed one.
spec fn spares_other_lines(before: Ledger, closed: Id, after: Ledger, seen: FieldOnDay) -> Bool {
  if seen.field is :reports_to and before.value_at(seen) != Value.link(closed) {
    after.value_at(seen) == before.value_at(seen)
  }
}

// Whatever is typed in a text box comes to a value that the directory takes for that field.
pub proof fn any_text_fits(form: Draft, before: Ledger, after: Ledger, field: Field, day: Day) {
  require after.kind(form.id(before)) == form.kind and form.kind.fields().has(field)
  require field.links_to is none and form.entered.get(field) is some(:text(_))
  claim if form.changed(before, field, day) is some(value) {
    after.fits(Spot { id: form.id(before), field, day }, value)
  }
}
