// What the forms say: how a change will fit among the others, and why one can't be made.
import ../reports/dates
import ../reports/history { note_on }
import ../reports/names { field_text, label_of, name_of, value_text }
import ../rules/conflicts { Clash, position_held }
import ../rules/directory { Change, Refusal, is_absence, is_recorded }
import ../rules/ledger { Ledger, Spot, shows_the_latest }
import ../rules/schema { Day, Field, Id, Kind, Value }
import ../rules/timeline { Entry, Timeline, stop_of }
import ./draft { Draft, a_move_shows_while_it_lasts, spares_other_lines }

pub fn title_of(form: Draft, ledger: Ledger, day: Day) -> Text {
  name = name_of(ledger, form.id(ledger), day)
  match (form.intent, form.kind) {
    (:add, kind) => "New {kind.name}"
    (:change(_), _) => "Change {name}"
    (:correct(_), _) => "Correct a change to {name}"
    (:end(_), :person) => "{name} leaves"
    (:end(_), _) => "Close {name}"
    (:restore(_), :person) => "{name} rejoins"
    (:restore(_), _) => "Reopen {name}"
  }
}

pub const destination_label = "Its reports go to"

// Returns none for a form that takes no second date.
pub fn back_label(form: Draft) -> Text? {
  match (form.intent, form.kind) {
    (:change(_), _) => "If it's temporary, change back on"
    (:end(_), :person) => "If they come back, return on"
    (:end(_), _) => "If it's temporary, reopen on"
    else => none
  }
}

// The effective date of an ending is the first day without the record, which is easy to mistake.
pub fn ending_of(ledger: Ledger, id: Id, day: Day, returns_on: Day? = none) -> Text {
  eve = Day.of(day - 1) else return "Choose a later date."
  last = "The last day will be {dates.show(eve)}."
  if not ledger.days_of(id).any(other => day < other < stop_of(returns_on)) { return last }
  statuses = (ledger.timeline(id, :status) else panic("only a record has changes")).entries
  recorded = statuses.first_where(it => it.day > day and it.value is :active)?.day
  until = (returns_on else recorded).map(back => " until {dates.show(back)}") else ""
  "{last} Later changes stay in the history, but have no effect{until}."
}

// Says what a new value at this spot replaces, and how long it will last. `is_return` says that
// the record comes back in the same change.
pub fn reach_of(ledger: Ledger, spot: Spot, value: Value, is_return: Bool = false) -> Text {
  Spot { id, field, day, .. } = spot
  was = quoted(ledger, ledger.value(id, field, day), day)
  said = if ledger.starting(id, field, day) is none {
    "Was {was}."
  } else {
    "Replaces {was}, recorded for the same day."
  }

  said + aftermath_of(ledger, spot, value, is_return)
}

// The same for a report that a closing hands on. That it reported to the closing position goes
// without saying, unless that was recorded for the same day.
pub fn reach_of_move(form: Draft, ledger: Ledger, report: Id, day: Day) -> Text {
  spot = Spot { id: report, field: :reports_to, day, until: form.end_of_move(ledger, report, day) }
  boss = form.new_boss(ledger, day)
  var said = if ledger.starting(report, :reports_to, day) is none {
    aftermath_of(ledger, spot, boss, false)
  } else {
    reach_of(ledger, spot, boss)
  }

  // An end that wasn't typed is always given, even if the boss doesn't change then.
  if spot.until is some(end) and end != form.back_on and not said.contains(" {dates.show(end)}") {
    said.add(" The move ends on {dates.show(end)}.")
  }

  said.trim()
}

// The rest of a value's reach, beyond what its field had. Each sentence starts with a space.
pub fn aftermath_of(ledger: Ledger, spot: Spot, value: Value, is_return: Bool) -> Text {
  Spot { id, field, day, until } = spot
  var said = ""
  if until is none
      and ledger.in_force(id, field, day) is some(current)
      and current.until is not none {
    said.add(" That was temporary, and this isn't.")
  }

  if ledger.starting(id, field, day) is some(first) {
    for loss in losses_behind(ledger, Spot { ..spot, until: first.until }, until) {
      said.add(" {loss}")
    }
  }

  var statuses = copy (ledger.timeline(id, :status) else return said)
  if is_return { statuses.put(Entry { day, value: :active }) }
  if day < stop_of(until)
      and statuses.value(day) is :active
      and ledger.timeline(id, field) is some(line) {
    said.add(course_of(ledger, line, statuses, Entry { day, value, until }))
  }

  said
}

// Names the changes that were to take over from this temporary one, and would be erased if it, or
// one in its place, lasted to `until`.
pub fn losses_behind(ledger: Ledger, spot: Spot, until: Day?) -> List<Text> {
  lost = (ledger.timeline(spot.id, spot.field) else return []).entries.filter(
    it => it.day == spot.day and stop_of(spot.until) < stop_of(it.until) <= stop_of(until)
  )

  lost.map(it => "Also replaces {quoted(ledger, it.value, it.day)}, which was to follow.")
}

// A note that's typed before the date is chosen hides the one that the day already has.
pub fn lost_note(form: Draft, ledger: Ledger, day: Day) -> Text? {
  note = note_on(ledger, form.id(ledger), day)
  if (try form.note).contains(note) { none } else { "Replaces that day's note, “{note}”." }
}

// Tries an entry in a timeline, and tells of each day that its value would go or come back. Nothing
// shows while the record is away, so those days don't count.
fn course_of(ledger: Ledger, take line: Timeline, statuses: Timeline, entry: Entry) -> Text {
  was = line.value(entry.day)
  line.enter(entry)
  all_days = line.days() + statuses.days()
  days = all_days.filter(day => day > entry.day and statuses.value(day) is :active).sorted()
  last_return = days.last_where(day => line.in_force(day) == entry) else entry.day
  var said = "", is_shown = true
  for day in days {
    now = line.value(day)
    if (now == entry.value) == is_shown { continue }
    is_shown = not is_shown
    (date, named) = (dates.show(day), quoted(ledger, now, day))
    if is_shown {
      said.add(", and comes back on {date}.")
    } else if day < last_return {
      said.add(" Gives way to {named} on {date}")
    } else if day == entry.until and now == was {
      return "{said} Changes back on {date}."
    } else {
      return "{said} Lasts until {date}, when it becomes {named}."
    }
  }

  said
}

fn quoted(ledger: Ledger, value: Value, day: Day) -> Text {
  if value is :blank { "blank" } else { "“{value_text(ledger, value, day)}”" }
}

// Returns what's wrong with a form, before the directory is asked.
pub fn problem_with(form: Draft, ledger: Ledger, day: Day) -> Text? {
  claim if ledger.is_well_formed() and form.to_change(ledger, day) returns made {
    (result is none) == (is_timely(form, ledger, day) and is_complete(form, made, ledger, day))
  }

  // Saving a form that has no problem always alters the history.
  claim if result is none and form.to_change(ledger, day) returns made {
    not is_recorded(ledger, made, ledger)
  }

  if form.intent is not :add and timing_problem(form, ledger, day) is some(problem) {
    return problem
  }

  if (form.changed(ledger, :name, day) else ledger.value(form.id(ledger), :name, day)) is :blank {
    return "Enter a {label_of(form.kind, :name).lower_ascii()}."
  }

  if form.back_on is some(back) and back <= day {
    return match (form.intent, form.kind) {
      (:end(_), :person) => "The return has to be after the leaving."
      (:end(_), _) => "The reopening has to be after the closing."
      else => "It can only change back after it takes effect."
    }
  }

  if form.searches.keys().first() is some(field) { return unchosen(label_of(form.kind, field)) }

  // With no reports, the picker isn't shown, so what was left in it doesn't matter.
  if form.destination is :searching(_) and not form.reports(ledger, day).is_empty() {
    return unchosen(destination_label)
  }

  change = form.to_change(ledger, day)
  if not has_news(form, change, ledger) or drops_its_end(form, change) {
    return why_not_recorded(form, change, ledger)
  }

  other = try form.displaced(ledger, day)
  if form.handed_to(ledger, other, day) is not none { return none }
  "Choose what happens to {name_of(ledger, other, day)}."
}

fn unchosen(label: Str) -> Text { "Choose from the list under “{label}”, or clear it." }

// Once an absence that fits has been saved, its record is away from the first date until the
// second. Any reports are under the chosen position meanwhile, and every field of every record
// otherwise reads as it did.
pub proof fn an_absence_changes_nothing_else(
  form: Draft,
  before: Ledger,
  after: Ledger,
  day: Day,
  back: Day,
  seen: Spot,
) {
  require before.is_well_formed() and form.intent is :end(_) and form.entered.is_empty()
  require form.back_on == back and day < back and is_timely(form, before, day)
  require is_absence(before, form.to_change(before, day), form.id(before), back, after)

  spec is_away = seen.id == form.id(before) and seen.field is :status and day <= seen.day < back
  claim after.value_at(seen)
    == if is_away {
      Value.ended
    } else if form.shows_a_move(before, day, seen) {
      form.chosen_boss(before, day)
    } else {
      before.value_at(seen)
    }

  claim spares_other_lines(before, form.id(before), after, seen)

  shows_the_latest(before, seen.id, seen.field, day)
  shows_the_latest(before, seen.id, seen.field, seen.day)
  shows_the_latest(after, seen.id, seen.field, seen.day)
  spec id = form.id(before)
  if seen.field is :reports_to and form.hands_on(before, seen.id, day) {
    a_move_shows_while_it_lasts(form, before, after, day, seen)
    return
  }

  if seen.id != id or seen.field is not :status {
    prove every spot: Spot {
      if spot.id == seen.id and spot.field == seen.field {
        after.entry(spot)?.value == before.entry(spot)?.value
      }
    }

    return
  }

  // No status was recorded for these days, so the leaving and the return are all that's new.
  prove every spot: Spot {
    if spot.id == id and spot.field is :status and before.entry(spot) is not none {
      spot.until is none and not day <= spot.day <= back
    }
  }

  prove after.entry(Spot { id, field: :status, day })?.value == Value.ended
  prove after.entry(Spot { id, field: :status, day: back })?.value == Value.active
  prove every spot: Spot {
    if spot.id == id and spot.field is :status {
      after.entry(spot) == before.entry(spot)
        or (spot.until is none and (spot.day == day or spot.day == back))
    }
  }
}

spec fn is_complete(form: Draft, change: Change, ledger: Ledger, day: Day) -> Bool {
  name = change.values.get((form.id(ledger), :name)) else ledger.value(form.id(ledger), :name, day)
  name is not :blank
    and day < stop_of(form.back_on)
    and form.searches.is_empty()
    and (form.destination is not :searching(_)
      or every other: Id { not form.hands_on(ledger, other, day) })
    and (any (id, field), _ in change.values { is_new(form, change, ledger, id, field) })
    and if form.intent is :change(_) and form.back_on is some(back) {
      any _, end in change.ends { end == back }
    }
    and if form.displaced(ledger, day) is some(other) {
      form.handovers.get(other) is some(handover)
        and (handover is :unassign or position_held(ledger, form.id(ledger), day) is not none)
    }
}

// Whether a change gives a field another value or end than it has from that day, or a typed note.
spec fn is_new(form: Draft, change: Change, ledger: Ledger, id: Id, field: Field) -> Bool {
  kept = ledger.in_force(id, field, change.day) else return true
  kept.day != change.day
    or change.values.get((id, field)) != kept.value
    or change.ends.get((id, field)) != kept.until
    or (form.note is not none and change.note_for(id, field) != kept.note)
}

// A change enters its day's other values again, to share its note, and that alone is no news.
fn has_news(form: Draft, change: Change, ledger: Ledger) -> Bool {
  claim result == any (id, field), _ in change.values { is_new(form, change, ledger, id, field) }
  claim if result { not is_recorded(ledger, change, ledger) }

  prove every (id, field), value in change.values {
    if is_recorded(ledger, change, ledger) { not is_new(form, change, ledger, id, field) }
  } by {
    shows_the_latest(ledger, id, field, change.day)
    prove if is_recorded(ledger, change, ledger) {
      ledger.entry(Spot { id, field, day: change.day, until: change.ends.get((id, field)) })?.value
        == value
    }
  }

  change.values.any((key, value) => {
    kept = ledger.starting(key.0, key.1, change.day) else return true
    kept.value != value
      or kept.until != change.ends.get(key)
      or (form.note is not none and kept.note != change.note_for(key.0, key.1))
  })
}

fn drops_its_end(form: Draft, change: Change) -> Bool {
  form.intent is :change(_) and form.back_on is some(back) and not change.ends.values().has(back)
}

fn why_not_recorded(form: Draft, change: Change, ledger: Ledger) -> Text {
  var said: Text = if has_news(form, change, ledger) {
    "There's no new value to give that end."
  } else if change.values.is_empty() and not change.note.is_empty() {
    "A note needs a change to go with it."
  } else if form.entered.is_empty() {
    "Nothing was changed."
  } else {
    "There's nothing to record."
  }

  (id, day) = (form.id(ledger), change.day)
  for field, _ in form.entered {
    state = already(form.kind, field, field_text(ledger, id, field, day))
    said.add(" {name_of(ledger, id, day)} {state} on {dates.show(day)}.")
  }

  if form.back_on is not none {
    said.add(" To give a change an end, use the pencil beside it in the history.")
  }

  said
}

fn already(kind: Kind, field: Field, value: Str) -> Text {
  label = label_of(kind, field).lower_ascii()
  match field {
    :reports_to if value.is_empty() => "already reports to no position"
    _ if value.is_empty() => "already has no {label}"
    :position => "is already {value}"
    :department | :location => "is already in {value}"
    :reports_to => "already reports to {value}"
    else => "already has the {label} “{value}”"
  }
}

spec fn is_timely(form: Draft, ledger: Ledger, day: Day) -> Bool {
  match form.intent {
    :add => true
    :change(id) => ledger.is_active(id, day)
    :correct(id) => ledger.is_active(id, day) or ledger.days_of(id).has(day)
    :end(id) => ledger.is_active(id, day) and match form.back_on {
      some(back) => not has_status_change(ledger, id, day, back)
      none => not has_rival(ledger, id, :ended, day)
    }
    :restore(id) =>
      ledger.value(id, :status, day) is :ended and not has_rival(ledger, id, :active, day)
  }
}

spec fn has_status_change(ledger: Ledger, id: Id, first: Day, last: Day) -> Bool {
  line = ledger.timeline(id, :status) else return false
  any entry in line.entries { first <= entry.day <= last }
}

// Whether a record's status changes on this very day, or its next change is to this same status.
spec fn has_rival(ledger: Ledger, id: Id, status: Value, day: Day) -> Bool {
  line = ledger.timeline(id, :status) else return false
  any entry in line.entries {
    is_next = day < entry.day and not line.entries.any(other => day <= other.day < entry.day)
    entry.day == day or (is_next and entry.value == status)
  }
}

pub fn timing_problem(form: Draft, ledger: Ledger, day: Day) -> Text? {
  id = form.id(ledger)
  name = name_of(ledger, id, day)
  state = if form.kind is :person { "on the staff" } else { "in the organization" }
  if form.status() is some(status)
      and rival_status(ledger, id, status, day, form.returns_on()) is some(other) {
    return "{name} already has a change of status on {dates.show(other)}. Move or remove that one in the history."
  }

  match (form.intent, ledger.value(id, :status, day)) {
    (:restore(_), :active) => "{name} is already {state} on {dates.show(day)}."
    (:restore(_), :ended) | (_, :active) => none
    (:correct(_), _) if ledger.days_of(id).has(day) => none
    else => "{name} isn't {state} on {dates.show(day)}."
  }
}

// Returns the day of an entry that this status would overwrite, or would only repeat. If it has a
// return, that's any entry up to then.
fn rival_status(ledger: Ledger, id: Id, status: Value, day: Day, returns_on: Day?) -> Day? {
  claim if ledger.is_well_formed() {
    (result is not none) == match returns_on {
      some(back) => has_status_change(ledger, id, day, back)
      none => has_rival(ledger, id, status, day)
    }
  }

  prove if ledger.is_well_formed() and ledger.timeline(id, :status) is some(line) {
    every it in line.entries {
      ledger.entry(Spot { id, field: :status, day: it.day, until: it.until }) == it
        and it.until is none
    }
  }

  next = try (try ledger.timeline(id, :status)).entries.first_where(entry => entry.day >= day)
  is_rival = match returns_on {
    some(back) => next.day <= back
    none => next.day == day or next.value == status
  }

  if is_rival { next.day } else { none }
}

pub fn explain(refusal: Refusal, ledger: Ledger) -> Text {
  match refusal {
    :clash(found, proposed) => explain_clash(found, proposed, ledger)
    :day_taken(Spot { id, field, day, .. }) => {
      label = label_of(ledger.records[id].kind, field)
      "{name_of(ledger, id, day)} already has a change of “{label}” on {dates.show(day)}, and a field has only one value a day."
    }
    :late_start(end) => "A temporary change has to start before it ends, on {dates.show(end)}."
    :early_end(start) => "A temporary change has to end after it starts, on {dates.show(start)}."
    :no_start(Spot { id, day, .. }) => without_a_start(name_of(ledger, id, day), day)
    :misfit => "The directory was just changed in another tab. Check this, and try again."
  }
}

fn explain_clash(clash: Clash, proposed: Ledger, ledger: Ledger) -> Text {
  Clash { day, conflict } = clash
  date = dates.show(day)

  // A refused edit may have erased a name, or added a record that the ledger doesn't have.
  names = List.filled_by(proposed.records.size, id => {
    if ledger.start_of(id) is none { name_of(proposed, id, day) } else { name_of(ledger, id, day) }
  })

  match conflict {
    :reporting_loop(path) => {
      ring = closed_ring(proposed, path, day).map(id => names[id])
      "That would make a reporting loop on {date}: {ring.join(" → ")}."
    }
    :two_holders(first, second) => {
      title = value_text(ledger, proposed.value(first, :position, day), day)
      "{names[first]} and {names[second]} would both be {title} on {date}."
    }
    :dead_link(from, field, to) => {
      verb = match field {
        :position => "hold"
        :reports_to => "report to"
        else => "belong to"
      }

      "On {date}, {names[from]} would {verb} {names[to]}, which wouldn't exist."
    }
    :before_start(id, _) | :nameless(id) => without_a_start(names[id], day)
  }
}

fn without_a_start(name: Str, day: Day) -> Text {
  "{name} would have a change on {dates.show(day)}, with no start before it."
}

// Leaves out any positions that only lead into the loop, and ends where it began.
fn closed_ring(ledger: Ledger, path: [Id], day: Day) -> List<Id> {
  again = ledger.link(path[path.size - 1], :reports_to, day) else panic("a loop has no top")
  path[(path.find(again) else panic("a loop stays on its path"))..] + [again]
}
