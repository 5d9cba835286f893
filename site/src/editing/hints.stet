// The forms' titles and labels, and their hints on how a change will fit among the others.
import ../reports/dates
import ../reports/history { note_on }
import ../reports/names { name_of, value_text }
import ../rules/ledger { Ledger, Spot }
import ../rules/schema { Day, Id, Value }
import ../rules/timeline { Entry, Timeline, stop_of }
import ./draft { Draft }

pub fn title_of(form: Draft, ledger: Ledger, day: Day) -> Text {
  name = name_of(ledger, form.id(ledger), day)
  match (form.intent, form.kind) {
    (:add, kind) => "New {kind.name}"
    (:change(_), _) => "Change {name}"
    (:correct(_), _) => "Correct a change to {name}"
    (:end(_), :person) => "{name} leaves"
    (:end(_), _) => "Close {name}"
    (:restore(_), :person) => "{name} rejoins"
    (:restore(_), _) => "Reopen {name}"
  }
}

pub const destination_label = "Its reports go to"

// Returns none for a form that takes no second date.
pub fn back_label(form: Draft) -> Text? {
  match (form.intent, form.kind) {
    (:change(_), _) => "If it's temporary, change back on"
    (:end(_), :person) => "If they come back, return on"
    (:end(_), _) => "If it's temporary, reopen on"
    else => none
  }
}

// The effective date of an ending is the first day without the record, which is easy to mistake.
pub fn ending_of(ledger: Ledger, id: Id, day: Day, returns_on: Day? = none) -> Text {
  eve = Day.of(day - 1) else return "Choose a later date."
  last = "The last day will be {dates.show(eve)}."
  if not ledger.days_of(id).any(other => day < other < stop_of(returns_on)) { return last }
  statuses = (ledger.timeline(id, :status) else panic("only a record has changes")).entries
  recorded = statuses.first_where(it => it.day > day and it.value is :active)?.day
  until = (returns_on else recorded).map(back => " until {dates.show(back)}") else ""
  "{last} Later changes stay in the history, but have no effect{until}."
}

// Says what a new value at this spot replaces, and how long it will last. `is_return` says that
// the record comes back in the same change.
pub fn reach_of(ledger: Ledger, spot: Spot, value: Value, is_return: Bool = false) -> Text {
  Spot { id, field, day, .. } = spot
  was = quoted(ledger, ledger.value(id, field, day), day)
  said = if ledger.starting(id, field, day) is none {
    "Was {was}."
  } else {
    "Replaces {was}, recorded for the same day."
  }

  said + aftermath_of(ledger, spot, value, is_return)
}

// The same for a report that a closing hands on. That it reported to the closing position goes
// without saying, unless that was recorded for the same day.
pub fn reach_of_move(form: Draft, ledger: Ledger, report: Id, day: Day) -> Text {
  spot = Spot { id: report, field: :reports_to, day, until: form.end_of_move(ledger, report, day) }
  boss = form.new_boss(ledger, day)
  var said = if ledger.starting(report, :reports_to, day) is none {
    aftermath_of(ledger, spot, boss, false)
  } else {
    reach_of(ledger, spot, boss)
  }

  // An end that wasn't typed is always given, even if the boss doesn't change then.
  if spot.until is some(end) and end != form.back_on and not said.contains(" {dates.show(end)}") {
    said.add(" The move ends on {dates.show(end)}.")
  }

  said.trim()
}

// The rest of a value's reach, beyond what its field had. Each sentence starts with a space.
pub fn aftermath_of(ledger: Ledger, spot: Spot, value: Value, is_return: Bool) -> Text {
  Spot { id, field, day, until } = spot
  var said = ""
  if until is none
      and ledger.in_force(id, field, day) is some(current)
      and current.until is not none {
    said.add(" That was temporary, and this isn't.")
  }

  if ledger.starting(id, field, day) is some(first) {
    for loss in losses_behind(ledger, Spot { ..spot, until: first.until }, until) {
      said.add(" {loss}")
    }
  }

  var statuses = copy (ledger.timeline(id, :status) else return said)
  if is_return { statuses.put(Entry { day, value: :active }) }
  if day < stop_of(until)
      and statuses.value(day) is :active
      and ledger.timeline(id, field) is some(line) {
    said.add(course_of(ledger, line, statuses, Entry { day, value, until }))
  }

  said
}

// Names the changes that were to take over from this temporary one, and would be erased if it, or
// one in its place, lasted to `until`.
pub fn losses_behind(ledger: Ledger, spot: Spot, until: Day?) -> List<Text> {
  lost = (ledger.timeline(spot.id, spot.field) else return []).entries.filter(
    it => it.day == spot.day and stop_of(spot.until) < stop_of(it.until) <= stop_of(until)
  )

  lost.map(it => "Also replaces {quoted(ledger, it.value, it.day)}, which was to follow.")
}

// A note that's typed before the date is chosen hides the one that the day already has.
pub fn lost_note(form: Draft, ledger: Ledger, day: Day) -> Text? {
  note = note_on(ledger, form.id(ledger), day)
  if (try form.note).contains(note) { none } else { "Replaces that day's note, “{note}”." }
}

// Tries an entry in a timeline, and tells of each day that its value would go or come back. Nothing
// shows while the record is away, so those days don't count.
fn course_of(ledger: Ledger, take line: Timeline, statuses: Timeline, entry: Entry) -> Text {
  was = line.value(entry.day)
  line.enter(entry)
  all_days = line.days() + statuses.days()
  days = all_days.filter(day => day > entry.day and statuses.value(day) is :active).sorted()
  last_return = days.last_where(day => line.in_force(day) == entry) else entry.day
  var said = "", is_shown = true
  for day in days {
    now = line.value(day)
    if (now == entry.value) == is_shown { continue }
    is_shown = not is_shown
    (date, named) = (dates.show(day), quoted(ledger, now, day))
    if is_shown {
      said.add(", and comes back on {date}.")
    } else if day < last_return {
      said.add(" Gives way to {named} on {date}")
    } else if day == entry.until and now == was {
      return "{said} Changes back on {date}."
    } else {
      return "{said} Lasts until {date}, when it becomes {named}."
    }
  }

  said
}

fn quoted(ledger: Ledger, value: Value, day: Day) -> Text {
  if value is :blank { "blank" } else { "“{value_text(ledger, value, day)}”" }
}
