// The forms' titles and labels, and their hints on how a change will fit among the others.
import ../reports/dates
import ../reports/history { note_on }
import ../reports/names { name_of, value_text }
import ../rules/ledger { Ledger, Spot }
import ../rules/schema { Day, Id, Kind, Value }
import ../rules/timeline { Entry, Timeline, stop_of }
import ./draft { Draft }

pub fn title_of(form: Draft, ledger: Ledger, day: Day) -> Text {
  name = name_of(ledger, form.id(ledger), day)
  match (form.intent, form.kind) {
    (:add, kind) => "New {kind.name}"
    (:change(_), _) => "Change {name}"
    (:correct(_), _) => "Correct a change to {name}"
    (:end(_), :person) => "{name} leaves"
    (:end(_), _) => "Close {name}"
    (:restore(_), :person) => "{name} rejoins"
    (:restore(_), _) => "Reopen {name}"
  }
}

pub const destination_label = "Its reports go to"
pub const until_label = "If it's temporary, change back on"

pub fn return_label(kind: Kind) -> Text {
  if kind is :person { "If they come back, return on" } else { "If it's temporary, reopen on" }
}

// The effective date of an ending is the first day without the record, which is easy to mistake.
pub fn ending_of(ledger: Ledger, id: Id, day: Day, returns_on: Day? = none) -> Text {
  eve = Day.of(day - 1) else return "Choose a later date."
  last = "The last day will be {dates.show(eve)}."
  if not ledger.days_of(id).any(other => day < other < stop_of(returns_on)) { return last }
  statuses = (ledger.timeline(id, :status) else panic("only a record has changes")).entries
  recorded = statuses.first_where(it => it.day > day and it.value is :active)?.day
  until = (returns_on else recorded).map(back => " until {dates.show(back)}") else ""
  "{last} Later changes stay in the history, but have no effect{until}."
}

// A note that's typed before the date is chosen hides the one that the day already has.
pub fn lost_note(form: Draft, ledger: Ledger, day: Day) -> Text? {
  note = note_on(ledger, form.id(ledger), day)
  if (try form.note).contains(note) { none } else { "Replaces that day's note, “{note}”." }
}

// A sentence of a hint, and the days that it names.
data Remark { text: Text, days: List<Day> = [] }

fn prose_of(remarks: [Remark]) -> Text { remarks.map(remark => remark.text).join(" ") }

// Says what a new value at this spot replaces, and how long it will last. `is_return` says that
// the record comes back in the same change.
pub fn reach_of(ledger: Ledger, spot: Spot, value: Value, is_return: Bool = false) -> Text {
  prose_of([former_value(ledger, spot)] + aftermath_of(ledger, spot, value, is_return))
}

// The same for a report that a closing hands on. That it reported to the closing position goes
// without saying, unless that was recorded for the same day.
pub fn reach_of_move(form: Draft, ledger: Ledger, report: Id, day: Day) -> Text {
  spot = Spot { id: report, field: :reports_to, day, until: form.end_of_move(ledger, report, day) }
  var remarks = aftermath_of(ledger, spot, form.new_boss(ledger, day), false)
  if ledger.starting(report, :reports_to, day) is not none {
    remarks.insert(0, former_value(ledger, spot))
  }

  // An end that wasn't typed is always given, even if the boss doesn't change then.
  if spot.until is some(end)
      and end != form.ending.returns_on
      and not remarks.any(it => it.days.has(end)) {
    remarks.push(Remark { text: "The move ends on {dates.show(end)}.", days: [end] })
  }

  prose_of(remarks)
}

// The same for a value that an import gives. Its preview has a column for the former one.
pub fn reach_of_import(ledger: Ledger, spot: Spot, value: Value) -> Text {
  var remarks = aftermath_of(ledger, spot, value, not ledger.is_active(spot.id, spot.day))
  if ledger.starting(spot.id, spot.field, spot.day) is not none {
    remarks.insert(0, Remark { text: "Replaces a value recorded for the same day." })
  }

  prose_of(remarks)
}

fn former_value(ledger: Ledger, spot: Spot) -> Remark {
  Spot { id, field, day, .. } = spot
  was = quoted(ledger, ledger.value(id, field, day), day)
  if ledger.starting(id, field, day) is none { return Remark { text: "Was {was}." } }
  Remark { text: "Replaces {was}, recorded for the same day." }
}

// The rest of a value's reach, beyond what its field had.
fn aftermath_of(ledger: Ledger, spot: Spot, value: Value, is_return: Bool) -> List<Remark> {
  Spot { id, field, day, until } = spot
  var remarks = List<Remark>()
  if until is none
      and ledger.in_force(id, field, day) is some(current)
      and current.until is not none {
    remarks.push(Remark { text: "That was temporary, and this isn't." })
  }

  if ledger.starting(id, field, day) is some(first) {
    for loss in losses_behind(ledger, Spot { ..spot, until: first.until }, until) {
      remarks.push(Remark { text: loss })
    }
  }

  var statuses = copy (ledger.timeline(id, :status) else return remarks)
  if is_return { statuses.put(Entry { day, value: :active }) }
  if day < stop_of(until)
      and statuses.value(day) is :active
      and ledger.timeline(id, field) is some(line) {
    remarks.append(course_of(ledger, line, statuses, Entry { day, value, until }))
  }

  remarks
}

// Names the changes that were to take over from this temporary one, and would be erased if it, or
// one in its place, lasted to `until`.
pub fn losses_behind(ledger: Ledger, spot: Spot, until: Day?) -> List<Text> {
  lost = (ledger.timeline(spot.id, spot.field) else return []).entries.filter(
    it => it.day == spot.day and stop_of(spot.until) < stop_of(it.until) <= stop_of(until)
  )

  lost.map(it => "Also replaces {quoted(ledger, it.value, it.day)}, which was to follow.")
}

// Tries an entry in a timeline, and tells of each day that its value would go or come back. Nothing
// shows while the record is away, so those days don't count.
fn course_of(
  ledger: Ledger,
  take line: Timeline,
  statuses: Timeline,
  entry: Entry,
) -> List<Remark> {
  was = line.value(entry.day)
  line.enter(entry)
  all_days = line.days() + statuses.days()
  days = all_days.filter(day => day > entry.day and statuses.value(day) is :active).sorted()
  last_return = days.last_where(day => line.in_force(day) == entry) else entry.day
  var remarks = List<Remark>(), gone_since: Day? = none
  for day in days {
    now = line.value(day)
    if (now == entry.value) == (gone_since is none) { continue }
    date = dates.show(day)
    if gone_since.take() is some(gone) {
      other = quoted(ledger, line.value(gone), gone)
      text = "Gives way to {other} on {dates.show(gone)}, and comes back on {date}."
      remarks.push(Remark { text, days: [gone, day] })
    } else if day < last_return {
      gone_since = day
    } else {
      text = if day == entry.until and now == was {
        "Changes back on {date}."
      } else {
        "Lasts until {date}, when it becomes {quoted(ledger, now, day)}."
      }

      remarks.push(Remark { text, days: [day] })
      break
    }
  }

  remarks
}

fn quoted(ledger: Ledger, value: Value, day: Day) -> Text {
  if value is :blank { "blank" } else { "“{value_text(ledger, value, day)}”" }
}
