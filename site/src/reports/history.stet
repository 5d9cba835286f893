// A ledger's entries, told as events.
import ../rules/ledger { Ledger, Spot }
import ../rules/schema { Day, Field, Id, Kind }
import ../rules/timeline { Entry }
import ./dates
import ./names { label_of, value_text }

// Everything that changes for one record on one day.
pub data Event { id: Id, day: Day, lines: List<Line>, note: Text }

// A line tells of one entry's start or end, except that all of a record's first values go together.
pub data Line { spots: List<Spot>, text: Text, detail: Text = "", part: Part = :start }

// A start is covered while a temporary entry of the same day shows in its place.
pub type Part = start | covered_start | end

pub fn Event.summary(self) -> Text { @lines.map(line => line.text).join(" · ") }

// Returns a record's events, with the earliest first.
pub fn events_of(ledger: Ledger, id: Id) -> List<Event> {
  ledger.days_of(id).map(day => event_on(ledger, id, day)).sorted_by(event => event.day)
}

pub fn all_events(ledger: Ledger) -> List<Event> {
  var events = List<Event>()
  for id in 0..ledger.records.size { events.append(events_of(ledger, id)) }
  events.sort_by(event => event.day)
  events
}

pub fn event_on(ledger: Ledger, id: Id, day: Day) -> Event {
  is_first_day = ledger.start_of(id) == day
  var first_values = List<Spot>(), lines = List<Line>()
  for field in Field.all {
    for entry in (ledger.timeline(id, field) else continue).entries {
      if entry.day != day and entry.until != day { continue }
      spot = Spot { id, field, day: entry.day, until: entry.until }
      if entry.until == day {
        lines.push(end_line(ledger, spot, entry, day))
      } else if is_first_day and entry.until is none {
        first_values.push(spot)
      } else {
        lines.push(start_line(ledger, spot, entry))
      }
    }
  }

  if is_first_day { lines.insert(0, first_line(ledger, id, day, first_values)) }
  Event { id, day, lines, note: note_on(ledger, id, day) }
}

pub fn note_on(ledger: Ledger, id: Id, day: Day) -> Text {
  notes = Field.all.filter_map(field => ledger.starting(id, field, day)?.note)
  Set.of(notes.filter(it => not it.is_empty())).map(note => note).join(" ")
}

fn first_line(ledger: Ledger, id: Id, day: Day, spots: [Spot]) -> Line {
  (verb, joiner, main) = match ledger.records[id].kind {
    :person => ("Joins", "as", Field.position)
    :position => ("Is created", "under", Field.reports_to)
    :department => return Line {
      spots,
      text: "Is formed",
      detail: entered_text(ledger, Spot { id, field: :purpose, day }),
    }
  }

  named = entered_text(ledger, Spot { id, field: main, day })
  others = spots.filter(spot => spot.field != main and spot.field is not :name)
  details = others.map(spot => entered_text(ledger, spot))
  Line {
    spots,
    text: if named.is_empty() { verb } else { "{verb} {joiner} {named}" },
    detail: details.filter(it => not it.is_empty()).join(" · "),
  }
}

fn entered_text(ledger: Ledger, spot: Spot) -> Text {
  value_text(ledger, ledger.entry(spot)?.value else :blank, spot.day)
}

fn start_line(ledger: Ledger, spot: Spot, entry: Entry) -> Line {
  Spot { id, field, day, until } = spot
  kind = ledger.records[id].kind
  if field is :status {
    remark = if entry.value == ledger.value_before(id, field, day) { " (no effect)" } else { "" }
    return Line { spots: [spot], text: status_change(kind, ledger.is_active(id, day)) + remark }
  }

  var line = Line {
    spots: [spot],
    text: new_value(kind, field, value_text(ledger, entry.value, day)),
  }

  var remarks = List<Text>()
  if until is some(end) { remarks.push("temporary, until {dates.show(end)}") }
  if ledger.starting(id, field, day) is some(shown)
      and shown != entry
      and shown.until is some(end) {
    remarks.push("replaced until {dates.show(end)}")
    line.part = :covered_start
    if entry.note != shown.note { line.detail = entry.note }
  } else if ledger.is_active(id, day) {
    line.detail = old_value(ledger, id, field, day)
  }

  if not ledger.is_active(id, day) { remarks.push(effect_while_away(ledger, spot, entry)) }
  if not remarks.is_empty() { line.text.add(" ({remarks.join("; ")})") }
  line
}

// A change that falls during an absence shows after all, if it's in force once that's over.
fn effect_while_away(ledger: Ledger, spot: Spot, entry: Entry) -> Text {
  Spot { id, field, .. } = spot
  days = ledger.days_of(id).map(day => day).filter(day => ledger.is_active(id, day))
  match days.filter(day => ledger.in_force(id, field, day) == entry).min() {
    some(day) => "no effect until {dates.show(day)}"
    none => "no effect"
  }
}

// An end changes nothing if another entry has taken over, or takes over that same day.
fn end_line(ledger: Ledger, spot: Spot, entry: Entry, day: Day) -> Line {
  Spot { id, field, .. } = spot
  (kind, now) = (ledger.records[id].kind, ledger.value(id, field, day))
  is_taken_over =
    ledger.in_force(id, field, day - 1) != entry or ledger.starting(id, field, day) is not none
  if is_taken_over or now == entry.value or not ledger.is_active(id, day) {
    ended = if entry.value is :blank { "none" } else { value_text(ledger, entry.value, day) }
    return Line {
      spots: [spot],
      text: "Temporary “{label_of(kind, field)}: {ended}” ends (no change)",
      part: :end,
    }
  }

  text = "{new_value(kind, field, value_text(ledger, now, day))} (a temporary change ends)"
  Line { spots: [spot], text, detail: old_value(ledger, id, field, day), part: :end }
}

fn new_value(kind: Kind, field: Field, now: Str) -> Text {
  match field {
    :stand_in if now.is_empty() => "No longer has a stand-in"
    :stand_in => "Gets {now} as its stand-in"
    _ if now.is_empty() => "{label_of(kind, field)}: none"
    :name => "Is renamed {now}"
    :position => "Becomes {now}"
    :department | :location => "Moves to {now}"
    :reports_to => "Reports to {now}"
    else => "{label_of(kind, field)}: {now}"
  }
}

fn old_value(ledger: Ledger, id: Id, field: Field, day: Day) -> Text {
  was = value_text(ledger, ledger.value_before(id, field, day), day)
  if was.is_empty() { "" } else { "was {was}" }
}

table status_change(kind: Kind, is_active: Bool) -> Str {
  :person | true  => "Rejoins"
  :person | false => "Leaves"
  _       | true  => "Reopens"
  _       | false => "Closes"
}
