// A ledger's entries, told as events.
import ../rules/ledger { Ledger, Spot }
import ../rules/schema { Day, Field, Id, Kind }
import ./names { field_text, label_of, value_text }

// Everything that changes for one record on one day.
pub data Event { id: Id, day: Day, lines: List<Line>, note: Text }

// A line tells of one entry, except that all of a record's first values go together.
pub data Line { spots: List<Spot>, text: Text, detail: Text = "" }

pub fn Event.summary(self) -> Text { @lines.map(line => line.text).join(" · ") }

// Returns a record's events, with the earliest first.
pub fn events_of(ledger: Ledger, id: Id) -> List<Event> {
  ledger.days_of(id).map(day => event_on(ledger, id, day)).sorted_by(event => event.day)
}

pub fn all_events(ledger: Ledger) -> List<Event> {
  var events = List<Event>()
  for id in 0..ledger.records.size { events.append(events_of(ledger, id)) }
  events.sort_by(event => event.day)
  events
}

pub fn event_on(ledger: Ledger, id: Id, day: Day) -> Event {
  spots = Field.all.map(field => Spot { id, field, day }).filter(it => ledger.entry(it) is not none)
  notes = Set.of(spots.filter_map(spot => ledger.entry(spot)?.note).filter(it => not it.is_empty()))
  lines: List<Line> = if ledger.start_of(id) == day {
    [first_line(ledger, id, day, spots)]
  } else {
    spots.map(spot => later_line(ledger, spot))
  }

  Event { id, day, lines, note: notes.map(note => note).join(" ") }
}

fn first_line(ledger: Ledger, id: Id, day: Day, spots: [Spot]) -> Line {
  (verb, joiner, main) = match ledger.records[id].kind {
    :person => ("Joins", "as", Field.position)
    :position => ("Is created", "under", Field.reports_to)
    :department => return Line {
      spots,
      text: "Is formed",
      detail: field_text(ledger, id, :purpose, day),
    }
  }

  named = field_text(ledger, id, main, day)
  others = spots.filter(spot => spot.field != main and spot.field is not :name)
  details = others.map(spot => field_text(ledger, id, spot.field, day))
  Line {
    spots,
    text: if named.is_empty() { verb } else { "{verb} {joiner} {named}" },
    detail: details.filter(it => not it.is_empty()).join(" · "),
  }
}

fn later_line(ledger: Ledger, spot: Spot) -> Line {
  Spot { id, field, day } = spot
  kind = ledger.records[id].kind
  if field is :status {
    return Line { spots: [spot], text: status_change(kind, ledger.is_active(id, day)) }
  }

  now = field_text(ledger, id, field, day)
  was = value_text(ledger, ledger.value_before(id, field, day), day)
  text = match field {
    :stand_in if now.is_empty() => "No longer has a stand-in"
    :stand_in => "Gets {now} as its stand-in"
    _ if now.is_empty() => "{label_of(kind, field)}: none"
    :name => "Is renamed {now}"
    :position => "Becomes {now}"
    :department | :location => "Moves to {now}"
    :reports_to => "Reports to {now}"
    else => "{label_of(kind, field)}: {now}"
  }

  if not ledger.is_active(id, day) { return Line { spots: [spot], text: "{text} (no effect)" } }
  Line { spots: [spot], text, detail: if was.is_empty() { "" } else { "was {was}" } }
}

table status_change(kind: Kind, is_active: Bool) -> Str {
  :person | true  => "Rejoins"
  :person | false => "Leaves"
  _       | true  => "Reopens"
  _       | false => "Closes"
}
