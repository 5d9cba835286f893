import messages
import ../rules/fixtures {
  Career, career_days, career_end, change, di, small_office, temporary, with_career,
}

with Intl = messages.English {}

const no_change = "Temporary “Location: Paris” ends (no change)"

test "an end reports no change if the value stays, or the person has left" {
  var staff = small_office()
  staff.record(temporary(10, 20, di, :location, :text("Paris")))
  staff.record(
    each(
      change(5, di, :location, :text("Paris")),
      temporary(15, 25, di, :location, :text("Rome")),
      change(15, di, :status, :ended),
    )
  )
  expect event_on(staff.ledger, di, 20).summary() == no_change
}

test "a day's new value is told once" {
  var staff = small_office()
  staff.record(temporary(10, 20, di, :location, :text("Paris")))
  staff.record(temporary(15, 20, di, :location, :text("Rome")))
  expect event_on(staff.ledger, di, 20).summary()
    == "{no_change} · Location: none (a temporary change ends)"
  staff.record(change(20, di, :location, :text("Bern")))
  expect event_on(staff.ledger, di, 20).summary()
    == "{no_change} · Temporary “Location: Rome” ends (no change) · Moves to Bern"
}

test "a temporary change on a record's first day has a line of its own" {
  var staff = small_office()
  staff.record(temporary(0, 20, di, :position, :blank))
  expect event_on(staff.ledger, di, 0).summary()
    == "Joins as Clerk · Position: none (temporary, until Jan 21, 1970)"
}

test "a change that's replaced for a while keeps its own note" {
  var staff = small_office()
  staff.record(change(10, di, :location, :text("Rome"), note: "Transfer"))
  staff.record(temporary(10, 20, di, :location, :text("Paris"), note: "Audit"))
  event = event_on(staff.ledger, di, 10)
  expect event.note == "Audit" and event.lines.map(line => line.detail) == ["Transfer", ""]
}

test "a leaving or a return is told plainly on just the days that one happens" (career: Career) {
  ledger = with_career(career).ledger
  for day in 1..=career_end {
    (was_here, is_here) = (ledger.is_active(di, day - 1), ledger.is_active(di, day))
    told = event_on(ledger, di, day).lines.map(line => line.text)
    expect told.has("Leaves") == (was_here and not is_here)
    expect told.has("Rejoins") == (is_here and not was_here)
  }
}

test "a change that falls while someone is away names the day that it first shows, if any" (
  career: Career,
) {
  ledger = with_career(career).ledger
  for day in 1..=career_end {
    for line in event_on(ledger, di, day).lines {
      spot = line.spots[0]
      if spot.field is not :location or line.part is :end { continue }
      shown_from = career_days().first_where(
        it => ledger.is_active(di, it)
          and ledger.value(di, :location, it) == ledger.entry(spot)?.value
      )

      match shown_from {
        _ if ledger.is_active(di, day) => expect not line.text.contains("no effect")
        some(first) => expect line.text.ends_with("no effect until {dates.show(first)})")
        none => expect line.text.ends_with("no effect)")
      }
    }
  }
}
