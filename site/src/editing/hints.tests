import messages
import ../reports/standing
import ../rules/fixtures {
  Career, CareerDay, Stay, ada, career_days, change, chief, clerk, di, head, lead, small_office,
  temporary, with_career,
}
import ./objections { problem_with }

with Intl = messages.English {}

test "a value's reach ends at the next entry for its own field" {
  var staff = small_office()
  staff.record(change(10, ada, :phone, :text("101")))
  staff.record(change(20, ada, :location, :text("Oslo")))
  expect reach_of(staff.ledger, Spot { id: ada, field: :location, day: 5 }, :text("Rome"))
    == "Was blank. Lasts until Jan 21, 1970, when it becomes “Oslo”."
  expect reach_of(staff.ledger, Spot { id: ada, field: :location, day: 20 }, :text("Rome"))
    == "Replaces “Oslo”, recorded for the same day."
}

test "a value isn't said to end while another entry keeps it" {
  var staff = small_office()
  staff.record(temporary(10, 20, ada, :location, :text("Paris")))
  spot = Spot { id: ada, field: :location, day: 5 }
  expect reach_of(staff.ledger, spot, :text("Paris")) == "Was blank."
  expect reach_of(staff.ledger, Spot { ..spot, until: 10 }, :text("Paris"))
    == "Was blank. Lasts until Jan 21, 1970, when it becomes blank."
}

test "the form names just the days on which someone who's here is seen to lose or regain a value" (
  career: Career,
  stay: Stay?,
) {
  before = with_career(career)
  for start in career_days().filter(day => before.ledger.is_active(di, day)) {
    (value, until) = (Value.text("New"), stay.map(it => Day(start + it)))
    said = reach_of(before.ledger, Spot { id: di, field: :location, day: start, until }, value)
    var staff = copy before, form = Draft { kind: :person, intent: :change(di), until }
    form.entered[:location] = value
    staff.record(form.to_change(staff.ledger, start))

    var was_shown = true
    for day in career_days().filter(day => day > start) {
      is_shown = if staff.ledger.is_active(di, day) {
        staff.ledger.value(di, :location, day) == value
      } else {
        was_shown
      }

      expect said.contains(dates.show(day)) == (is_shown != was_shown)
      expect said.contains("comes back on {dates.show(day)}") == (is_shown and not was_shown)
      was_shown = is_shown
    }
  }
}

test "the form for a leaving names the day of a return that's already recorded" (career: Career) {
  before = with_career(career)
  form = Draft { kind: :person, intent: :end(di) }
  for day in career_days().filter(day => problem_with(form, before.ledger, day) is none) {
    var staff = copy before
    staff.record(form.to_change(staff.ledger, day))
    said = ending_of(before.ledger, di, day)
    match career_days().first_where(it => it > day and staff.ledger.is_active(di, it)) {
      some(back) => expect said.ends_with("have no effect until {dates.show(back)}.")
      none => expect not said.contains("until")
    }
  }
}

test "a record's history and its forms can be worded on any day" (drawn: Day) {
  day: Day = each(drawn, schema.first_day, schema.last_day)
  ledger = small_office(day: day).ledger
  expect history.event_on(ledger, di, day).summary() == "Joins as Clerk"
  expect standing.standing_of(ledger, di, day) == "On the staff since {dates.show(day)}"
  expect standing.tenures_of(ledger, clerk) == [standing.Tenure { person: di, from: day }]
  expect reach_of(ledger, Spot { id: di, field: :phone, day }, :text("101")) == "Was blank."
  expect ending_of(ledger, di, day).contains("The last day will be") == (day > schema.first_day)
}

test "a closing's list names the end of a loan's move just once, whatever else happens that day" (
  start: CareerDay,
  stay: Stay?,
) {
  var staff = small_office()
  staff.record(change(0, clerk, :reports_to, :link(each(chief, head))))
  staff.record(temporary(1, 5, clerk, :reports_to, :link(lead)))
  staff.record(match stay {
    some(days) => temporary(start + 2, start + 2 + days, clerk, :reports_to, :blank)
    none => change(start + 2, clerk, :reports_to, :blank)
  })

  said = reach_of_move(Draft { kind: :position, intent: :end(lead) }, staff.ledger, clerk, 2)
  expect said.split_text(dates.show(5)).list().size == 2
}
