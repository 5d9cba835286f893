import messages
import ../reports/standing
import ../rules/directory { Directory }
import ../rules/fixtures {
  Career, Stay, ada, bo, career_days, change, chief, clerk, cy, di, head, office, small_office,
  temporary, with_career,
}
import ./draft { Intent }

with Intl = messages.English {}

fn refusal_of(take staff: Directory, attempt: directory.Change) -> Text {
  staff.record(attempt) catch refusal { return explain(refusal, staff.ledger) }
  "accepted"
}

test "a refusal names the day and the records" {
  staff = small_office()
  expect refusal_of(staff, change(1, head, :reports_to, :link(clerk)))
    == "That would make a reporting loop on Jan 2, 1970: Head → Clerk → Lead → Head."
  expect refusal_of(staff, change(1, bo, :position, :link(chief)))
    == "Bo and Ada would both be Chief on Jan 2, 1970."
  expect refusal_of(staff, change(1, office, :status, :ended))
    == "On Jan 2, 1970, Chief would belong to Office, which wouldn't exist."
}

test "a value's reach ends at the next entry for its own field" {
  var staff = small_office()
  staff.record(change(10, ada, :phone, :text("101")))
  staff.record(change(20, ada, :location, :text("Oslo")))
  expect reach_of(staff.ledger, Spot { id: ada, field: :location, day: 5 }, :text("Rome"))
    == "Was blank. Lasts until Jan 21, 1970, when it becomes “Oslo”."
  expect reach_of(staff.ledger, Spot { id: ada, field: :location, day: 20 }, :text("Rome"))
    == "Replaces “Oslo”, recorded for the same day."
}

test "a value isn't said to end while another entry keeps it" {
  var staff = small_office()
  staff.record(temporary(10, 20, ada, :location, :text("Paris")))
  spot = Spot { id: ada, field: :location, day: 5 }
  expect reach_of(staff.ledger, spot, :text("Paris")) == "Was blank."
  expect reach_of(staff.ledger, Spot { ..spot, until: 10 }, :text("Paris"))
    == "Was blank. Lasts until Jan 21, 1970, when it becomes blank."
}

// Cy joins on day 0 and leaves on day 10.
fn allowed_days(intent: Intent) -> List<Day> {
  var staff = small_office()
  staff.record(change(10, cy, :status, :ended))
  days: List<Day> = [-5, 0, 5, 10, 15]
  var form = Draft { kind: :person, intent }
  if intent is :change(_) | :correct(_) { form.entered[:phone] = :text("101") }
  days.filter(day => problem_with(form, staff.ledger, day) is none)
}

test "nobody leaves twice, rejoins while they're here, or changes while they're away" {
  expect allowed_days(:end(cy)).is_empty() and allowed_days(:end(bo)) == [5, 10, 15]
  expect allowed_days(:restore(cy)) == [15]
  expect allowed_days(:change(cy)) == [0, 5] and allowed_days(:correct(cy)) == [0, 5, 10]
}

test "a note with no change isn't silently dropped" {
  form = Draft { kind: :person, intent: :change(cy), note: "On leave" }
  expect problem_with(form, small_office().ledger, 5) == "A note needs a change to go with it."
}

test "each value that's already in force is named" {
  entered: List<(Field, Value)> = [
    (:name, :text(" Di")),
    (:position, :link(clerk)),
    (:phone, :text("")),
  ]
  form = Draft { kind: :person, intent: :change(di), entered: Map.of_pairs(entered) }
  expect (problem_with(form, small_office().ledger, 0) else "").replace(" on Jan 1, 1970", "")
    == "There's nothing to record. Di already has the name “Di”. Di is already Clerk. Di already has no phone."
}

test "the form names just the days on which someone who's here is seen to lose or regain a value" (
  career: Career,
  stay: Stay?,
) {
  before = with_career(career)
  for start in career_days().filter(day => before.ledger.is_active(di, day)) {
    (value, back_on) = (Value.text("New"), stay.map(it => Day(start + it)))
    said =
      reach_of(before.ledger, Spot { id: di, field: :location, day: start, until: back_on }, value)
    var staff = copy before, form = Draft { kind: :person, intent: :change(di), back_on }
    form.entered[:location] = value
    staff.record(form.to_change(staff.ledger, start))

    var was_shown = true
    for day in career_days().filter(day => day > start) {
      is_shown = if staff.ledger.is_active(di, day) {
        staff.ledger.value(di, :location, day) == value
      } else {
        was_shown
      }

      expect said.contains(dates.show(day)) == (is_shown != was_shown)
      expect said.contains("comes back on {dates.show(day)}") == (is_shown and not was_shown)
      was_shown = is_shown
    }
  }
}

test "the form for a leaving names the day of a return that's already recorded" (career: Career) {
  before = with_career(career)
  form = Draft { kind: :person, intent: :end(di) }
  for day in career_days().filter(day => problem_with(form, before.ledger, day) is none) {
    var staff = copy before
    staff.record(form.to_change(staff.ledger, day))
    said = ending_of(before.ledger, di, day)
    match career_days().first_where(it => it > day and staff.ledger.is_active(di, it)) {
      some(back) => expect said.ends_with("have no effect until {dates.show(back)}.")
      none => expect not said.contains("until")
    }
  }
}

test "an absence fits wherever someone is here, and her status has no change on any of its days" (
  career: Career,
) {
  before = with_career(career)
  ledger = before.ledger
  changed = [Int(0)] + career.filter(it => it.1 is :leave | :rejoin).map(it => Int(it.0))
  for from in career_days() {
    for back in career_days() {
      form = Draft { kind: :person, intent: :end(di), back_on: back }
      fits =
        ledger.is_active(di, from) and from < back and not changed.any(it => from <= it <= back)
      expect (problem_with(form, ledger, from) is none) == fits
      if not fits { continue }
      var staff = copy before
      staff.record_absence(form.to_change(ledger, from), di, back)
      for day in career_days() {
        expect staff.ledger.is_active(di, day)
          == (ledger.is_active(di, day) and not from <= day < back)
        expect staff.ledger.in_force(di, :location, day) == ledger.in_force(di, :location, day)
      }
    }
  }
}

test "a record's history and its forms can be worded on any day" (drawn: Day) {
  day: Day = each(drawn, schema.first_day, schema.last_day)
  ledger = small_office(day: day).ledger
  expect history.event_on(ledger, di, day).summary() == "Joins as Clerk"
  expect standing.standing_of(ledger, di, day) == "On the staff since {dates.show(day)}"
  expect standing.tenures_of(ledger, clerk) == [standing.Tenure { person: di, from: day }]
  expect reach_of(ledger, Spot { id: di, field: :phone, day }, :text("101")) == "Was blank."
  expect ending_of(ledger, di, day).contains("The last day will be") == (day > schema.first_day)
}
