import messages
import ../rules/fixtures {
  Career, bo, career_days, change, clerk, cy, di, small_office, with_career,
}
import ./draft { Ending, Intent }

with Intl = messages.English {}

// Cy joins on day 0 and leaves on day 10.
fn allowed_days(intent: Intent) -> List<Day> {
  var staff = small_office()
  staff.record(change(10, cy, :status, :ended))
  days: List<Day> = [-5, 0, 5, 10, 15]
  var form = Draft { kind: :person, intent }
  if intent is :change(_) | :correct(_) { form.entered[:phone] = :text("101") }
  days.filter(day => problem_with(form, staff.ledger, day) is none)
}

test "nobody leaves twice, rejoins while they're here, or changes while they're away" {
  expect allowed_days(:end(cy)).is_empty() and allowed_days(:end(bo)) == [5, 10, 15]
  expect allowed_days(:restore(cy)) == [15]
  expect allowed_days(:change(cy)) == [0, 5] and allowed_days(:correct(cy)) == [0, 5, 10]
}

test "a note with no change isn't silently dropped" {
  form = Draft { kind: :person, intent: :change(cy), note: "On leave" }
  expect problem_with(form, small_office().ledger, 5) == "A note needs a change to go with it."
}

test "each value that's already in force is named" {
  entered: List<(Field, Value)> = [
    (:name, :text(" Di")),
    (:position, :link(clerk)),
    (:phone, :text("")),
  ]
  form = Draft { kind: :person, intent: :change(di), entered: Map.of_pairs(entered) }
  expect (problem_with(form, small_office().ledger, 0) else "").replace(" on Jan 1, 1970", "")
    == "There's nothing to record. Di already has the name “Di”. Di is already Clerk. Di already has no phone."
}

test "an absence fits wherever someone is here, and her status has no change on any of its days" (
  career: Career,
) {
  before = with_career(career)
  ledger = before.ledger
  changed = [Int(0)] + career.filter(it => it.1 is :leave | :rejoin).map(it => Int(it.0))
  for from in career_days() {
    for back in career_days() {
      form = Draft { kind: :person, intent: :end(di), ending: Ending { returns_on: back } }
      fits =
        ledger.is_active(di, from) and from < back and not changed.any(it => from <= it <= back)
      expect (problem_with(form, ledger, from) is none) == fits
      if not fits { continue }
      var staff = copy before
      staff.record_absence(form.to_change(ledger, from), di, back)
      for day in career_days() {
        expect staff.ledger.is_active(di, day)
          == (ledger.is_active(di, day) and not from <= day < back)
        expect staff.ledger.in_force(di, :location, day) == ledger.in_force(di, :location, day)
      }
    }
  }
}
