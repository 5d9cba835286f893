import ../rules/fixtures { change, di, small_office, temporary }
import ../rules/timeline { Entry }

test "an imported value replaces those of its day, and keeps their notes" {
  var staff = small_office()
  staff.record(change(5, di, :location, :text("Rome"), note: "Agreed."))
  staff.record(temporary(5, 7, di, :location, :text("Oslo"), note: "A course."))
  var work = Work(staff.ledger, 5)
  work.set(di, :location, :text("Paris"))
  staff.record(work.change)
  expect staff.ledger.timeline(di, :location)?.entries
    == [Entry { day: 5, value: :text("Paris"), note: "Agreed. A course." }]
}
