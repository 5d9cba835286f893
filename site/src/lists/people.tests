import messages
import ../offices { office_with_a_vacancy }
import ../reports/history { note_on }
import ../rules/fixtures { ada, add, bo, change, cy, di, temporary }
import ../rules/ledger { Spot }
import ./examples { on, planned, problems_of, record, roll }

with Intl = messages.English {}

const newcomer: Id = 9

test "a missing column leaves its field alone, an empty cell means none, and capitals don't count" {
  var staff = office_with_a_vacancy()
  record(edit staff, "01-01", di, :phone, :text("101"))
  record(edit staff, "01-01", di, :name, :text("Zoë"))
  expect planned(staff, "Name,Location / ZOE\u{308} , oslo").change.values.is_empty()
  expect roll(planned(staff, "Name,Location / Zoë, / Eve,Rome").after)[2..]
    == ["Eve,,,,Rome", "Zoë,Clerk,Office,Bo,,,101"]
}

test "an email outranks a name, and frees that name for another row" {
  var staff = office_with_a_vacancy()
  record(edit staff, "02-01", di, :email, :text("di@x"))
  expect roll(planned(staff, "Name,Email / Di, / Di Lund,DI@x").after)[2..]
    == ["Di", "Di Lund,Clerk,Office,Bo,Oslo,di@x"]
  expect roll(planned(staff, "Name,Email / Di,new@x").after)[2..]
    == ["Di,Clerk,Office,Bo,Oslo,new@x"]
}

test "someone on the staff is preferred to one who has left, by name and by email" {
  var staff = office_with_a_vacancy()
  record(edit staff, "02-01", cy, :name, :text("Di"))
  for id in [cy, di] { record(edit staff, "02-01", id, :email, :text("di@x")) }
  for file in ["Name / Di", "Name,Email / Di,di@x"] {
    expect planned(staff, file).change.values.is_empty()
  }

  expect planned(staff, "Name,Email / Di, / Di,di@x").after.ledger.is_active(cy, on("06-01"))
}

test "someone who was deleted isn't matched" {
  var staff = office_with_a_vacancy()
  add(edit staff, :person, "Eve", [])
  staff.erase([Field.status, :name].map(field => Spot { id: newcomer, field, day: 0 }))
  expect planned(staff, "Name / Eve").change.adds == [:person]
}

test "a name or an email that could mean several people is a problem" {
  var staff = office_with_a_vacancy()
  add(edit staff, :person, "di", [], day: on("06-01"))
  for id in [ada, bo] { record(edit staff, "02-01", id, :email, :text("top@x")) }
  expect problems_of(staff, "Name,Email / Di, / Ada,top@x", is_whole: true) == [
    "Row 2: “Di” could mean several people. They need different emails, here and in the directory.",
    "Row 3: Several people have the email “top@x”.",
  ]
}

test "namesakes need different emails, and rows that share one are one person" {
  staff = office_with_a_vacancy()
  expect planned(staff, "Name,Email / Eve,a@x / Eve,b@x / Eve,").change.adds.size == 3
  for (file, rows, name) in [
    ("Name / Eve / Flo / EVE / eve", "2, 4 and 5", "Eve"),
    ("Name,Email / Eve,a@x / Flo,A@x", "2 and 3", "Eve"),
    ("Name,Email / Ada,a@x / Bo,a@x", "2 and 3", "Ada"),
  ] {
    expect problems_of(staff, file)
      == ["Rows {rows}: These are one person, {name}. Namesakes need different emails."]
  }
}

test "namesakes with new emails can't be told from someone in the directory, until one is given" {
  var staff = office_with_a_vacancy()
  file = "Name,Email / Di,a@x / Di,b@x"
  expect problems_of(staff, file) == [
    "Rows 2 and 3: These are one person, Di. If they're namesakes, first give Di the right email in the directory.",
  ]
  record(edit staff, "02-01", di, :email, :text("b@x"))
  expect planned(staff, file).listed.map(it => it.person) == [some(newcomer), some(di)]
}

test "someone who only starts later is a problem if they're listed, and doesn't leave if not" {
  var staff = office_with_a_vacancy()
  add(edit staff, :person, "Eve", [], day: on("09-01"))
  record(edit staff, "09-01", newcomer, :email, :text("eve@x"))
  expect problems_of(staff, "Name,Email / Eve Lund,eve@x")
    == ["Row 2: Eve only starts on Sep 1, 2027."]
  after = planned(staff, "Name / Di", is_whole: true).after
  expect roll(after) == ["Di,Clerk,Office,,Oslo"] and roll(after, date: "09-01").size == 2
}

test "a leaving or a return is held back when its form would be" {
  var staff = office_with_a_vacancy()
  (date, shown) = each(("06-01", "Jun 1"), ("09-01", "Sep 1"))
  record(edit staff, date, bo, :status, if date == "06-01" { :active } else { :ended })
  record(edit staff, date, cy, :status, if date == "06-01" { :ended } else { :active })
  reason =
    "already has a change of status on {shown}, 2027. Move or remove that one in the history."
  expect problems_of(staff, "Name / Ada / Cy / Di", is_whole: true)
    == ["Row 3: Cy {reason}", "Not listed, but can't leave: Bo {reason}"]
}

test "a repeated temporary value stays temporary, and a new one lasts" {
  var staff = office_with_a_vacancy()
  staff.record(temporary(on(each("05-01", "06-01")), on("07-01"), di, :location, :text("Liège")))
  expect planned(staff, "Name,Location / Di,Liège").after == staff
  after = planned(staff, "Name,Location / Di,Paris").after
  expect roll(after, date: "08-01")[2] == "Di,Clerk,Office,Bo,Paris"
}

test "an import keeps the day's note, whether or not it replaces that value" {
  var staff = office_with_a_vacancy()
  staff.record(change(on("06-01"), di, :location, :text("Rome"), note: "Agreed."))
  after = planned(staff, each("Name,Location / Di,Paris", "Name,Phone / Di,101")).after
  expect note_on(after.ledger, di, on("06-01")) == "Agreed."
}

test "a return to a position that another now holds is refused as in the forms" {
  var staff = office_with_a_vacancy()
  add(edit staff, :person, "Eve", [(:position, fixtures.lead)], day: on("02-01"))
  expect problems_of(staff, "Name / Cy") == ["Cy and Eve would both be Lead on Jun 1, 2027."]
}
