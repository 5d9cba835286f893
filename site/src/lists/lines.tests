import messages
import ../offices { office_with_a_vacancy }
import ../rules/fixtures { ada, add, bo, chief, clerk, di, head, lead }
import ./examples { on, planned, problems_of, record, roll }

with Intl = messages.English {}

// Returns the reporting lines that a file changes.
fn lines_from(staff: Directory, file: Str) -> List<(Id, Id?)> {
  planned(staff, file).change.values
    .filter_map(((id, field), new) => if field is :reports_to {
      some((id, new.value.target()))
    } else {
      none
    })
    .sorted_by(line => line.0)
}

test "a reporting line stays if it gives the row's manager anyway, acting or not, or none" {
  var staff = office_with_a_vacancy()
  expect lines_from(staff, "Name,Manager / Ada, / Bo,ADA / Di,Bo").is_empty()
  expect lines_from(staff, "Name,Position,Manager / Ada,, / Bo,Head,").is_empty()
  add(edit staff, :person, "Eve", [])
  record(edit staff, "02-01", lead, :stand_in, :link(9))
  expect lines_from(staff, "Name,Manager / Di,Eve / Eve,Bo").is_empty()
}

test "a row with another manager goes under that one's position, or none, and two can swap" {
  staff = office_with_a_vacancy()
  expect lines_from(staff, "Name,Manager / Ada,Bo / Bo,") == [(chief, some(head)), (head, none)]
}

test "a manager goes by the name and the email that they have after the import" {
  var staff = office_with_a_vacancy()
  record(edit staff, "02-01", ada, :email, :text("ada@x"))
  for cell in ["Ada Berg", "ADA@x"] {
    file = "Name,Email,Manager / Di,,{cell} / Ada Berg,ada@x,"
    expect lines_from(staff, file) == [(clerk, some(chief))]
  }

  unknown = "is unknown. It has to be someone on the staff after the import."
  expect problems_of(staff, "Name,Email,Manager / Di,,Ada / Ada Berg,ada@x,Cy")
    == ["Row 2: The manager, “Ada”, {unknown}", "Row 3: The manager, “Cy”, {unknown}"]
  expect problems_of(staff, "Name,Manager / Di,Bo", is_whole: true)
    == ["Row 2: The manager, “Bo”, {unknown}"]
}

test "a shared name is a problem, unless a download has no other way to give that manager" {
  var staff = office_with_a_vacancy()
  add(edit staff, :person, "Bo", [])
  doubt = "Row 2: The manager, “Bo”, could mean several people. Use an email that only they have."
  expect problems_of(staff, "Name,Manager / Di,Bo") == [doubt]
  record(edit staff, "02-01", 9, :email, :text("other@x"))
  expect planned(staff, "Name,Manager / Di,Bo").change.values.is_empty()
  expect problems_of(staff, "Name,Manager / Ada,Bo") == [doubt]
  record(edit staff, "02-01", bo, :email, :text("bo@x"))
  expect problems_of(staff, "Name,Manager / Di,Bo") == [doubt]
}

test "a manager and the one they manage are two people, with positions" {
  expect problems_of(office_with_a_vacancy(), "Name,Manager / Eve,Ada / Bo,Eve / Di,Di / Flo,") == [
    "Row 2: Eve needs a position to have a manager.",
    "Row 3: Eve needs a position to be a manager.",
    "Row 4: Di can't be their own manager.",
  ]
}

test "a stand-in's line moves if that gives them the manager, and it's a problem if not" {
  var staff = office_with_a_vacancy()
  record(edit staff, "02-01", lead, :stand_in, :link(di))
  expect lines_from(staff, "Name,Manager / Di,Ada") == [(clerk, some(chief))]
  expect problems_of(staff, "Name,Position,Manager / Eve,Aide,Bo / Di,Clerk,Eve / ,,Ada") == [
    "Row 3: This can't be made true, since their manager would be Bo. Look at who stands in for which position.",
    "Row 4: There's no name.",
  ]
}

test "a stand-in's line is judged after the other rows' lines" {
  var staff = office_with_a_vacancy()
  record(edit staff, "02-01", lead, :stand_in, :link(di))
  record(edit staff, "02-01", clerk, :reports_to, :link(chief))

  // With Head at the top, Lead is higher than Clerk, and gives Di her manager.
  expect lines_from(staff, "Name,Manager / Di,Bo / Bo, / Ada,Bo")
    == [(chief, some(head)), (head, none)]
}

test "a stand-in and their manager can trade places" {
  var staff = office_with_a_vacancy()
  record(edit staff, "02-01", lead, :stand_in, :link(di))
  expect roll(planned(staff, "Name,Manager / Bo,Di / Di,Ada").after)[1..]
    == ["Bo,Head,Office,Di", "Di,Clerk,Office,Ada,Oslo"]
}

test "a loop among the rows is explained as in the forms" {
  expect problems_of(office_with_a_vacancy(), "Name,Position,Manager / Eve,A,Flo / Flo,B,Eve")
    == ["That would make a reporting loop on Jun 1, 2027: A → B → A."]
}
