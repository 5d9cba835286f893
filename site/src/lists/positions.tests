import messages
import ../offices { office_with_a_vacancy, team_after }
import ../reports/names { field_text }
import ../rules/directory { Directory }
import ../rules/fixtures { add, bo, clerk, di, head, lead, office, temporary }
import ./examples { on, planned, problems_of, record, roll }

with Intl = messages.English {}

// Returns the positions that these people hold on Jun 1, once the file has been brought in.
fn held(staff: Directory, file: Str, names: [Str], is_whole: Bool = false) -> List<Id> {
  ledger = planned(staff, file, is_whole: is_whole).after.ledger
  people = Lookup(ledger, ledger.active(:person, on("06-01")), :name, on("06-01"))
  names.filter_map(name => ledger.position_held(people.all(name)[0], on("06-01")))
}

fn adds_a_position(staff: Directory, file: Str) -> Bool {
  planned(staff, file).change.adds.has(:position)
}

test "a kept position moves to the row's department, which is created once" {
  plan = planned(office_with_a_vacancy(), "Name,Department / Ada, / Bo,Lab / Di,LAB")
  expect roll(plan.after) == ["Ada,Chief", "Bo,Head,Lab,Ada", "Di,Clerk,Lab,Bo,Oslo"]
  expect plan.change.adds == [:department] and plan.after.ledger.is_active(office, on("06-01"))
}

test "a vacancy has to be in the row's department, or in none if the cell is empty" {
  staff = office_with_a_vacancy()
  expect held(staff, "Name,Position,Department / Di,LEAD,office", ["Di"]) == [lead]
  for name in ["Lab", ""] {
    expect adds_a_position(staff, "Name,Position,Department / Di,Lead,{name}")
  }
}

test "rows choose in order, first-added first, and after everyone who keeps theirs" {
  var staff = office_with_a_vacancy()
  add(edit staff, :position, "Lead", [])
  file = "Name,Position / Flo,Lead / Gus,Clerk / Eve,Lead / Di,Clerk"
  expect held(staff, file, ["Flo", "Eve", "Di"]) == [lead, 9, clerk]
}

test "an empty cell gives up a position, and a leaver's is free" {
  staff = office_with_a_vacancy()
  expect held(staff, "Name,Position / Eve,Clerk / Di,", ["Eve", "Di"]) == [clerk]
  expect held(staff, "Name,Position / Eve,Head", ["Eve"], is_whole: true) == [head]
}

test "a position that someone will hold later is only free for them" {
  var staff = office_with_a_vacancy()
  record(edit staff, "09-01", di, :position, :link(lead))
  expect adds_a_position(staff, "Name,Position / Eve,Lead")
  expect held(staff, "Name,Position / Eve,Lead / Di,Lead", ["Di"]) == [lead]
}

test "a position isn't free if its holder is coming back to it" {
  var staff = office_with_a_vacancy()
  staff.record(temporary(on("05-01"), on("07-01"), di, :position, :link(lead)))
  expect adds_a_position(staff, "Name,Position / Eve,Clerk / Di,Lead")
  expect not adds_a_position(staff, "Name,Position / Eve,Clerk / Di,")
  record(edit staff, "08-01", bo, :status, :active)
  record(edit staff, "04-01", bo, :status, :ended)
  expect adds_a_position(staff, "Name,Position / Eve,Head")
}

test "a position is free once the import stops its holder from coming back to it" {
  var staff = office_with_a_vacancy()
  staff.record(temporary(on("05-01"), on("07-01"), di, :position, :blank))
  expect held(staff, "Name,Position / Eve,Clerk / Di,Lead", ["Eve", "Di"]) == [clerk, lead]
  expect adds_a_position(staff, "Name,Position / Eve,Clerk / Di,")
}

test "one who returns has their old position first, unless it's closed or another's" {
  var staff = office_with_a_vacancy()
  expect held(staff, "Name,Position / Eve,Lead / Cy,Lead", ["Cy"]) == [lead]
  record(edit staff, "02-01", di, :position, :link(lead))
  expect held(staff, "Name,Position / Cy,Lead", ["Cy", "Di"]) == [9, lead]
  expect held(staff, "Name,Position / Cy,Lead / Di,Clerk", ["Cy", "Di"]) == [lead, clerk]
  record(edit staff, "03-01", di, :status, :ended)
  expect held(staff, "Name,Position / Di,Lead / Cy,Lead", ["Cy", "Di"]) == [9, lead]
  for id in [clerk, lead] { record(edit staff, "04-01", id, :status, :ended) }
  expect held(staff, "Name,Position / Cy,Lead", ["Cy"]) == [9]
}

test "a vacancy that's to be closed is taken, and refused as in the forms" {
  var staff = office_with_a_vacancy()
  record(edit staff, "09-01", clerk, :reports_to, :link(head))
  record(edit staff, "09-01", lead, :status, :ended)
  expect problems_of(staff, "Name,Position / Eve,Lead")
    == ["On Sep 1, 2027, Eve would hold Lead, which wouldn't exist."]
}

test "a department that could be several is a problem, unless it's the one they're in" {
  var staff = office_with_a_vacancy()
  add(edit staff, :department, "OFFICE", [])
  expect problems_of(staff, "Name,Position,Department / Di,Clerk,Office / Eve,Lead,Office")
    == ["Row 3: “Office” could mean several departments. Rename one of them."]
  record(edit staff, "05-01", 9, :status, :ended)
  expect held(staff, "Name,Position,Department / Eve,Lead,Office", ["Eve"]) == [lead]
}

test "a row with a department needs a position" {
  file = each("Name,Department / Eve,Office", "Name,Position,Department / Di,,Office")
  expect problems_of(office_with_a_vacancy(), file)
    == ["Row 2: There's a department, but no position to put in it."]
}

// Returns the title, the department and the boss of the first row's position, on Jun 1.
fn placing(staff: Directory, file: Str) -> List<Text> {
  plan = planned(staff, file)
  person = plan.listed[0].person else panic("it's nobody")
  post = plan.after.ledger.position_held(person, on("06-01")) else return []
  [Field.name, :department, :reports_to].map(
    field => field_text(plan.after.ledger, post, field, on("06-01"))
  )
}

test "a new position takes just the missing columns from the old one, and a vacancy takes none" {
  staff = team_after([])
  expect placing(staff, "Name,Position,Department / Di,Buyer,Sales") == ["Buyer", "Sales", "Lead"]
  expect placing(staff, "Name,Position,Manager / Di,Buyer,Ada") == ["Buyer", "Office", "Chief"]
  expect placing(staff, "Name,Position,Department,Manager / Di,Buyer,,") == ["Buyer", "", ""]
  expect placing(staff, "Name,Position / Eve,Lead") == ["Lead", "Office", "Head"]
  expect not adds_a_position(staff, "Name,Position / Eve,Lead")
}

test "a new position copies the old one as it was before the import, but not for one who returns" {
  var staff = office_with_a_vacancy()
  staff.record(temporary(on("05-01"), on("07-01"), clerk, :reports_to, :link(head)))
  expect placing(staff, "Name,Position / Di,Buyer / Bo,Clerk") == ["Buyer", "Office", "Head"]
  expect placing(staff, "Name,Position / Cy,Buyer") == ["Buyer", "", ""]
}

test "a new position can't stay under one that's to be closed, which is refused as in the forms" {
  var staff = office_with_a_vacancy()
  record(edit staff, "09-01", clerk, :reports_to, :link(head))
  record(edit staff, "09-01", lead, :status, :ended)
  expect problems_of(staff, "Name,Position / Di,Buyer")
    == ["On Sep 1, 2027, Buyer would report to Lead, which wouldn't exist."]
}
