import ../rules/fixtures { add, bo, change, clerk, cy, di, small_office }

fn lines_of(staff: Directory, day: Day) -> List<Text> {
  staff_list(staff, day).lines()[1..].map(line => line.replace("\"", ""))
}

test "a day with no staff has just the headings, after the mark that says it's UTF-8" {
  expect staff_list(small_office(day: 1), 0)
    == "\u{feff}Name,Position,Department,Manager,Location,Email,Phone\r\n"
}

test "a download has that day's staff, by name whatever its capitals and accents" {
  var staff = small_office()
  for name in ["zed", "Émile", "al"] { add(edit staff, :person, name, [], day: 1) }
  staff.record(change(1, cy, :status, :ended))
  staff.record(change(2, bo, :location, :text("Rome")))
  expect lines_of(staff, 1) == [
    "Ada,Chief,Office,,,,", "al,,,,,,", "Bo,Head,Office,Ada,,,", "Di,Clerk,Office,Bo,,,",
    "Émile,,,,,,", "zed,,,,,,",
  ]
}

test "a manager is given by email only while they have one, and a namesake on the staff" {
  var staff = small_office()
  add(edit staff, :person, "CY", [], day: 1)
  staff.record(change(2, cy, :email, :text("cy@office.example")))
  staff.record(change(3, staff.next_id() - 1, :status, :ended))
  for (day, manager) in [(1, "Cy"), (2, "cy@office.example"), (3, "Cy")] {
    expect lines_of(staff, Day(day)).last() == "Di,Clerk,Office,{manager},,,"
  }
}

test "no cell would run as a formula, and no phone number would be read as a number" {
  var staff = small_office()
  staff.record(change(0, di, :name, :text("=1+1")))
  staff.record(change(0, clerk, :name, :text("@SUM(A1)")))
  staff.record(change(0, di, :location, :text("-A1")))
  for (day, phone) in [(1, "+47 555 0101"), (2, "0047555"), (3, "475550101010101")] {
    staff.record(change(Day(day), di, :phone, :text(phone)))
    expect lines_of(staff, Day(day))[0] == "'=1+1,'@SUM(A1),Office,Cy,'-A1,,'{phone}"
  }
}
