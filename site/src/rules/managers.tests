import ./fixtures { ada, bo, change, chief, clerk, cy, di, head, lead, small_office }

// Returns the managers of Ada, Bo, Cy and Di.
fn managers(staff: Directory, day: Day) -> List<Id?> {
  [ada, bo, cy, di].map(person => manager_of(Org.on(staff, day), person)?.person)
}

test "the nearest holder above acts, through any number of vacancies" {
  var staff = small_office()
  staff.record(change(10, cy, :status, :ended))
  staff.record(change(20, bo, :position, :blank))
  staff.record(change(30, ada, :status, :ended))
  expect manager_of(Org.on(staff, 9), di)
    == Manager { person: cy, position: lead, is_acting: false }
  expect manager_of(Org.on(staff, 10), di)
    == Manager { person: bo, position: lead, is_acting: true }
  expect managers(staff, 20) == [none, none, none, ada]
  expect managers(staff, 30) == [none, none, none, none]
  expect Org.on(staff, 20).vacancies() == [head, lead]
}

test "a stand-in waits for the vacancy, takes on its reporting line, and lapses on leaving" {
  var staff = small_office()
  staff.record(change(5, head, :stand_in, :link(di)))
  staff.record(change(10, bo, :status, :ended))
  staff.record(change(20, di, :status, :ended))
  expect managers(staff, 9) == [none, ada, bo, cy]
  expect managers(staff, 10) == [none, none, di, ada]
  expect managers(staff, 20) == [none, none, ada, none]
}

test "standing in at one's own level doesn't change one's manager" {
  var staff = small_office()
  other_head = staff.next_id()
  fixtures.add(edit staff, :position, "Other head", [(:reports_to, chief)])
  staff.record(change(0, clerk, :reports_to, :link(other_head)))
  staff.record(change(0, lead, :stand_in, :link(di)))
  staff.record(change(0, cy, :position, :blank))
  expect managers(staff, 0) == [none, ada, none, ada]
}

test "a position is seated under a boss that was added after it" {
  var staff = small_office()
  board = staff.next_id()
  fixtures.add(edit staff, :position, "Board", [], day: 10)
  staff.record(change(10, chief, :reports_to, :link(board)))
  expect Org.on(staff, -1).seats.is_empty()
  expect Org.on(staff, 9).under(none) == [chief] and Org.on(staff, 10).under(none) == [board]
  expect Org.on(staff, 10).seats[clerk].level == 4
}

test "standing in below one's own level doesn't change one's manager" {
  var staff = small_office()
  staff.record(change(0, lead, :stand_in, :link(bo)))
  staff.record(change(0, cy, :position, :blank))
  expect managers(staff, 0) == [none, ada, none, bo]
}

test "someone with no position has a manager only while they stand in" {
  var staff = small_office()
  staff.record(change(0, di, :position, :blank))
  staff.record(change(0, lead, :stand_in, :link(di)))
  staff.record(change(10, cy, :status, :ended))
  expect managers(staff, 9) == [none, ada, bo, none]
  expect managers(staff, 10) == [none, ada, none, bo]
}

test "someone who stands in for two equally high positions takes the line of the first added" {
  var staff = small_office()
  (board, other_head, other_lead) = (staff.next_id(), staff.next_id() + 1, staff.next_id() + 2)
  fixtures.add(edit staff, :position, "Board", [])
  fixtures.add(edit staff, :position, "Other head", [(:reports_to, chief)])
  fixtures.add(edit staff, :position, "Other lead", [(:reports_to, other_head)])
  staff.record(change(0, cy, :position, :blank))
  for position in [lead, other_lead] { staff.record(change(0, position, :stand_in, :link(di))) }

  // This changes nothing about either position, or how high it is.
  staff.record(change(10, head, :reports_to, :link(board)))
  expect manager_of(Org.on(staff, each(9, 10)), di)?.person == bo
}
