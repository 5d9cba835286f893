import ../rules/fixtures { change, di, small_office, temporary }

test "a save from before there were marks still loads, and a save with them reads as a backup" {
  staff = small_office()
  expect json.try_decode<Version>(json.encode(staff)) == Version { staff, marks: Marks {} }
  marks = Marks { edition: "second", stamps: [(8, "new")] }
  expect json.try_decode<Directory>(json.encode(Version { staff, marks })) == staff
}

test "a change is told from an earlier one with its value, and from a new record's" {
  var staff = small_office()
  for (day, place) in [(10, "Oslo"), (20, "Rome"), (30, "Oslo")] {
    staff.record(change(day, di, :location, :text(place)))
  }

  (earlier, spot) = (Version { staff, marks: Marks {} }, Spot { id: di, field: :location, day: 30 })
  staff.move([spot], 35)
  expect Version { staff, marks: Marks {} }.place_of(spot, earlier) == Spot { ..spot, day: 35 }
  expect Version { staff, marks: Marks { stamps: [(di, "new")] } }.place_of(spot, earlier) is none
  staff.erase([Spot { ..spot, day: 35 }])
  expect Version { staff, marks: Marks {} }.place_of(spot, earlier) is none
}

test "when another tab leaves one change where two alike were, neither is taken for it" {
  var staff = small_office()
  for end in [30, 20] {
    staff.record(temporary(10, end, di, :location, :text("Oslo")))
  }

  (earlier, spot) = (Version { staff, marks: Marks {} }, Spot { id: di, field: :location, day: 10 })
  staff.move([], 40, ends: [Spot { ..spot, until: 20 }])
  expect Version { staff, marks: Marks {} }.place_of(Spot { ..spot, until: 30 }, earlier) is none
}
