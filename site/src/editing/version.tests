import ../rules/fixtures { small_office }

test "a save from before there were marks still loads, and a save with them reads as a backup" {
  staff = small_office()
  expect json.try_decode<Version>(json.encode(staff)) == Version { staff, marks: Marks {} }
  marks = Marks { edition: "second", stamps: [(8, "new")] }
  expect json.try_decode<Directory>(json.encode(Version { staff, marks })) == staff
}
