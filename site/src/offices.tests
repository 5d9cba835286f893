// The offices that tests with real dates start from. Each is the fixtures' small office, from
// January 1, 2026, with a history of its own.
import time
import ./rules/directory { Change, Directory }
import ./rules/fixtures {
  add, bo, change, clerk, cook, cy, di, head, lead, office, porter, small_office,
}
import ./rules/ledger { Spot }
import ./rules/schema { Day, Field }

pub fn day(text: Str) -> Day {
  (time.Date.parse(text) else panic("not a date")).day_number()
}

const start = day("2026-01-01")

// It begins as Chief (Ada) ← Head (Bo) ← Lead (Cy) ← Clerk (Di, in Leeds), all in Office.
pub fn office_history() -> Directory {
  var staff = small_office(day: start)
  staff.record(change(start, di, :location, :text("Leeds")))
  depot = staff.next_id()
  add(edit staff, :department, "Depot", [], day: day("2026-06-01"))
  staff.record(change(day("2026-06-01"), clerk, :department, :link(depot)))
  staff.record(change(day("2026-10-01"), di, :location, :text("Oslo")))
  staff.record(change(day("2027-02-01"), bo, :status, :ended))
  staff.record(change(day("2027-04-01"), cy, :position, :link(head)))
  staff
}

// Chief (Ada) ← Head (Bo) ← Lead (vacant, since Cy left) ← Clerk (Di, in Oslo)
pub fn office_with_a_vacancy() -> Directory {
  var staff = small_office(day: start)
  staff.record(change(start, di, :location, :text("Oslo")))
  staff.record(change(start + 1, cy, :status, :ended))
  staff
}

// Every position is in Office, and Di is in Leeds. Cy is deleted, so the rest keep their numbers.
//
//     Chief (Ada) ← Head (Bo) ← Lead (vacant) ← Clerk (Di)
//                                             ← Cook (vacant) ← Porter (Eve)
pub fn team_after(changes: [Change]) -> Directory {
  var staff = small_office(day: start)
  staff.erase([Field.status, :name, :position].map(field => Spot { id: cy, field, day: start }))
  for (title, boss) in [("Cook", lead), ("Porter", cook)] {
    add(edit staff, :position, title, [(:department, office), (:reports_to, boss)], day: start)
  }

  add(edit staff, :person, "Eve", [(:position, porter)], day: start)
  staff.record(change(start, di, :location, :text("Leeds")))
  for made in changes { staff.record(made) }
  staff
}
