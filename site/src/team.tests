// An office for page tests, from January 1, 2026. Every position is in Office, and Di is in Leeds.
//
//     Chief (Ada) ← Head (Bo) ← Lead (vacant) ← Clerk (Di)
//                                             ← Cook (vacant) ← Porter (Eve)
import ./helpers { day }
import ./rules/directory { Change, Directory }
import ./rules/fixtures { add, change, chief, clerk, head, lead, office }
import ./rules/schema { Id }

pub const cook: Id = 5
pub const porter: Id = 6
pub const ada: Id = 7
pub const bo: Id = 8
pub const di: Id = 9
pub const eve: Id = 10

pub fn team_after(changes: [Change]) -> Directory {
  var staff = Directory()
  start = day("2026-01-01")
  add(edit staff, :department, "Office", [], day: start)
  add(edit staff, :position, "Chief", [(:department, office)], day: start)
  lines = [("Head", chief), ("Lead", head), ("Clerk", lead), ("Cook", lead), ("Porter", cook)]
  for (title, boss) in lines {
    add(edit staff, :position, title, [(:department, office), (:reports_to, boss)], day: start)
  }

  for (name, position) in [("Ada", chief), ("Bo", head), ("Di", clerk), ("Eve", porter)] {
    add(edit staff, :person, name, [(:position, position)], day: start)
  }

  staff.record(change(start, di, :location, :text("Leeds")))
  for made in changes { staff.record(made) }
  staff
}
