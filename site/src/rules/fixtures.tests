// A small organization for tests. It all starts on one day.
//
//     Chief (Ada) ← Head (Bo) ← Lead (Cy) ← Clerk (Di)
import ./directory { Change, Directory, NewValue }
import ./schema { Day, Field, Id, Kind, Value }

pub const office: Id = 0
pub const chief: Id = 1
pub const head: Id = 2
pub const lead: Id = 3
pub const clerk: Id = 4
pub const ada: Id = 5
pub const bo: Id = 6
pub const cy: Id = 7
pub const di: Id = 8

// An office that has these adds them next, in this order. So a name has one number in every test.
pub const cook: Id = 9
pub const porter: Id = 10
pub const eve: Id = 11

pub fn change(day: Day, id: Id, field: Field, value: Value, note: Str = "") -> Change {
  Change { day, values: Map.of_pairs([((id, field), NewValue { value, note })]) }
}

pub fn temporary(
  day: Day,
  until: Day,
  id: Id,
  field: Field,
  value: Value,
  note: Str = "",
) -> Change {
  Change { day, values: Map.of_pairs([((id, field), NewValue { value, until, note })]) }
}

// Gives a change one more lasting value.
pub fn include(edit made: Change, id: Id, field: Field, value: Value, note: Str = "") {
  made.values[(id, field)] = NewValue { value, note }
}

pub fn add(edit staff: Directory, kind: Kind, name: Str, links: [(Field, Id)], day: Day = 0) {
  id = staff.next_id()
  var start = Change { day, adds: [kind] }
  include(edit start, id, :status, :active)
  include(edit start, id, :name, :text(name))
  for (field, target) in links { include(edit start, id, field, :link(target)) }
  staff.record(start)
}

pub fn small_office(day: Day = 0) -> Directory {
  var staff = Directory()
  add(edit staff, :department, "Office", [], day: day)
  add(edit staff, :position, "Chief", [(:department, office)], day: day)
  for (title, boss) in [("Head", chief), ("Lead", head), ("Clerk", lead)] {
    add(edit staff, :position, title, [(:department, office), (:reports_to, boss)], day: day)
  }

  for (name, position) in [("Ada", chief), ("Bo", head), ("Cy", lead), ("Di", clerk)] {
    add(edit staff, :person, name, [(:position, position)], day: day)
  }

  staff
}

// What happens to Di after she joins. There are few days, so that changes often meet. Her leavings
// and returns come in any order, as they can once some have been moved or removed.
pub type CareerDay = Int where 1 <= it <= 6
pub type Stay = Int where 1 <= it <= 3
pub type Turn = leave | rejoin | relocate(Stay?)
pub type Career = List<(CareerDay, Turn)> where it.size <= 10

pub const career_end: Day = 10

pub fn career_days() -> List<Day> { List.filled_by(career_end + 1, day => Day(day)) }

// Each of her moves is to a place of its own.
pub fn with_career(career: Career) -> Directory {
  var staff = small_office()
  for number, (day, turn) in career {
    place = Value.text("Room {number}")
    staff.record(match turn {
      :leave => change(day, di, :status, :ended)
      :rejoin => change(day, di, :status, :active)
      :relocate(none) => change(day, di, :location, place)
      :relocate(some(stay)) => temporary(day, day + stay, di, :location, place)
    })
  }

  staff
}
