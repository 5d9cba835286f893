// The rows of the lists, for one day. Each has its texts, to sort and search by, and ids for links.
import fields
import ../rules/ledger { Ledger }
import ../rules/managers { in_charge, manager_of }
import ../rules/org { Org }
import ../rules/schema { Day, Id }
import ./names { field_text, name_of }

pub data Named { id: Id? = none, name: Text = "" }

fn named(ledger: Ledger, id: Id?, day: Day) -> Named {
  Named { id, name: name_of(ledger, id else return Named {}, day) }
}

pub data PersonRow {
  id: Id,
  name: Text,
  position: Named,
  department: Named,
  manager: Named,
  is_manager_acting: Bool,
  location: Text,
  email: Text,
}

pub PersonRow is fields.Fields

pub fn person_row(ledger: Ledger, org: Org, id: Id, day: Day) -> PersonRow {
  claim result.manager.id == manager_of(org, id)?.person
  claim result.is_manager_acting == (manager_of(org, id) is some(found) and found.is_acting)

  position = ledger.link(id, :position, day)
  department = if position is some(held) { ledger.link(held, :department, day) } else { none }
  manager = manager_of(org, id)
  PersonRow {
    id,
    name: name_of(ledger, id, day),
    position: named(ledger, position, day),
    department: named(ledger, department, day),
    manager: named(ledger, manager?.person, day),
    is_manager_acting: manager?.is_acting else false,
    location: field_text(ledger, id, :location, day),
    email: field_text(ledger, id, :email, day),
  }
}

pub data PositionRow {
  id: Id,
  title: Text,
  state: Text,
  person: Named,  // This is the holder, or whoever acts while it's vacant.
  is_vacant: Bool,
  department: Named,
  boss: Named,
}

pub PositionRow is fields.Fields

pub fn position_row(ledger: Ledger, org: Org, id: Id, day: Day) -> PositionRow {
  claim result.person.id == in_charge(org, id)
  claim if org.seats.get(id) is some(seat) { result.is_vacant == (seat.holder is none) }

  is_vacant = org.holder(id) is none
  PositionRow {
    id,
    title: name_of(ledger, id, day),
    state: if is_vacant { "Vacant" } else { "Filled" },
    person: named(ledger, in_charge(org, id), day),
    is_vacant,
    department: named(ledger, ledger.link(id, :department, day), day),
    boss: named(ledger, ledger.link(id, :reports_to, day), day),
  }
}

pub data DepartmentRow {
  id: Id,
  name: Text,
  leader: Named,
  is_leader_acting: Bool,
  people: Int,
  vacancies: Int,
}

pub DepartmentRow is fields.Fields

// Returns a department's open positions, from the top down. The first of them leads it.
pub fn positions_in(ledger: Ledger, org: Org, department: Id, day: Day) -> List<Id> {
  claim every id: Id {
    result.has(id) == (org.seats.has(id) and ledger.link(id, :department, day) == department)
  }

  // The first is the highest, or the first added if there's a tie.
  claim every id in result {
    (top, level) = (org.seats[result[0]].level, org.seats[id].level)
    top < level or (top == level and result[0] <= id)
  }

  found = org.seats.keys().filter(id => ledger.link(id, :department, day) == department)
  found.sorted_by(id => (org.seats[id].level, id))
}

pub fn department_row(ledger: Ledger, org: Org, id: Id, day: Day) -> DepartmentRow {
  positions = positions_in(ledger, org, id, day)
  vacancies = positions.count(position => org.holder(position) is none)
  top = positions.first().map(position => position_row(ledger, org, position, day))
  DepartmentRow {
    id,
    name: name_of(ledger, id, day),
    leader: top?.person else Named {},
    is_leader_acting: top?.is_vacant else false,
    people: positions.size - vacancies,
    vacancies,
  }
}
