// The rows of the lists, for one day. Each has its texts, to sort and search by, and ids for links.
import fields
import ../rules/ledger { Ledger }
import ../rules/managers { manager_of }
import ../rules/org { Org }
import ../rules/schema { Day, Id }
import ./names { field_text, name_of }

pub data Named { id: Id? = none, name: Text = "" }

fn named(ledger: Ledger, id: Id?, day: Day) -> Named {
  Named { id, name: name_of(ledger, id else return Named {}, day) }
}

pub data PersonRow {
  id: Id,
  name: Text,
  position: Named,
  department: Named,
  manager: Named,
  is_manager_acting: Bool,
  location: Text,
  email: Text,
}

pub PersonRow is fields.Fields

pub fn person_row(ledger: Ledger, org: Org, id: Id, day: Day) -> PersonRow {
  position = ledger.link(id, :position, day)
  department = if position is some(held) { ledger.link(held, :department, day) } else { none }
  manager = manager_of(org, id)
  PersonRow {
    id,
    name: name_of(ledger, id, day),
    position: named(ledger, position, day),
    department: named(ledger, department, day),
    manager: named(ledger, manager?.person, day),
    is_manager_acting: manager?.is_acting else false,
    location: field_text(ledger, id, :location, day),
    email: field_text(ledger, id, :email, day),
  }
}
