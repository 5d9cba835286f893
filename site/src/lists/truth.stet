// The check that an import's outcome is as its rows say. A stand-in can make one impossible.
import unicode { name_key }
import ../reports/names { field_text }
import ../rules/directory { Directory }
import ../rules/ledger { Ledger }
import ../rules/managers { manager_of }
import ../rules/org { Org }
import ../rules/schema { Day, Field, Id }
import ./lookup { is_same }
import ./people { Listed }
import ./sheet { Column, Row }
import ./work { Problem }

// Whether this person is on the staff, and each of the row's cells is so.
pub spec fn is_true_of(row: Row, staff: Directory, person: Id, day: Day) -> Bool {
  staff.ledger.is_active(person, day) and every column, cell in row.cells {
    is_so(column, cell, staff.ledger, Org.on(staff, day), person, day)
  }
}

spec fn is_so(column: Column, cell: Str, ledger: Ledger, chart: Org, person: Id, day: Day) -> Bool {
  match column {
    :name => reads_as(cell, ledger, person, :name, day)
    :position => reads_as(cell, ledger, person, :position, day)
    :location => reads_as(cell, ledger, person, :location, day)
    :email => reads_as(cell, ledger, person, :email, day)
    :phone => reads_as(cell, ledger, person, :phone, day)
    :department => match ledger.link(person, :position, day) {
      some(position) => reads_as(cell, ledger, position, :department, day)
      none => cell.is_empty()
    }
    :manager => match manager_of(chart, person) {
      some(boss) => not cell.is_empty()
        and (reads_as(cell, ledger, boss.person, :name, day)
          or reads_as(cell, ledger, boss.person, :email, day))
      none => cell.is_empty()
    }
  }
}

spec fn reads_as(cell: Str, ledger: Ledger, id: Id, field: Field, day: Day) -> Bool {
  name_key(cell) == name_key(field_text(ledger, id, field, day))
}

pub fn untrue_rows(listed: [Listed], staff: Directory, day: Day) -> List<Problem> {
  claim result.is_empty() == every it in listed {
    it.person is some(person) and is_true_of(it.row, staff, person, day)
  }

  chart = Org.on(staff, day)
  var problems = List<Problem>()
  for at, Listed { row, person } in listed {
    invariant problems.is_empty()
      == every it in listed[..at] { it.person is some(id) and is_true_of(it.row, staff, id, day) }

    reason = objection_to(row, staff.ledger, chart, person, day) else continue
    text = "This can't be made true, since {reason}. Look at who stands in for which position."
    problems.push(Problem { rows: [row.number], text })
  }

  problems
}

fn objection_to(row: Row, ledger: Ledger, chart: Org, listed: Id?, day: Day) -> Text? {
  claim (result is none)
    == (listed is some(id)
      and ledger.is_active(id, day)
      and every column, cell in row.cells { is_so(column, cell, ledger, chart, id, day) })

  person = listed else return "it's nobody"
  if not ledger.is_active(person, day) { return "they wouldn't be on the staff" }
  for column, cell in row.cells {
    (source, field) = source_of(column, ledger, chart, person, day)
    if source is none and cell.is_empty() { continue }
    id = source else return "they'd have no {column.name}"
    shown = field_text(ledger, id, field, day)
    is_met = if column is :manager {
      not cell.is_empty()
        and (is_same(cell, shown) or is_same(cell, field_text(ledger, id, :email, day)))
    } else {
      is_same(cell, shown)
    }

    if not is_met { return "their {column.name} would be {shown}" }
  }

  none
}

// Returns the record and the field that a column tells of.
fn source_of(column: Column, ledger: Ledger, chart: Org, person: Id, day: Day) -> (Id?, Field) {
  match column {
    :name => (person, :name)
    :position => (person, :position)
    :department => (ledger.link(person, :position, day), :department)
    :manager => (manager_of(chart, person)?.person, :name)
    :location => (person, :location)
    :email => (person, :email)
    :phone => (person, :phone)
  }
}
