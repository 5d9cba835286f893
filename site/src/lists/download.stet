// One day's staff, as a list to hand to someone.
import extra/text_order
import ../reports/names { field_text, name_of }
import ../reports/rows { person_row }
import ../rules/directory { Directory }
import ../rules/org { Org }
import ../rules/schema { Day }
import ./lookup { Lookup }
import ./sheet

pub fn staff_list(staff: Directory, day: Day) -> Text {
  (ledger, chart) = (staff.ledger, Org.on(staff, day))
  var people = ledger.active(:person, day)
  text_order.sort_by(edit people, id => name_of(ledger, id, day))
  by_name = Lookup(ledger, people, :name, day)

  var rows = List<List<Text>>()
  for id in people {
    row = person_row(ledger, chart, id, day)
    var manager = copy row.manager.name
    if row.manager.id is some(boss) and by_name.all(manager).size > 1 {
      email = field_text(ledger, boss, :email, day)
      if not email.is_empty() { manager = email }
    }

    phone = field_text(ledger, id, :phone, day)
    rows.push([
      row.name,
      row.position.name,
      row.department.name,
      manager,
      row.location,
      row.email,
      phone,
    ])
  }

  sheet.write(rows)
}
