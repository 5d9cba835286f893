// One day's staff, as a list to hand to someone.
import unicode { name_key }
import extra/text_order
import ../reports/names { field_text, name_of }
import ../reports/rows { person_row }
import ../rules/directory { Directory }
import ../rules/org { Org }
import ../rules/schema { Day }
import ./sheet

pub fn staff_list(staff: Directory, day: Day) -> Text {
  (ledger, chart) = (staff.ledger, Org.on(staff, day))
  var people = ledger.active(:person, day), namesakes = Map<Text, Int>()
  text_order.sort_by(edit people, id => name_of(ledger, id, day))
  for id in people {
    namesakes.get_or_insert(name_key(name_of(ledger, id, day)), 0) += 1
  }

  var rows = List<List<Text>>()
  for id in people {
    row = person_row(ledger, chart, id, day)
    var manager = copy row.manager.name
    if row.manager.id is some(boss) and namesakes[name_key(manager)] > 1 {
      email = field_text(ledger, boss, :email, day)
      if not email.is_empty() { manager = email }
    }

    phone = field_text(ledger, id, :phone, day)
    rows.push([
      row.name,
      row.position.name,
      row.department.name,
      manager,
      row.location,
      row.email,
      phone,
    ])
  }

  sheet.write(rows)
}
