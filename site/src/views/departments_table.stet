import extra/data_table { DataTable, column }
import ../reports/names { hue_of }
import ../reports/rows { department_row }
import ../state/calendar
import ../state/shown
import ../state/store
import ./links { ManagerLink, RowLink }

pub view DepartmentsTable() {
  live departments =
    shown.active(:department).map(id => department_row(store.ledger, shown.chart, id, calendar.day))
  live columns = [
    column("name", "Name"),
    column("leader.name", "Led by"),
    column("people", "Staff"),
    column("vacancies", "Vacancies"),
  ]
  live table = data_table.table(
    @departments,
    row => "{row.id}",
    @columns,
    default_sort: "name",
    is_paged: false,
  )

  <DataTable
    table={@table}
    label="Departments"
    empty="There are no departments on this day."
    class="in-pane"
  >
    view cell(row, field) {
      match field {
        "name" => {
          <span class="person">
            <span class="swatch tone-{hue_of(store.ledger, row.id)}"></span>
            <RowLink id={row.id}/>
          </span>
        }
        "leader.name" => <ManagerLink id={row.leader.id} is_acting={row.is_leader_acting}/>
        else => "{@table.cell_text(row, field)}"
      }
    }
  </DataTable>
}
