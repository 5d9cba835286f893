import avatar { Avatar }
import extra/data_table { DataTable, column }
import ../reports/rows { person_row }
import ../state/calendar
import ../state/shown
import ../state/store
import ./links { DepartmentLink, ManagerLink, RecordLink, RowLink }

pub view PeopleTable() {
  live people =
    shown.active(:person).map(id => person_row(store.ledger, shown.chart, id, calendar.day))
  live columns = [
    column("name", "Name"),
    column("position.name", "Position"),
    column("department.name", "Department", filter: true),
    column("manager.name", "Manager"),
    column("location", "Location", filter: true),
    column("email", "Email", hidden: true),
  ]
  live table =
    data_table.table(@people, row => "{row.id}", @columns, default_sort: "name", is_paged: false)

  <DataTable
    table={@table}
    label="People"
    empty="Nobody is on the staff on this day."
    class="in-pane"
  >
    view cell(row, field) {
      match field {
        "name" => <span class="person"><Avatar name={row.name}/><RowLink id={row.id}/></span>
        "position.name" => <RecordLink id={row.position.id}/>
        "department.name" => <DepartmentLink id={row.department.id}/>
        "manager.name" => <ManagerLink id={row.manager.id} is_acting={row.is_manager_acting}/>
        else => "{@table.cell_text(row, field)}"
      }
    }
  </DataTable>
}
