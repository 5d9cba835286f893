import extra/data_table { DataTable, column }
import ../reports/rows { position_row }
import ../state/calendar
import ../state/shown
import ../state/store
import ./links { DepartmentLink, HolderLink, RecordLink, RowLink }

pub view PositionsTable() {
  live positions =
    shown.active(:position).map(id => position_row(store.ledger, shown.chart, id, calendar.day))
  live columns = [
    column("title", "Title"),
    column("person.name", "Held by", also_shows: ["state"]),
    column("department.name", "Department", filter: true),
    column("boss.name", "Reports to"),
    column("state", "Status", filter: true, hidden: true),
  ]
  live table = data_table.table(
    @positions,
    row => "{row.id}",
    @columns,
    default_sort: "title",
    is_paged: false,
  )

  <DataTable
    table={@table}
    label="Positions"
    empty="There are no positions on this day."
    class="in-pane"
  >
    view cell(row, field) {
      match field {
        "title" => <RowLink id={row.id}/>
        "person.name" => <HolderLink id={row.person.id} is_vacant={row.is_vacant}/>
        "department.name" => <DepartmentLink id={row.department.id}/>
        "boss.name" => <RecordLink id={row.boss.id}/>
        else => "{@table.cell_text(row, field)}"
      }
    }
  </DataTable>
}
