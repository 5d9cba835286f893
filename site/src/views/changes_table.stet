// Every change that has been recorded, and whether it has taken effect by the day that's shown.
import fields
import time
import extra/data_table { DataTable, column }
import ../reports/dates
import ../reports/history { Event }
import ../rules/schema { Day, Id }
import ../state/calendar
import ../state/shown
import ../state/store
import ./links { DayButton, RowLink }

data ChangeRow { id: Id, date: time.Date, name: Text, change: Text, note: Text, timing: Text }
ChangeRow is fields.Fields

fn change_row(event: Event) -> ChangeRow {
  ChangeRow {
    id: event.id,
    date: dates.date_of(event.day),
    name: shown.name(event.id),
    change: event.summary(),
    note: event.note,
    timing: timing(event.day),
  }
}

fn timing(day: Day) -> Str {
  if day < calendar.day { "Earlier" } else if day > calendar.day { "To come" } else { "This day" }
}

pub view ChangesTable() {
  live changes = store.events.map(event => change_row(event))
  live columns = [
    column("name", "Record", width: 190),
    column("date", "Takes effect", width: 130),
    column("change", "Change", sortable: false, cell_class: "wrap", also_shows: ["note"]),
    column("timing", "Timing", sortable: false, filter: true, width: 110),
  ]
  live table = data_table.table(
    @changes,
    row => "{row.id} {row.date}",
    @columns,
    default_sort: "-date",
    is_paged: false,
  )

  <DataTable table={@table} label="Changes" empty="Nothing has been recorded yet." class="in-pane">
    view cell(row, field) {
      day = row.date.day_number()
      match field {
        "name" => <RowLink id={row.id}/>
        "date" => <DayButton day={day}/>
        "change" => <div>
          {row.change} if not row.note.is_empty() { <small class="note">{row.note}</small> }
        </div>
        else => <span
          class="status"
          class.success={day == calendar.day}
          class.warning={day > calendar.day}
        >
          {row.timing}
        </span>
      }
    }
  </DataTable>
}
