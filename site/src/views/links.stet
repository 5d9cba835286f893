// Links that open a record in the detail pane.
import ../reports/dates
import ../reports/names
import ../rules/schema { Day, Id }
import ../state/calendar
import ../state/place
import ../state/shown
import ../state/store

pub view RecordLink(id: Id?) {
  if id is some(record) {
    <a href={place.record_link(record)}>{shown.name(record)}</a>
  } else {
    <span class="muted">"—"</span>
  }
}

// The link in a table's first column, which covers its whole row.
pub view RowLink(id: Id) {
  <a class="row-link" href={place.record_link(id)} aria-current={if place.open == id { "true" }}>
    {shown.name(id)}
  </a>
}

pub view ManagerLink(id: Id?, is_acting: Bool) {
  <span class.marked={is_acting}>
    <RecordLink id={id}/>
    if is_acting and id is not none { " " <span class="badge warning">"acting"</span> }
  </span>
}

pub view HolderLink(id: Id?, is_vacant: Bool) {
  <span class.marked={is_vacant}>
    if is_vacant { <span class="badge warning">"Vacant"</span> " " }
    if id is not none {
      <RecordLink id={id}/>
      if is_vacant { <span class="muted">" acts"</span> }
    }
  </span>
}

pub view DepartmentLink(id: Id?) {
  if id is some(department) {
    <a class="badge hue-{names.hue_of(store.ledger, id)}" href={place.record_link(department)}>
      {shown.name(department)}
    </a>
  } else {
    <span class="muted">"—"</span>
  }
}

// A date that takes the page to that day.
pub view DayButton(day: Day) {
  <button type="button" class="link" data-tip="Show this day" on.click={calendar.go_to(day)}>
    {dates.show(day)}
  </button>
}
