// A record's past and plans, with the latest first.
import icons { Icon }
import widgets/menus { Menu, MenuItem }
import ../editing/amendment { Amendment }
import ../editing/draft { Draft }
import ../reports/dates
import ../reports/history { Event, events_of }
import ../reports/standing { tenures_of }
import ../rules/schema { Id }
import ../state/calendar
import ../state/forms
import ../state/store
import ./links { DayButton, RecordLink }

// A marker shows where the chosen day falls among the events.
pub view RecordHistory(id: Id) {
  live events = events_of(store.ledger, id).reversed()

  <section>
    <h3>"History"</h3>
    <ol class="history" tabindex="-1">
      for step in @events if step.day > calendar.day key step.day { <EventItem step={step}/> }
      <li class="marker">"Showing {dates.show(calendar.day)}"</li>
      for step in @events if step.day <= calendar.day key step.day { <EventItem step={step}/> }
    </ol>
  </section>
}

view EventItem(step: Event) {
  <li class="event" class.later={step.day > calendar.day}>
    <div class="when">
      <DayButton day={step.day}/>
      if step.day > calendar.today { <span class="badge">"planned"</span> }
      <EventMenu step={step}/>
    </div>
    for index, line in step.lines key index {
      <p class="what">{line.text}</p>
      if not line.detail.is_empty() { <small class="detail">{line.detail}</small> }
    }
    if not step.note.is_empty() { <small class="note">{step.note}</small> }
  </li>
}

view EventMenu(step: Event) {
  (id, day) = (step.id, step.day)
  kind = store.ledger.kind(id) else return

  <Menu class="icon ghost small amend" aria-label="Amend the change of {dates.show(day)}">
    view label() { <Icon name={icons.pencil}/> }
    <MenuItem on.click={forms.show(:change(Draft { kind, intent: :correct(id) }, day))}>
      "Correct the details"
    </MenuItem>
    for what in Amendment.all if step.lines.any(line => what.suits(store.ledger, line)) {
      <MenuItem on.click={forms.show(:amend(what, id, day))}>{what.title}</MenuItem>
    }
  </Menu>
}

pub view Holders(position: Id) {
  live tenures = tenures_of(store.ledger, position).reversed()

  if @tenures.is_empty() { return }
  <section class="holders">
    <h3>"Holders through time"</h3>
    <ul class="list">
      for tenure in @tenures key tenure.from {
        <li>
          <div>
            <RecordLink id={tenure.person}/>
            <small>
              match tenure.through {
                some(last) => "{dates.show(tenure.from)} to {dates.show(last)}"
                none => "From {dates.show(tenure.from)}"
              }
            </small>
          </div>
        </li>
      }
    </ul>
  </section>
}
