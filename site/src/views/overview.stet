// What the side pane shows while no record is open: the day at a glance.
import ../reports/history { Event }
import ../rules/managers { in_charge }
import ../rules/schema { Id }
import ../state/calendar
import ../state/shown
import ../state/store
import ./links { DayButton, RecordLink }

const most_upcoming = 5

pub view Overview() {
  live vacancies = shown.chart.vacancies()
  live current = store.events.filter(event => event.day == calendar.day)
  live upcoming = store.events.filter(event => event.day > calendar.day)

  <aside class="side-pane" aria-label="This day at a glance">
    <dl class="figures">
      <div><dt>"Staff"</dt><dd>"{shown.active(:person).size}"</dd></div>
      <div><dt>"Positions"</dt><dd>"{shown.chart.seats.size}"</dd></div>
      <div><dt>"Vacant"</dt><dd>"{@vacancies.size}"</dd></div>
    </dl>
    if not @current.is_empty() {
      <section class="current">
        <h3>"Takes effect this day"</h3>
        <EventList events={@current}/>
      </section>
    }
    if not @vacancies.is_empty() {
      <section class="vacancies">
        <h3>"Vacancies"</h3>
        <ul class="list">
          for id in @vacancies {
            <li><div><RecordLink id={id}/><small><Cover position={id}/></small></div></li>
          }
        </ul>
      </section>
    }
    <section class="upcoming">
      <h3>"Coming next"</h3>
      <EventList events={@upcoming[..min(most_upcoming, @upcoming.size)]}/>
      if @upcoming.is_empty() { <p class="muted">"Nothing is recorded after this day."</p> }
      if @upcoming.size > most_upcoming {
        <a href="?view=changes">"and {@upcoming.size - most_upcoming} more"</a>
      }
    </section>
  </aside>
}

// Says who acts for a vacant position, and why it's them.
pub view Cover(position: Id) {
  seat = shown.chart.seats.get(position) else return

  if in_charge(shown.chart, position) is some(person) {
    <RecordLink id={person}/>
    if seat.stand_in == person {
      " acts as the named stand-in"
    } else {
      " acts as the next manager up"
    }
  } else {
    "Nobody is acting"
  }
}

view EventList(events: [Event]) {
  <ul class="list">
    for event in events key (event.id, event.day) {
      <li>
        <div><RecordLink id={event.id}/><small>{event.summary()}</small></div>
        if event.day != calendar.day { <DayButton day={event.day}/> }
      </li>
    }
  </ul>
}
