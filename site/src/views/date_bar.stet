// The date control, which chooses the day that everything else shows.
import locale
import time
import ../reports/dates
import ../state/calendar

pub view DateBar() {
  <section class="date-bar" aria-label="Date">
    <div class="date-row">
      <h1>{locale.date(dates.date_of(calendar.day), :long)}</h1>
      <span class="era">{dates.distance(calendar.day, calendar.today)}</span>
      <div class="date-controls">
        <DateField/>
        <button disabled={calendar.era is :present} on.click={calendar.go_to(calendar.today)}>
          "Today"
        </button>
      </div>
    </div>
  </section>
}

// The field has a var of its own, since it holds half-typed dates that the page shouldn't go to.
view DateField() {
  var typed: time.Date? = dates.date_of(calendar.day)

  task follow_the_page {
    restart on calendar.day

    @typed = dates.date_of(calendar.day)
  }

  <input
    type="date"
    aria-label="Day to show"
    min={dates.earliest}
    max={dates.latest}
    value={edit @typed}
    on.input={if dates.entered(@typed) is some(day) { calendar.go_to(day) }}
    on.blur={@typed = dates.date_of(calendar.day)}
  />
}
