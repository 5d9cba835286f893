// The date control, which chooses the day that everything else shows.
import icons { Icon }
import locale
import time
import ../reports/dates
import ../rules/schema { Day }
import ../state/calendar
import ../state/store
import ./date_slider { DateSlider }

pub view DateBar() {
  <section class="date-bar" aria-label="Date">
    <div class="date-row">
      <h1>{locale.date(dates.date_of(calendar.day), :long)}</h1>
      <span class="era">{dates.distance(calendar.day, calendar.today)}</span>
      <div class="date-controls">
        <PlayButton/>
        <StepButton label="Previous change" keys="[" target={calendar.previous_change}>
          <Icon name={icons.chevron_left}/>
        </StepButton>
        <DateField/>
        <StepButton label="Next change" keys="]" target={calendar.next_change}>
          <Icon name={icons.chevron_right}/>
        </StepButton>
        <button disabled={calendar.era is :present} on.click={calendar.go_to(calendar.today)}>
          "Today"
        </button>
      </div>
    </div>
    <DateSlider/>
  </section>
}

view PlayButton() {
  live label = if calendar.is_playing { "Pause" } else { "Play the history" }

  <button
    class="icon ghost"
    aria-label={@label}
    data-tip={@label}
    disabled={store.change_days.is_empty()}
    on.click={if calendar.is_playing { calendar.pause() } else { calendar.play() }}
  >
    if calendar.is_playing { <Icon name={icons.pause}/> } else { <Icon name={icons.play}/> }
  </button>
}

view StepButton(label: Str, keys: Str, target: Day?, children: view()) {
  <button
    class="icon ghost"
    aria-label={label}
    data-tip={label}
    data-tip-keys={keys}
    disabled={target is none}
    on.click={calendar.go_to(target else return)}
  >
    children()
  </button>
}

// The field has a var of its own, since it holds half-typed dates that the page shouldn't go to.
view DateField() {
  var typed: time.Date? = dates.date_of(calendar.day)

  task follow_the_page {
    restart on calendar.day

    @typed = dates.date_of(calendar.day)
  }

  <input
    type="date"
    aria-label="Day to show"
    min={dates.earliest}
    max={dates.latest}
    value={edit @typed}
    on.input={if dates.entered(@typed) is some(day) { calendar.go_to(day) }}
    on.focus={calendar.pause()}
    on.blur={@typed = dates.date_of(calendar.day)}
  />
}
