// A slider through the whole history, drawn over a graph of the headcount.
import ../reports/dates
import ../reports/ruler
import ../rules/schema { Day }
import ../state/calendar
import ../state/store

pub view DateSlider() {
  live span = ruler.span_of(store.change_days, calendar.today)
  live graph = ruler.graph_path(ruler.headcounts(store.ledger), @span)

  <div class="slider">
    <svg viewBox="0 0 100 100" preserveAspectRatio="none" aria-hidden="true">
      <path class="headcount" d={@graph}/>
    </svg>
    <div aria-hidden="true">
      <span class="caption">"Headcount"</span>
      <span class="planned" style.left="{@span.percent(calendar.today)}%">"Planned"</span>
      for day in store.change_days {
        <span class="tick" style.left="{@span.percent(day)}%"></span>
      }
      for (year, day) in @span.years() key year {
        <span class="year" style.left="{@span.percent(day)}%">"{year}"</span>
      }
    </div>
    <input
      type="range"
      aria-label="Move through time"
      aria-valuetext={dates.show(calendar.day)}
      min={@span.first}
      max={@span.last}
      value={calendar.day.clamp(@span.first, @span.last)}
      on.input={calendar.go_to(Day.of(value) else return)}
    />
  </div>
}
