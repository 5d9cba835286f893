// Pieces that the dialogs share.
import time
import ../reports/dates
import ../rules/schema { Day }
import ../state/calendar

pub view DayField(label: Str, edit date: time.Date?, is_fixed: Bool = false) {
  <label class="half">
    {label}
    <input
      type="date"
      aria-label={label}
      required
      disabled={is_fixed}
      min={dates.earliest}
      max={dates.latest}
      value={edit @date}
    />
    <small class="timing">
      match dates.entered(@date) {
        none => "Enter a date."
        some(day) if day < calendar.today => "Backdated: {dates.distance(day, calendar.today)}"
        some(day) if day > calendar.today => "Planned: {dates.distance(day, calendar.today)}"
        some(_) => "Today"
      }
    </small>
  </label>
}

pub view OptionalDayField(label: Str, edit day: Day?) {
  var date: time.Date? = none

  <label>
    {label}
    <input
      type="date"
      min={dates.earliest}
      max={dates.latest}
      value={edit @date}
      on.input={@day = dates.entered(@date)}
    />
  </label>
}

pub view Problem(text: Text?) {
  if text is some(problem) { <p class="alert danger problem" role="alert">{problem}</p> }
}
