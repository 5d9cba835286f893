// What takes the chart's place on a day when no position is open.
import icons { Icon }
import ../reports/dates
import ../rules/schema { Kind }
import ../state/calendar
import ../state/forms

pub view EmptyChart() {
  <div class="empty">
    <Icon name={icons.network}/>
    <h2>"There are no positions on {dates.show(calendar.day)}"</h2>
    <p>
      "Add departments, then their positions, then the people who hold them. " "If you mean to enter the past too, date each one from when it really began."
    </p>
    <div class="row">
      for kind in [Kind.department, :position, :person] {
        <button on.click={forms.begin(kind, :add)}>"Add a {kind.name}"</button>
      }
    </div>
    <button class="link" on.click={forms.begin_import()}>"Or bring in a staff list"</button>
  </div>
}
