// The chart or the outline, with a switch between them.
import ../state/place
import ../state/shown
import ./links { DepartmentLink }
import ./org_chart { OrgChart }
import ./outline { Outline }

var wants_outline: Bool? = none
live is_outline = @wants_outline else (not place.is_wide)

pub view ReportingLines() {
  <div class="row chart-bar">
    if @is_outline {
      <small class="muted">"Drag a position onto its new boss."</small>
    } else {
      for id in shown.active(:department) { <DepartmentLink id={id}/> }
    }
    <div class="segmented end" role="group" aria-label="Show as">
      <button aria-pressed={not @is_outline} on.click={@wants_outline = false}>"Cards"</button>
      <button aria-pressed={@is_outline} on.click={@wants_outline = true}>"Outline"</button>
    </div>
  </div>
  if @is_outline { <Outline/> } else { <OrgChart/> }
}
