// The current list, with the side pane beside it. On a narrow screen, an open record takes the
// list's place.
import extra/panes { Pane, Panes }
import ../state/place
import ../state/shown
import ./changes_table { ChangesTable }
import ./departments_table { DepartmentsTable }
import ./detail { Detail }
import ./empty_chart { EmptyChart }
import ./overview { Overview }
import ./people_table { PeopleTable }
import ./positions_table { PositionsTable }
import ./reporting_lines { ReportingLines }

const two_panes = [
  Pane { label: "List", least: 420 },
  Pane { label: "Details", size: 380, least: 300 },
]

pub view Workspace() {
  if place.is_wide {
    <div class="beside">
      <Panes panes={two_panes}>
        view pane(index) {
          if index == 0 { <Listing/> } else { <SidePane/> }
        }
      </Panes>
    </div>
  } else if place.open is not none {
    <SidePane/>
  } else {
    <Listing/>
    if place.section is :chart { <Overview/> }
  }
}

view SidePane() {
  if place.open is some(id) { <Detail id={id} key={id}/> } else { <Overview/> }
}

view Listing() {
  <div class="listing">
    match place.section {
      :chart if shown.chart.seats.is_empty() => <EmptyChart/>
      :chart => <ReportingLines/>
      :people => <PeopleTable/>
      :positions => <PositionsTable/>
      :departments => <DepartmentsTable/>
      :changes => <ChangesTable/>
    }
  </div>
}
