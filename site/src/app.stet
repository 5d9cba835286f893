// A staff directory in which every change has the date that it takes effect.
import icons { Icon }
import widgets/tooltips
import ./state/calendar
import ./state/place { Section }
import ./views/changes_table { ChangesTable }
import ./views/date_bar { DateBar }
import ./views/departments_table { DepartmentsTable }
import ./views/org_chart { OrgChart }
import ./views/people_table { PeopleTable }
import ./views/positions_table { PositionsTable }

view Page() {
  <div class="shell era-{calendar.era.name}">
    <header>
      <a class="brand" href="?"><Icon name={icons.calendar_clock}/>"Staff Directory"</a>
      <nav aria-label="Sections">
        for section in Section.all { <SectionLink section={section}/> }
      </nav>
    </header>
    <main class="workspace">
      <DateBar/>
      <Listing/>
    </main>
    <tooltips.Tooltips/>
  </div>
}

view SectionLink(section: Section) {
  <a href={place.section_link(section)} aria-current={if place.section == section { "page" }}>
    match section {
      :chart => <Icon name={icons.network}/>
      :people => <Icon name={icons.users}/>
      :positions => <Icon name={icons.briefcase}/>
      :departments => <Icon name={icons.building}/>
      :changes => <Icon name={icons.calendar_range}/>
    }
    {section.label}
  </a>
}

view Listing() {
  <div class="listing">
    match place.section {
      :chart => <OrgChart/>
      :people => <PeopleTable/>
      :positions => <PositionsTable/>
      :departments => <DepartmentsTable/>
      :changes => <ChangesTable/>
    }
  </div>
}
