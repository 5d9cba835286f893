// A staff directory in which every change has the date that it takes effect.
import icons { Icon }
import widgets/dialog
import widgets/toasts
import widgets/tooltips
import ./state/calendar
import ./state/forms
import ./state/place { Section }
import ./views/amend_form { AmendForm }
import ./views/change_form { ChangeForm }
import ./views/data_menu { SampleNotice }
import ./views/date_bar { DateBar }
import ./views/finder { Finder }
import ./views/import_form { ImportForm }
import ./views/keys
import ./views/toolbar { Toolbar }
import ./views/workspace { Workspace }

view Page() {
  <div class="shell era-{calendar.era.name}" on.keydown={keys.press(event)}>
    <header>
      <a class="brand" href="?"><Icon name={icons.calendar_clock}/>"Staff Directory"</a>
      <nav aria-label="Sections">
        for section in Section.all { <SectionLink section={section}/> }
      </nav>
      <Toolbar/>
    </header>
    <main class="workspace">
      <DateBar/>
      <SampleNotice/>
      <Workspace/>
    </main>
    match forms.open {
      some(:change(start, day)) => <ChangeForm start={start} first_day={day}/>
      some(:amend(what, id, day)) => <AmendForm what={what} id={id} day={day}/>
      some(:staff_list(day)) => <ImportForm first_day={day}/>
      some(:find) => <Finder/>
      none => {}
    }
    <dialog.ConfirmDialog/>
    <toasts.ToastList/>
    <tooltips.Tooltips/>
  </div>
}

view SectionLink(section: Section) {
  <a href={place.section_link(section)} aria-current={if place.section == section { "page" }}>
    match section {
      :chart => <Icon name={icons.network}/>
      :people => <Icon name={icons.users}/>
      :positions => <Icon name={icons.briefcase}/>
      :departments => <Icon name={icons.building}/>
      :changes => <Icon name={icons.calendar_range}/>
    }
    {section.label}
  </a>
}
