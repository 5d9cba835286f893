// The side pane for one record: how it stands on the day that's shown, and its whole history.
import avatar { Avatar }
import icons { Icon }
import ../reports/standing { standing_of }
import ../rules/schema { Id, Kind }
import ../state/calendar
import ../state/forms
import ../state/place
import ../state/shown
import ../state/store
import ./facts { DepartmentFacts, PersonFacts, PositionFacts }
import ./record_history { Holders, RecordHistory }

pub view Detail(id: Id) {
  kind = store.ledger.kind(id) else return

  <aside class="side-pane" aria-label="Details">
    <header>
      match kind {
        :person => <Avatar name={shown.name(id)} class="emblem"/>
        :position => <span class="emblem plain-emblem"><Icon name={icons.briefcase}/></span>
        :department => <span class="emblem plain-emblem"><Icon name={icons.building}/></span>
      }
      <hgroup>
        <h2>{shown.name(id)}</h2>
        <p class="standing">{standing_of(store.ledger, id, calendar.day)}</p>
      </hgroup>
      <a
        class="button icon ghost"
        aria-label="Close details"
        href={place.section_link(place.section)}
      >
        <Icon name={icons.x}/>
      </a>
    </header>
    <Actions id={id} kind={kind}/>
    if store.ledger.is_active(id, calendar.day) {
      match kind {
        :person => <PersonFacts id={id}/>
        :position => <PositionFacts id={id}/>
        :department => <DepartmentFacts id={id}/>
      }
    }
    if kind is :position { <Holders position={id}/> }
    <RecordHistory id={id}/>
  </aside>
}

view Actions(id: Id, kind: Kind) {
  <div class="row">
    match store.ledger.value(id, :status, calendar.day) {
      :active => {
        <button class="primary" on.click={forms.begin(kind, :change(id))}>"Record a change"</button>
        <button on.click={forms.begin(kind, :end(id))}>
          if kind is :person { "Record leaving" } else { "Close {kind.name}" }
        </button>
      }
      :ended => {
        <button on.click={forms.begin(kind, :restore(id))}>
          if kind is :person { "Record a return" } else { "Reopen {kind.name}" }
        </button>
      }
      else => {
        <button on.click={calendar.go_to(store.ledger.start_of(id) else return)}>
          "Go to the first day"
        </button>
      }
    }
  </div>
}
