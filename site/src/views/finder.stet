// A search for any record, including those that have ended or haven't started.
import router
import widgets/shortcuts { Command, Palette }
import ../reports/standing { standing_of }
import ../rules/schema { Id, Kind }
import ../state/calendar
import ../state/forms
import ../state/place
import ../state/shown
import ../state/store

pub view Finder() {
  live records =
    Kind.all.flat_map(kind => store.ledger.ids(kind).filter_map(id => entry_for(kind, id)))

  <Palette
    commands={@records}
    on.run={router.push(place.record_link(value))}
    on.close={forms.close()}
  />
}

fn entry_for(kind: Kind, id: Id) -> Command<Id>? {
  if store.ledger.start_of(id) is none { return none }
  is_active = store.ledger.is_active(id, calendar.day)
  about: Text = if is_active { kind.name } else { standing_of(store.ledger, id, calendar.day) }
  Command { id, label: "{shown.name(id)} · {about}" }
}
