// The reporting lines as a tree that folds, for small screens and large organizations.
import router
import extra/tree_view
import extra/tree_view/movable { Movable, Move }
import extra/viewers/trees
import ../editing/draft { Draft }
import ../reports/rows { position_row }
import ../rules/schema { Id }
import ../state/calendar
import ../state/forms
import ../state/place
import ../state/shown
import ../state/store

pub view Outline() {
  live content = trees.from_records(
    shown.active(:position),
    id => item_for(id),
    id => shown.link(id, :reports_to).map(boss => "{boss}"),
  )
  live selected = place.open.map(id => "{id}")
  live tree = tree_view.tree(
    @content,
    selected: @selected,
    selects_branches: true,
    on.select: router.push(place.record_link(id_of(value))),
  )

  <Movable
    tree={@tree}
    label="Reporting lines"
    into_leaves
    class="outline"
    on.move={propose(value)}
  />
}

fn item_for(id: Id) -> trees.Item {
  row = position_row(store.ledger, shown.chart, id, calendar.day)
  detail: Text = match (row.is_vacant, row.person.id) {
    (false, _) => row.person.name
    (true, some(_)) => "Acting: {row.person.name}"
    (true, none) => "Vacant"
  }

  trees.Item { id: "{id}", label: row.title, detail, starts_open: true }
}

fn id_of(text: Str) -> Id { Id(text.to_int() else panic("an item's id is a number")) }

// A drag only fills in the form, since the change still needs its effective date.
fn propose(move: Move) {
  (id, boss) = (id_of(move.id), move.parent.map(parent => id_of(parent)))
  if boss == shown.link(id, :reports_to) { return }
  var start = Draft { kind: :position, intent: :change(id) }
  start.pick(:reports_to, boss)
  forms.show(:change(start, calendar.day))
}
