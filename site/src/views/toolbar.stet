// The buttons at the end of the top bar.
import icons { Icon }
import widgets/menus { Menu, MenuItem }
import widgets/toasts
import ../editing/refusals { explain }
import ../rules/schema { Kind }
import ../state/forms
import ../state/store
import ./data_menu { DataMenu }

pub view Toolbar() {
  <div class="row toolbar">
    <button
      class="icon ghost"
      aria-label="Find"
      data-tip="Find anyone, past or future"
      data-tip-keys="/"
      on.click={forms.show(:find)}
    >
      <Icon name={icons.search}/>
    </button>
    <button
      class="icon ghost"
      aria-label="Undo"
      data-tip="Undo"
      disabled={not store.can_undo}
      on.click={undo()}
    >
      <Icon name={icons.undo_2}/>
    </button>
    <button
      class="icon ghost"
      aria-label="Redo"
      data-tip="Redo"
      disabled={not store.can_redo}
      on.click={redo()}
    >
      <Icon name={icons.redo_2}/>
    </button>
    <Menu>
      view label() { <Icon name={icons.plus}/> "Add" }
      for kind in Kind.all {
        <MenuItem on.click={forms.begin(kind, :add)}>"New {kind.name}"</MenuItem>
      }
    </Menu>
    <DataMenu/>
  </div>
}

// What's undone may be on a day that isn't showing, so these say that it happened.

pub fn undo() {
  store.step_back() catch refusal {
    return toasts.show(explain(refusal, store.ledger), kind: :error)
  }

  toasts.show("The last edit was undone.")
}

pub fn redo() {
  store.step_forward() catch refusal {
    return toasts.show(explain(refusal, store.ledger), kind: :error)
  }

  toasts.show("The edit was made again.")
}
