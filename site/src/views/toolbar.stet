// The buttons at the end of the top bar.
import icons { Icon }
import widgets/menus { Menu, MenuItem }
import ../rules/schema { Kind }
import ../state/forms

pub view Toolbar() {
  <div class="row toolbar">
    <Menu>
      view label() { <Icon name={icons.plus}/> "Add" }
      for kind in Kind.all {
        <MenuItem on.click={forms.begin(kind, :add)}>"New {kind.name}"</MenuItem>
      }
    </Menu>
  </div>
}
