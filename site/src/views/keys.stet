// The keyboard shortcuts.
import widgets/shortcuts { Command, Listener }
import ../state/calendar
import ../state/forms
import ../state/store
import ./toolbar

type Shortcut = find | previous | next | today | undo | redo

const commands = [
  Command { id: Shortcut.find, label: "Find", keys: "/" },
  Command { id: Shortcut.previous, label: "Previous change", keys: "[" },
  Command { id: Shortcut.next, label: "Next change", keys: "]" },
  Command { id: Shortcut.today, label: "Today", keys: "t" },
  Command { id: Shortcut.undo, label: "Undo", keys: "mod+z" },
  Command { id: Shortcut.redo, label: "Redo", keys: "mod+shift+z" },
]

var listener = Listener()

pub fn press(key: KeyEvent) {
  match @listener.press(key, commands) else return {
    :find => forms.show(:find)
    :previous => calendar.go_to(calendar.previous_change else return)
    :next => calendar.go_to(calendar.next_change else return)
    :today => calendar.go_to(calendar.today)
    :undo => if store.can_undo { toolbar.undo() }
    :redo => if store.can_redo { toolbar.redo() }
  }
}
