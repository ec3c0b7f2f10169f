// The page's keyboard shortcuts.
import widgets/shortcuts { Command }
import ../state/office

type Shortcut = undo | redo

const commands: List<Command<Shortcut>> = [
  Command { id: :undo, label: "Undo", keys: "mod+z" },
  Command { id: :redo, label: "Redo", keys: "mod+shift+z" },
]

var listener = shortcuts.Listener()

pub fn press(event: KeyEvent) {
  match @listener.press(event, commands) else return {
    :undo => office.step_back()
    :redo => office.step_forward()
  }
}
