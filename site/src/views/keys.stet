// The page's keyboard shortcuts.
import widgets/shortcuts { Command }
import ../state/commands

type Shortcut = undo | redo

const bindings: List<Command<Shortcut>> = [
  Command { id: :undo, label: "Undo", keys: "mod+z" },
  Command { id: :redo, label: "Redo", keys: "mod+shift+z" },
]

var listener = shortcuts.Listener()

pub fn press(event: KeyEvent) {
  match @listener.press(event, bindings) else return {
    :undo => commands.run(:undo)
    :redo => commands.run(:redo)
  }
}
