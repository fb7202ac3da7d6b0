// One list gives both the keys that work and the help that names them.
import widgets/shortcuts
import ../rules/spot { Turn }

pub type Command = turn(Turn) | undo | redo | restart | hint

pub const commands: List<shortcuts.Command<Command>> = [
  shortcuts.Command { id: :turn(:left), label: "Turn left", keys: "left" },
  shortcuts.Command { id: :turn(:right), label: "Turn right", keys: "right" },
  shortcuts.Command { id: :undo, label: "Undo", keys: "z" },
  shortcuts.Command { id: :redo, label: "Redo", keys: "y" },
  shortcuts.Command { id: :restart, label: "Restart", keys: "r" },
  shortcuts.Command { id: :hint, label: "Hint", keys: "h" },
]
