// The keyboard's commands.
import widgets/shortcuts { Command }
import ./editor
import ./forecast
import ./game

pub type Move = step(across: Int, down: Int) | advance | undo | redo | mirror | toggle_map

pub const map_key = "m"
pub const mirror_key = "r"

// These work only while the toaster has the focus, since other controls need the same keys.
pub const at_toaster: List<Command<Move>> = [
  Command { id: :step(0, -1), label: "Lead the wire up", keys: "up" },
  Command { id: :step(0, 1), label: "Down", keys: "down" },
  Command { id: :step(-1, 0), label: "Left", keys: "left" },
  Command { id: :step(1, 0), label: "Right", keys: "right" },
  Command { id: :step(-1, -1), label: "Up and left", keys: "q" },
  Command { id: :step(1, -1), label: "Up and right", keys: "w" },
  Command { id: :step(-1, 1), label: "Down and left", keys: "a" },
  Command { id: :step(1, 1), label: "Down and right", keys: "s" },
  Command { id: :advance, label: "Toast, skip or rewire", keys: "enter" },
]

pub const anywhere: List<Command<Move>> = [
  Command { id: :undo, label: "Undo", keys: "mod+z" },
  Command { id: :redo, label: "Redo", keys: "mod+shift+z" },
  Command { id: :mirror, label: "Mirror, for Marge and Biscuit", keys: mirror_key },
  Command { id: :toggle_map, label: "Drying map on or off", keys: map_key },
]

pub const all_commands = at_toaster + anywhere

var listener = shortcuts.Listener()

pub fn press(event: KeyEvent, commands: [Command<Move>]) {
  move = @listener.press(event, commands) else return
  match move {
    :step(across, down) => editor.step(across, down)
    :advance => if not event.repeat { game.advance() }
    :undo => editor.undo_change()
    :redo => editor.redo_change()
    :mirror => editor.mirror_wire()
    :toggle_map => if not event.repeat { forecast.toggle() }
  }
}
