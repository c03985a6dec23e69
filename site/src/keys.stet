// The keys for drawing, and for Undo and Redo.
import widgets/shortcuts { Command }
import ./game
import ./hand

pub type Action = nudge(east: Int, north: Int) | place | close | undo | redo

pub const undo_commands: List<Command<Action>> = [
  Command { id: Action.undo, label: "Undo", keys: "mod+z" },
  Command { id: Action.redo, label: "Redo", keys: "mod+shift+z" },
]

pub const pencil_commands: List<Command<Action>> = [
  Command { id: Action.nudge(0, 1), label: "Pencil up", keys: "up" },
  Command { id: Action.nudge(0, -1), label: "Pencil down", keys: "down" },
  Command { id: Action.nudge(-1, 0), label: "Pencil left", keys: "left" },
  Command { id: Action.nudge(1, 0), label: "Pencil right", keys: "right" },
  Command { id: Action.place, label: "Place a point", keys: "p" },
  Command { id: Action.close, label: "Close the loop", keys: "c" },
]

pub const commands = pencil_commands + undo_commands

var listener = shortcuts.Listener()

pub fn press(event: KeyEvent) {
  if not game.can_place and not game.can_draw { return }

  // While stationing, the arrows are left to the telescope that has the focus.
  chosen = @listener.press(event, if game.can_draw { commands } else { undo_commands }) else return
  if hand.is_down { return }
  match chosen {
    :nudge(east, north) => hand.nudge(east, north)
    :place => hand.click()
    :close => game.close_loop()
    :undo => game.undo()
    :redo => game.redo()
  }
}
