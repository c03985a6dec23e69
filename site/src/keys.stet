// The keys for drawing.
import widgets/shortcuts { Command }
import ./game
import ./hand

pub type Action = nudge(east: Int, north: Int) | place | close | undo | redo

pub const commands: List<Command<Action>> = [
  Command { id: Action.nudge(0, 1), label: "Pencil up", keys: "up" },
  Command { id: Action.nudge(0, -1), label: "Pencil down", keys: "down" },
  Command { id: Action.nudge(-1, 0), label: "Pencil left", keys: "left" },
  Command { id: Action.nudge(1, 0), label: "Pencil right", keys: "right" },
  Command { id: Action.place, label: "Place a point", keys: "p" },
  Command { id: Action.close, label: "Close the loop", keys: "c" },
  Command { id: Action.undo, label: "Undo", keys: "mod+z" },
  Command { id: Action.redo, label: "Redo", keys: "mod+shift+z" },
]

var listener = shortcuts.Listener()

pub fn press(event: KeyEvent) {
  if not game.can_draw { return }
  chosen = @listener.press(event, commands) else return
  if hand.is_down { return }
  match chosen {
    :nudge(east, north) => hand.nudge(east, north)
    :place => hand.click()
    :close => game.close_loop()
    :undo => game.undo()
    :redo => game.redo()
  }
}
