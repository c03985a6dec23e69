import icons { Icon }
import ../game
import ../hand

// A pass has already ended the steps, so both are disabled while it plays.
pub view UndoButtons() {
  <button
    class="small"
    disabled={not game.steps.can_undo() or hand.is_carrying}
    on.click={game.undo()}
  >
    <Icon name={icons.undo_2}/>"Undo"
  </button>
  <button
    class="small"
    disabled={not game.steps.can_redo() or hand.is_carrying}
    on.click={game.redo()}
  >
    <Icon name={icons.redo_2}/>"Redo"
  </button>
}
