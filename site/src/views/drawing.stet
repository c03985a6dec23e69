// The panel once the passes are over.
import icons { Icon }
import ../game
import ../rules/sketch { Sketch }

pub view Drawing() {
  <h3>"Draw the outline"</h3>
  <p>
    "Every dot is on the moon's edge. "
    <strong>"Click from dot to dot, or drag round them."</strong>
    " Give a companion its own loop."
  </p>
  <div class="tools">
    <button class="small" disabled={not game.work.sketch.can_close()} on.click={game.close_loop()}>
      "Close loop"
    </button>
    <button class="small" disabled={not game.history.can_undo()} on.click={game.undo_drawing()}>
      <Icon name={icons.undo_2}/>"Undo"
    </button>
    <button class="small" disabled={not game.history.can_redo()} on.click={game.redo_drawing()}>
      <Icon name={icons.redo_2}/>"Redo"
    </button>
    <button
      class="small"
      disabled={game.work.sketch == Sketch {}}
      on.click={game.redraw(Sketch {})}
    >
      "Clear"
    </button>
  </div>
}
