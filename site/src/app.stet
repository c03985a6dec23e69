import ./game
import ./keys
import ./presses
import ./rules/catalog { moon_count }
import ./views/legend { Legend }
import ./views/log { ObservingLog }
import ./views/masthead { Masthead }
import ./views/panel { Panel }
import ./views/stage { Stage }

view Page() {
  <div
    class="page dark"
    on.pointerdown={presses.note_pointer_down(event)}
    on.pointerup={presses.note_pointer_up(event)}
    on.keydown={
      presses.note_key_down(event)
      keys.press(event)
    }
    on.keyup={presses.note_key_up(event)}
  >
    <Masthead/>
    if game.is_link_broken {
      <p class="alert warning" role="alert">
        "There's no such moon. They're numbered 1 to {moon_count}, and this is moon {game.number}."
      </p>
    }
    <main class="workspace">
      <section class="field" aria-label="The field"><Stage/><Legend/></section>
      <div class="stack"><Panel/><ObservingLog/></div>
    </main>
  </div>
}
