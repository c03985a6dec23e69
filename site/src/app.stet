import ./game
import ./keys
import ./presses { PressFollower }
import ./rules/catalog { moon_count }
import ./views/legend { Legend }
import ./views/log { ObservingLog }
import ./views/masthead { Masthead }
import ./views/panel { Panel }
import ./views/stage { Stage }

view Page() {
  <PressFollower class="page dark" on.keydown={keys.press(event)}>
    <Masthead/>
    if game.is_link_broken {
      <p class="alert warning" role="alert">
        "There's no such moon. They're numbered 1 to {moon_count}, and this is moon {game.number}."
      </p>
    }
    <main class="workspace">
      <section class="field" aria-label="The field"><Stage/><Legend/></section>
      <div class="stack"><Panel/><ObservingLog/></div>
    </main>
  </PressFollower>
}
