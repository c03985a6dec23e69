import ./keys
import ./views/legend { Legend }
import ./views/log { ObservingLog }
import ./views/masthead { Masthead }
import ./views/panel { Panel }
import ./views/stage { Stage }

view Page() {
  <div class="page dark" on.keydown={keys.press(event)}>
    <Masthead/>
    <main class="workspace">
      <section class="field" aria-label="The field"><Stage/><Legend/></section>
      <div class="stack"><Panel/><ObservingLog/></div>
    </main>
  </div>
}
