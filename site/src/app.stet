import ./keys
import ./views/log { ObservingLog }
import ./views/panel { Panel }
import ./views/stage { Stage }

view Page() {
  <div class="page dark" on.keydown={keys.press(event)}>
    <header class="masthead"><h1>"Shadow of a " <em>"Tumbling"</em> " Moon"</h1></header>
    <main class="workspace">
      <section class="field" aria-label="The field"><Stage/></section>
      <div class="stack"><Panel/><ObservingLog/></div>
    </main>
  </div>
}
