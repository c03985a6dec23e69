// The column beside the stage, which says what to do next.
import browser
import ../game
import ../rules/expedition { name_of }
import ../presses
import ./drawing { Drawing }
import ./observing { Observing }
import ./result { Result, Revealing }

pub view Panel() {
  live expedition = game.survey.expedition

  <section
    class="panel"
    aria-label="What to do"
    tabindex="-1"
    on.mount={presses.drop_stray_clicks(element)}
  >
    <hgroup>
      <h2>{name_of(game.number)} " " <small>"Moon {game.number}"</small></h2>
      <p id="kit">
        "{@expedition.telescopes} telescopes · {@expedition.nights} nights · turns {@expedition.turn}° a night"
      </p>
    </hgroup>
    match game.showing {
      :stationing | :pass => <Observing/>
      // An arm of its own draws the view afresh, so this pass's button doesn't keep the focus.
      :last_pass => <Observing/>
      :drawing => <Drawing/>
      :revealing => <Revealing/>
      :verdict(verdict) => <Result verdict={verdict}/>
    }
  </section>
}
