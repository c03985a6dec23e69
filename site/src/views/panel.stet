// The column beside the stage, which says what to do next.
import ../game
import ../rules/expedition { name_of }
import ../playback
import ./drawing { Drawing }
import ./observing { Observing }
import ./result { Result, Revealing }

pub view Panel() {
  live expedition = game.survey.expedition

  <section class="panel" aria-label="What to do" tabindex="-1">
    <hgroup>
      <h2>{name_of(game.number)} " " <small>"Moon {game.number}"</small></h2>
      <p id="kit">
        "{@expedition.telescopes} telescopes · {@expedition.nights} nights · turns {@expedition.turn}° a night"
      </p>
    </hgroup>
    match game.phase {
      :placing => <Observing/>
      :drawing if playback.is_playing => <Observing/>
      :drawing => <Drawing/>
      :revealed if playback.is_playing => <Revealing/>
      :revealed => if game.verdict is some(verdict) { <Result verdict={verdict}/> }
    }
  </section>
}
