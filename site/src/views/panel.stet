// The column beside the stage, which says what to do next.
import icons { Icon }
import ../game
import ../rules/expedition { name_of }
import ../rules/lineup { closest_spacing_km }

pub view Panel() {
  live expedition = game.survey.expedition

  <section class="panel" aria-label="What to do" tabindex="-1">
    <hgroup>
      <h2>{name_of(game.number)} " " <small>"Moon {game.number}"</small></h2>
      <p id="kit">
        "{@expedition.telescopes} telescopes · {@expedition.nights} nights · turns {@expedition.turn}° a night"
      </p>
    </hgroup>
    match game.phase {
      :placing => <Placing/>
      :drawing => <h3>"Every pass is over"</h3>
    }
  </section>
}

view Placing() {
  live night = game.survey.nights.size

  <h3>"Night {@night + 1} of {game.survey.expedition.nights}"</h3>
  <p>
    if @night == 0 {
      "{name_of(game.number)} is too small to see, but tonight it passes in front of a star. "
      <strong>"Drag your telescopes"</strong>
      " along the road to catch its shadow. They stay at least {closest_spacing_km} km apart."
    } else {
      "The moon has turned {game.survey.expedition.turn}°, and your chart has turned with it. "
      <strong>"Aim the dashed lines"</strong>
      " at the gaps. A companion could be hiding near the rim."
    }
  </p>
  <button class="primary" on.click={game.watch()}>
    <Icon name={icons.telescope}/>"Watch the pass"
  </button>
}
