// The panel before and during a pass.
import icons { Icon }
import ../game
import ../playback
import ../rules/expedition { name_of }
import ../rules/lineup { closest_spacing_km }
import ../rules/occultation { shadow_speed }
import ../words { passing_text, shift_text }
import ./forecast { ForecastList }
import ./undo_buttons { UndoButtons }

pub view Observing() {
  live night = game.survey.nights.size + (if playback.is_playing { 0 } else { 1 })
  live error = playback.pass?.error_to_explain()

  <div class="night">
    <h3 aria-live="polite">"Night {@night} of {game.survey.expedition.nights}"</h3>
    <div class="tools"><UndoButtons/></div>
  </div>
  <p class="advice">
    if @error is some(error) {
      "{passing_text(error)} "
      <strong>"{shift_text(error)},"</strong>
      " to where they really crossed the moon."
    } else if playback.is_playing {
      "The shadow sweeps over the road at {shadow_speed} km a second. "
      <strong>"Watch the stars go out."</strong>
      " The longer a telescope is in the dark, the longer its line across the moon."
    } else if @night == 1 {
      "{name_of(game.number)} is too small to see, but tonight it passes in front of a star. "
      <strong>"Drag your telescopes up and down the road"</strong>
      " to spread them across its shadow. They stay at least {closest_spacing_km} km apart."
    } else {
      "The moon has turned {game.survey.expedition.turn}°, and your chart has turned with it. "
      <strong>"Aim the dashed lines"</strong>
      " at the gaps. A companion could be hiding near the rim."
    }
  </p>
  if game.forecast is some(forecast) { <ForecastList forecast={forecast}/> }

  // One button does both jobs, so that it keeps the focus. A double click doesn't skip the pass
  // that it began.
  <button
    class.primary={not playback.is_playing}
    on.click={
      if not playback.is_playing { game.watch() } else if event.click_count <= 1 { playback.skip() }
    }
  >
    if playback.is_playing {
      <Icon name={icons.fast_forward}/>"Skip ahead"
    } else {
      <Icon name={icons.telescope}/>"Watch the pass"
    }
  </button>
}
