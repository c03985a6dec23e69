// The panel once the passes are over.
import icons { Icon }
import ../game
import ../rules/moon { Feature }
import ../rules/sketch { Sketch }
import ./feature_icon { FeatureIcon, feature_hint }
import ./undo_buttons { UndoButtons }

pub view Drawing() {
  <h3>"Draw the outline"</h3>
  <p>
    "Every dot is on the moon's edge. "
    <strong>"Click from dot to dot, or drag round them."</strong>
    " Give a companion its own loop."
  </p>
  <Tools/>
  <fieldset>
    <legend>"What does it have? Tick any, or none."</legend>
    for feature in Feature.all { <FeatureChoice feature={feature}/> }
  </fieldset>
  <button class="primary" disabled={not game.work.can_hand_in()} on.click={game.hand_in()}>
    <Icon name={icons.eclipse}/>"Reveal the moon"
  </button>
}

view FeatureChoice(feature: Feature) {
  <label>
    <input
      type="checkbox"
      aria-label={feature.title}
      checked={game.work.called.has(feature)}
      on.change={game.call(feature, checked)}
    />
    <FeatureIcon feature={feature}/>
    {feature.title}
    <small>{feature_hint(feature)}</small>
  </label>
}

view Tools() {
  <div class="tools">
    <button class="small" disabled={not game.work.sketch.can_close()} on.click={game.close_loop()}>
      "Close loop"
    </button>
    <UndoButtons/>
    <button
      class="small"
      disabled={game.work.sketch == Sketch {}}
      on.click={game.redraw(Sketch {})}
    >
      "Clear"
    </button>
  </div>
}
