import widgets/dialog
import widgets/shortcuts
import ../keys
import ../rules/catalog { Section }
import ../rules/lineup { closest_spacing_km }
import ../rules/moon { Feature }
import ../rules/occultation { shadow_speed }
import ../rules/weather { widest_margin_km }
import ./dialog_heading { DialogHeading }
import ./feature_icon { FeatureIcon, feature_hint }

pub view Help(on.close) {
  <dialog.Dialog aria-label="How to play" class="broad" on.close={on.close()}>
    <DialogHeading title="How to play" on.close={on.close()}/>
    <p>
      "When a tiny moon passes in front of a star, its shadow sweeps across the ground. "
      "Astronomers call that an occultation, and really do chart small worlds this way."
    </p>
    <ol>
      <li>
        <b>"Station your telescopes. "</b>
        "Each one times the star's blink, and one second of darkness is {shadow_speed} km of moon. "
        "A miss is useful too, since it shows where the moon isn't."
      </li>
      <li>
        <b>"Come back each night. "</b>
        "The moon turns by a known angle, so the new lines cross the old ones."
      </li>
      <li>
        <b>"Draw the outline, and say what it has. "</b>
        "Your match is the area that your drawing shares with the moon, out of all that either covers."
      </li>
    </ol>
    <div class="features">
      for feature in Feature.all {
        <div>
          <FeatureIcon feature={feature}/>
          <b>{feature.title}</b>
          <small>{feature_hint(feature)}</small>
        </div>
      }
    </div>
    <p>
      "Every feature is wider than {closest_spacing_km} km, which is the closest that telescopes "
      "can stand. Shallow dents don't count, and some moons have no feature at all."
    </p>
    <p>
      <b>"Undo and Redo "</b>
      "work while you station your telescopes, and while you draw or tick a feature. They can't "
      "take back a pass or the reveal, or anything before it."
    </p>
    <h3>"Far moons"</h3>
    <p>
      "Moons {Section.far.first} to {Section.far.last} are harder to catch. You can begin them from "
      "the atlas at any time."
    </p>
    <ul>
      <li>
        <b>"The track is in doubt. "</b>
        "The shadow may pass north or south of the predicted track, by up to the night's margin. "
        "That starts at {widest_margin_km} km, and halves after each night with a blink. Your lines "
        "are charted where they really crossed the moon."
      </li>
      <li>
        <b>"Cloud is forecast. "</b>
        "Each night, two banks lie across the road, and each has a chance of closing for the whole "
        "pass. A telescope under a closed bank, even at its very end, is clouded out. That's neither "
        "a blink nor a miss, and the night is still spent."
      </li>
    </ul>
    <details>
      <summary>"Keyboard"</summary>
      <p>
        "Tab picks a telescope, and the arrows move it. Undo and Redo work while you station the "
        "telescopes, even when one has the focus, and while you draw."
      </p>
      <shortcuts.Sheet commands={keys.undo_commands}/>
      <p>"These keys work while you draw."</p>
      <shortcuts.Sheet commands={keys.pencil_commands}/>
    </details>
  </dialog.Dialog>
}
