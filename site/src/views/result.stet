// The panel once the moon has been revealed.
import icons { Icon }
import router
import ../game
import ../playback
import ../rules/verdict { Call, Verdict, fine_match, good_match }
import ./feature_icon { FeatureIcon }

table headline(stars: Int) -> Str {
  3    => "A true likeness"
  2    => "A good likeness"
  1    => "A passing resemblance"
  else => "It kept its secret"
}

table remark(is_there: Bool, was_called: Bool) -> Str {
  true  | true  => "You found it."
  true  | false => "You missed it."
  false | true  => "It has none after all."
  false | false => "None, as you said."
}

pub view Revealing() {
  <h3>"Here it comes"</h3>
  <p>"This is the last night again, with the shadow as it really was."</p>
  <button on.click={playback.skip()}><Icon name={icons.fast_forward}/>"Skip ahead"</button>
}

pub view Result(verdict: Verdict) {
  <h3>{headline(verdict.stars())}</h3>
  <div class="score" role="status">
    <span id="match"><b>"{verdict.match_percent}%"</b> " match"</span>
    <Stars count={verdict.stars()}/>
  </div>
  <ul class="calls">
    for call in verdict.calls { <CallRow call={call}/> }
  </ul>
  <p class="fine-print">
    "A star each for three right calls, a match of {good_match}% and a match of {fine_match}%."
  </p>
  <div class="next-steps">
    <button on.click={game.replay()}><Icon name={icons.rotate_ccw}/>"Replay"</button>
    if game.notebook.next_after(game.number) is some(next) {
      <button class="primary" on.click={router.push("?moon={next}")}>
        "Next moon"<Icon name={icons.arrow_right}/>
      </button>
    }
  </div>
  if game.notebook.far_moon_offered(game.number) is some(far) {
    <button on.click={router.push("?moon={far}")}>
      <Icon name={icons.cloud_moon}/>"Try the far moons"
    </button>
    <p class="fine-print">"Their tracks are in doubt, and their nights are cloudy."</p>
  }
}

view CallRow(call: Call) {
  <li class.wrong={not call.is_right()}>
    <FeatureIcon feature={call.feature}/>
    <span><strong>"{call.feature.title}: "</strong> {remark(call.is_there, call.was_called)}</span>
    <span class="mark">
      <Icon name={if call.is_right() { icons.check } else { icons.x }}/>
    </span>
  </li>
}

pub view Stars(count: Int) {
  <span class="stars" role="img" aria-label="{count} of 3 stars">
    for star in 0..3 { <span class.earned={star < count}>"★"</span> }
  </span>
}
