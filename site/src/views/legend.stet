// Says what the marks on the chart mean.
import ../game

pub view Legend() {
  <ul class="legend" aria-label="Legend">
    if game.showing is :verdict(_) {
      <li><i class="tracing"></i>"Your drawing"</li>
    } else {
      if game.showing is :stationing | :pass { <li><i class="aim"></i>"Tonight's aim"</li> }
      <li><i class="rock"></i>"Star gone: rock"</li>
      <li><i class="space"></i>"Star seen: empty space"</li>
    }
    <li><i class="edge"></i>"Measured edge"</li>
    if game.forecast is not none {
      <li><i class="margin"></i>"Track's margin"</li>
      <li><i class="cloud"></i>"Cloud bank"</li>
    }
  </ul>
}
