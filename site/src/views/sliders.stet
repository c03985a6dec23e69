// The telescopes, for a keyboard or a screen reader. The stage lights up the one with the focus.
import ../game
import ../hand
import ../rules/lineup { road_end_km }
import ../words { station_text, telescope_letter }

pub view TelescopeSliders() {
  <div class="sr-only">
    for i, station in hand.lineup.stations key i {
      <input
        type="range"
        aria-label="Telescope {telescope_letter(i)}"
        aria-valuetext={station_text(station)}
        min={-road_end_km}
        max={road_end_km}
        value={station}
        on.input={game.move_telescope(i, value)}
        on.focus={hand.focus_telescope(i)}
        on.blur={hand.focus_telescope(none)}
      />
    }
  </div>
}
