// Plays a pass. That only shows what the game has already recorded, so it's safe to stop at any
// time.
import ./chimes
import ./presses
import ./rules/night { Night }
import ./rules/occultation { recording_ms }
import ./timeline { Pass }

pub var pass: Pass? = none
pub live is_playing = @pass is not none
pub live clock_ms = @pass?.clock_ms() else recording_ms

pub action play(night: Night) {
  restart if running

  var playing = Pass { night }
  @pass = playing
  var last_frame = await Window.next_frame()
  while not playing.is_over() {
    now = await Window.next_frame()
    heard_until = playing.clock_ms()

    // A hidden tab gets no frames, and should pick up where it was.
    playing.elapsed_ms += min(now - last_frame, 100.0)
    last_frame = now
    @pass = playing
    chimes.sound(night.sightings, heard_until, playing.clock_ms())
  }

  end()
}

// Someone who asks for less motion gets the result at once, so the half second starts then.
pub fn play_unless_less_motion(night: Night) {
  if Window.matches_media("(prefers-reduced-motion: reduce)") {
    presses.start_half_second()
  } else {
    play(night)
  }
}

pub fn skip() {
  play.stop()
  if @is_playing { end() }
}

fn end() {
  @pass = none
  presses.start_half_second()
}
