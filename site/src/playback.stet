// Plays a pass. That only shows what the game has already recorded, so it's safe to stop at any
// time.
import browser
import ./chimes
import ./rules/night { Night }
import ./rules/occultation { recording_ms }
import ./timeline { Playhead }

pub var playhead: Playhead? = none
pub live is_playing = @playhead is not none
pub live clock_ms = @playhead?.clock_ms() else recording_ms

// When the latest pass ended, on the clock that stamps events.
pub var ended_at = -F64.infinity()

pub action play(night: Night) {
  restart if running

  var head = Playhead { is_off_track: night.error != 0 }
  @playhead = head
  var last_frame = await Window.next_frame()
  while not head.is_over() {
    now = await Window.next_frame()
    heard_until = head.clock_ms()

    // A hidden tab gets no frames, and should pick up where it was.
    head.elapsed_ms += min(now - last_frame, 100.0)
    last_frame = now
    @playhead = head
    chimes.sound(night.sightings, heard_until, head.clock_ms())
  }

  end()
}

pub fn skip() {
  play.stop()
  if @is_playing { end() }
}

// Every pass ends here, even one that gives its result without being played.
pub fn end() {
  @playhead = none
  @ended_at = window.performance.now()
}
