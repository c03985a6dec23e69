// Each telescope has a note. It sounds when the star vanishes, and an octave up when it returns.
import browser
import storage
import ./rules/night { Sighting }

// A pentatonic scale in hertz, falling from north to south, so that any two notes go together.
const notes = [440.0, 392.0, 329.63, 293.66, 261.63, 220.0]

live setting = storage.slot("sound", true)
pub live is_on = @setting.value

// A browser allows sound only after a click or a key press, so this is made for the first note.
var audio: AudioContext? = none

pub fn toggle() { @setting.set(not @is_on) }

// Sounds whatever happened after `from_ms`, up to `to_ms`.
pub fn sound(sightings: [Sighting], from_ms: Int, to_ms: Int) {
  if not @is_on { return }
  for pitch in pitches(sightings, from_ms, to_ms) { ring(pitch) }
}

fn pitches(sightings: [Sighting], from_ms: Int, to_ms: Int) -> List<F64> {
  var found = List<F64>()
  for i, sighting in sightings {
    :clear(report) = sighting else continue
    for blink in report.blinks {
      if from_ms < blink.vanished <= to_ms { found.push(notes[i]) }
      if from_ms < blink.returned <= to_ms { found.push(2.0 * notes[i]) }
    }
  }

  found
}

fn ring(pitch: F64) {
  if @audio is none and window.supports("AudioContext") { @audio = AudioContext() }
  context = @audio else return
  now = context.current_time
  tone = OscillatorNode(context, frequency: pitch, type: :sine)
  volume = GainNode(context)
  volume.gain.set_value_at_time(0.0, now)
  volume.gain.linear_ramp_to_value_at_time(0.07, now + 0.01)
  volume.gain.exponential_ramp_to_value_at_time(0.0005, now + 1.4)
  tone.connect(volume)
  volume.connect(context.destination)
  tone.start(now)
  tone.stop(now + 1.4)
}
