// How a pass plays out on the stage. The shadow crosses the road in real time, what was recorded
// glides onto the chart, and shifts north or south if the shadow was off its track. Then the chart
// settles. That turns it to meet the next night, or lights up a moon that has been revealed.
import ./rules/night { Night }
import ./rules/occultation { recording_ms }

const approach_ms = 300
const glide_ms = 900
const shift_ms = 1400
const turn_ms = 1200

// A night that's being played, and how far it has got.
pub data Pass { night: Night, elapsed_ms: F64 = 0.0 }

pub fn Pass.is_off_track(self) -> Bool { @night.error != 0 }

// The track's error, once the recording is over, if it leaves the night with lines to shift.
pub fn Pass.error_to_explain(self) -> Int? {
  has_lines = @clock_ms() == recording_ms and not @night.reports().is_empty()
  if has_lines and @is_off_track() { @night.error } else { none }
}

// The time on the telescopes' clocks, which is negative while the shadow approaches.
pub fn Pass.clock_ms(self) -> Int {
  min(@elapsed_ms.to_int_clamped() - approach_ms, recording_ms)
}

// These go from 0 to 1.
pub fn Pass.approached(self) -> F64 { @share(0, approach_ms) }

pub fn Pass.glided(self) -> F64 {
  1.0 - (1.0 - @share(approach_ms + recording_ms, glide_ms)).powi(2)
}

pub fn Pass.shifted(self) -> F64 {
  eased(@share(approach_ms + recording_ms + glide_ms, shift_ms))
}

pub fn Pass.settled(self) -> F64 {
  start_ms = approach_ms + recording_ms + glide_ms + (if @is_off_track() { shift_ms } else { 0 })
  eased(@share(start_ms, turn_ms))
}

pub fn Pass.is_over(self) -> Bool { @settled() >= 1.0 }

fn Pass.share(self, start_ms: Int, length_ms: Int) -> F64 {
  ((@elapsed_ms - F64(start_ms)) / F64(length_ms)).clamp(0.0, 1.0)
}

fn eased(share: F64) -> F64 { share * share * (3.0 - 2.0 * share) }
