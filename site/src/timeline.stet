// How a pass plays out on the stage. The shadow crosses the road in real time, what was recorded
// glides onto the chart, and shifts north or south if the shadow was off its track. Then the chart
// settles. That turns it to meet the next night, or lights up a moon that has been revealed.
import ./rules/occultation { recording_ms }

const approach_ms = 300
const glide_ms = 900
const shift_ms = 1400
const turn_ms = 1200

pub data Playhead { elapsed_ms: F64 = 0.0, is_off_track: Bool }

// The time on the telescopes' clocks, which is negative while the shadow approaches.
pub fn Playhead.clock_ms(self) -> Int {
  min(@elapsed_ms.to_int_clamped() - approach_ms, recording_ms)
}

// These go from 0 to 1.
pub fn Playhead.approached(self) -> F64 { @share(0, approach_ms) }

pub fn Playhead.glided(self) -> F64 {
  1.0 - (1.0 - @share(approach_ms + recording_ms, glide_ms)).powi(2)
}

pub fn Playhead.shifted(self) -> F64 {
  eased(@share(approach_ms + recording_ms + glide_ms, shift_ms))
}

pub fn Playhead.settled(self) -> F64 {
  start_ms = approach_ms + recording_ms + glide_ms + (if @is_off_track { shift_ms } else { 0 })
  eased(@share(start_ms, turn_ms))
}

pub fn Playhead.is_over(self) -> Bool { @settled() >= 1.0 }

fn Playhead.share(self, start_ms: Int, length_ms: Int) -> F64 {
  ((@elapsed_ms - F64(start_ms)) / F64(length_ms)).clamp(0.0, 1.0)
}

fn eased(share: F64) -> F64 { share * share * (3.0 - 2.0 * share) }
