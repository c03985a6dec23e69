// How things are written, on the canvas and in the markup alike.
import ./rules/point { km }

pub fn telescope_letter(telescope: Int) -> Text { "ABCDEF"[telescope..telescope + 1] }

pub fn station_text(station: Int) -> Text {
  if station == 0 { return "on track" }
  if station > 0 { "{station} km N" } else { "{-station} km S" }
}

pub fn seconds_text(ms: Int) -> Text { "{ms / 1000}.{(ms % 1000).zero_pad(3)}" }

pub fn kilometers_text(meters: Int) -> Text { (F64(meters) / F64(km)).to_fixed(1) }
