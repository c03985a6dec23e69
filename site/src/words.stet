// How things are written, on the canvas and in the markup alike.
import ./rules/point { km }
import ./rules/weather { Bank }

pub fn telescope_letter(telescope: Int) -> Text { "ABCDEF"[telescope..telescope + 1] }

pub fn station_text(station: Int) -> Text {
  if station == 0 { return "on track" }
  if station > 0 { "{station} km N" } else { "{-station} km S" }
}

// The end that's nearer the track comes first.
pub fn bank_text(bank: Bank) -> Text {
  ends = [bank.north, bank.south].sorted_by(end => end.abs())
  ends.map(end => if end == 0 { "the track" } else { station_text(end) }).join(" to ")
}

pub fn passing_text(error: Int) -> Text {
  if error == 0 { return "The shadow passed on the predicted track." }
  "The shadow passed {distance_text(error)} of the predicted track."
}

// The lines shift against the error, to bring the shadow's middle back to the chart's.
pub fn shift_text(error: Int) -> Text { "Tonight's lines shift {distance_text(-error)}" }

fn distance_text(north_km: Int) -> Text {
  if north_km < 0 { "{-north_km} km south" } else { "{north_km} km north" }
}

pub fn seconds_text(ms: Int) -> Text { "{ms / 1000}.{(ms % 1000).zero_pad(3)}" }

pub fn kilometers_text(meters: Int) -> Text { (F64(meters) / F64(km)).to_fixed(1) }

expect bank_text(Bank { south: -14, north: -6, chance: 40 }) == "6 km S to 14 km S"
expect bank_text(Bank { south: 0, north: 9, chance: 40 }) == "the track to 9 km N"
