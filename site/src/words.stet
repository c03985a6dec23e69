// How things are written, on the canvas and in the markup alike.

pub fn telescope_letter(telescope: Int) -> Text { "ABCDEF"[telescope..telescope + 1] }

pub fn station_text(station: Int) -> Text {
  if station == 0 { return "on track" }
  if station > 0 { "{station} km N" } else { "{-station} km S" }
}
