// A far moon's forecast, which is its margin and its cloud, and the shift that follows a pass.
import browser
import ../rules/point { km }
import ../rules/weather { Bank, Margin }
import ./brush { Pen, circle, faded, glow, label, line, patched_label, stroke, turned_about }
import ./chart { label_dial }
import ./colors { brass, translucent }
import ./layout { Layout, rim_radius }

const dark_brass = "#8a6a24"
const cloud = "#cdd8ec"

// The middle of the shadow will pass somewhere in this band, which runs on under the chart.
pub fn paint_margin(pen: Pen, layout: Layout, margin: Margin) {
  (top, bottom) = (layout.station_y(margin), layout.station_y(-margin))
  pen.fill_style = translucent(brass, 0.16)
  pen.fill_rect(0.0, top, layout.chart_x(), bottom - top)
  for y in [top, bottom] { line(pen, (0.0, y), (layout.chart_x(), y), brass, 1.0) }
}

// A phone's telescopes have labels that reach the western edge, so there it goes in the corner.
pub fn paint_margin_label(pen: Pen, layout: Layout, margin: Margin) {
  text = "±{margin} km"
  if layout.is_small() {
    label(pen, "Track {text}", 8.0, layout.height - 8.0, brass, size: 10.0, align: :left)
    return
  }

  // It reads upward along the western edge. It's measured from the bottom of the stage, and ends
  // about half its own length past the track, so that it's centered there.
  (up_to_track, half_length) = (layout.height - layout.station_y(0), 24.0)
  turned_about(pen, (11.0, layout.height), 90.0, () => {
    patched_label(pen, text, up_to_track + half_length, 0.0, brass, 11.5)
  })
}

// Marks the middle of a shadow that was off its track, and ties it to the middle of the chart.
pub fn paint_shift_marks(pen: Pen, layout: Layout, middle: (F64, F64)) {
  (x, y) = layout.chart_middle()
  line(pen, middle, (x, y), dark_brass, 1.5, dash: 3.0)

  // It's a cross, since a dot would pass for a measured edge.
  arm = layout.pixels(1500)
  line(pen, (middle.0 - arm, middle.1), (middle.0 + arm, middle.1), dark_brass, 2.0)
  line(pen, (middle.0, middle.1 - arm), (middle.0, middle.1 + arm), dark_brass, 2.0)
  circle(pen, x, y, arm)
  stroke(pen, dark_brass, 1.5)
}

// `thickness` is 1 for a bank that has closed, and 0 for one that has cleared.
pub fn paint_bank(pen: Pen, layout: Layout, bank: Bank, thickness: F64) {
  // It reaches half a kilometer further, so that a telescope at either end is plainly under it.
  unit = layout.pixels(km)
  (top, height) =
    (layout.station_y(bank.north) - unit / 2.0, F64(bank.north - bank.south + 1) * unit)
  (west, width) = (layout.road_x() - 21.0 * unit, 37.0 * unit)
  pen.save()
  pen.begin_path()
  pen.round_rect(west, top, width, height, 4.0 * unit)
  stroke(pen, translucent(cloud, 0.7), 1.0, dash: 2.0)
  pen.clip()
  pen.fill_style = translucent(cloud, 0.6 * thickness * thickness)
  pen.fill()
  faded(pen, thickness, () => {
    for puff in 0..14 {
      (along, down) = (F64(puff) / 13.0, F64((puff * 3 + bank.south).floor_mod(7)) / 6.0)
      radius = (3.5 + F64(puff % 3)) * unit
      glow(pen, west + along * width, top + down * height, radius, cloud, 0.55, solid_to: 0.3)
    }
  })

  pen.restore()
}

// A likelier bank looks thicker, but never as thick as one that has closed.
pub fn forecast_thickness(bank: Bank) -> F64 { F64(bank.chance) / 160.0 }

// It goes between the road and the chart. A phone has no room there, so then it goes on the dial.
pub fn paint_chance(pen: Pen, layout: Layout, bank: Bank) {
  size = min(11.5, layout.pixels(3500))
  y = (layout.station_y(bank.north) + layout.station_y(bank.south)) / 2.0
  east = layout.road_x() + layout.pixels(6 * km) + 2.4 * size
  text = "{bank.chance}%"
  if east < layout.chart_x() - layout.pixels(rim_radius) {
    patched_label(pen, text, east, y, cloud, size)
  } else {
    label_dial(pen, layout, text, y, cloud, size)
  }
}
