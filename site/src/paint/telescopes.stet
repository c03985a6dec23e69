// The telescopes on their road. Each has the star that it's watching in front of it.
import browser
import ../rules/point { km }
import ../words { station_text, telescope_letter }
import ./brush { Pen, dot, glow, line, patched_label }
import ./chart { chart_reach }
import ./colors { brass, ground, ink, mist, starlight, translucent }
import ./layout { Layout }

// A star that's behind cloud mustn't look like one that's behind the moon.
pub type Starlight = shining | blocked | clouded

// Shows where a telescope's line will fall on the chart, if the shadow keeps to its track.
pub fn paint_sight_line(pen: Pen, layout: Layout, station: Int, is_held: Bool) {
  y = layout.station_y(station)
  reach = layout.pixels(chart_reach(station))
  (west, east) = (layout.chart_x() - reach, layout.chart_x() + reach)
  alpha = if is_held { 0.95 } else { 0.45 }
  line(pen, (layout.road_x(), y), (west, y), translucent(starlight, alpha), 1.0, dash: 4.0)
  line(pen, (west, y), (east, y), translucent(ink, alpha), 1.0, dash: 4.0)
}

pub fn paint_telescope(
  pen: Pen,
  layout: Layout,
  telescope: Int,
  station: Int,
  is_held: Bool,
  light: Starlight,
) {
  (x, y, unit) = (layout.road_x(), layout.station_y(station), layout.pixels(km))
  if is_held { glow(pen, x, y, 4.0 * unit, "#e8c071", 0.5, solid_to: 0.4) }

  // The lettering is never taller than the closest spacing, so neighbors' labels don't overlap.
  name = name_text(layout, telescope, station)
  east = x - (if layout.is_small() { 3.2 } else { 3.5 }) * unit
  patched_label(pen, name, east, y, if is_held { starlight } else { mist }, min(11.5, 3.5 * unit))

  // The rest is drawn in kilometers, so that neighbors never overlap at any size.
  pen.save()
  pen.translate(x, y)
  pen.scale(unit, unit)
  paint_instrument(
    pen,
    if light == :blocked { "#66728f" } else { "#f4f1e8" },
    max(0.25, 1.0 / unit),
  )
  if light == :shining { paint_star(pen, 3.7, -1.2) }
  if light == :clouded { paint_puff(pen, 3.7, -1.2) }
  pen.restore()
}

fn name_text(layout: Layout, telescope: Int, station: Int) -> Text {
  (letter, place) = (telescope_letter(telescope), station_text(station))
  if layout.is_small() { "{letter} {place}" } else { "{place}  ·  {letter}" }
}

expect name_text(Layout { width: 300.0, height: 240.0 }, 2, -12) == "C 12 km S"

// The dark edge is lost on the ground, but makes a telescope stand out against cloud.
fn paint_instrument(pen: Pen, tube_color: Str, edge: F64) {
  paint_parts(pen, ground, ground, edge)
  paint_parts(pen, brass, tube_color, 0.0)
}

// Each part is made larger by `spread` on every side.
fn paint_parts(pen: Pen, mount_color: Str, tube_color: Str, spread: F64) {
  pen.line_cap = :round
  for foot in [-1.0, 0.0, 1.0] {
    line(pen, (0.0, 0.0), (foot, 1.8), mount_color, 0.22 + 2.0 * spread)
  }

  pen.line_cap = :butt
  for (west, east, color, width) in [
    (-2.0, -1.0, mount_color, 0.4),
    (-1.3, 1.4, tube_color, 0.9),
    (1.2, 1.9, tube_color, 1.25),
  ] {
    line(pen, along_tube(west - spread), along_tube(east + spread), color, width + 2.0 * spread)
  }
}

fn along_tube(x: F64) -> (F64, F64) { (x, -0.25 - 0.3 * x) }

fn paint_star(pen: Pen, x: F64, y: F64) {
  glow(pen, x, y, 1.9, "#ffecaa", 0.55)
  pen.begin_path()
  pen.move_to(x, y - 1.1)
  for (east, south) in [(1.1, 0.0), (0.0, 1.1), (-1.1, 0.0), (0.0, -1.1)] {
    pen.quadratic_curve_to(x, y, x + east, y + south)
  }

  pen.fill_style = starlight
  pen.fill()
}

fn paint_puff(pen: Pen, x: F64, y: F64) {
  for (east, south, radius) in [(-0.9, 0.35, 0.65), (0.0, 0.0, 1.0), (0.95, 0.3, 0.7)] {
    dot(pen, x + east, y + south, radius, "#3d4a68")
  }
}
