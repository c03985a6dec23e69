// The chart is a paper disc in a dial. It turns with the moon, so that old lines stay true.
import browser
import ../rules/point { chart_radius, km }
import ./brush { Pen, circle, dot, glow, label, line, stroke, turned_about }
import ./colors { brass, ink, paper, translucent }
import ./layout { Layout, rim_radius }

const ruling = "rgb(90 80 50 / 0.13)"
const dial_face = "#10172c"
const dial_tick = translucent(brass, 0.6)

// How far the chart reaches east and west along a station's line.
pub fn chart_reach(station: Int) -> Int {
  F64(chart_radius.pow(2) - (station * km).pow(2)).sqrt().to_int_clamped()
}

pub fn paint_chart(pen: Pen, layout: Layout) {
  glow(pen, 0.0, 0.0, layout.pixels(rim_radius + 3 * km), "#040814", 0.7, solid_to: 0.9)
  paint_dial(pen, layout)
  radius = layout.pixels(chart_radius)
  dot(pen, 0.0, 0.0, radius, paper)
  line(pen, (-radius, 0.0), (radius, 0.0), ruling, 1.0)
  line(pen, (0.0, -radius), (0.0, radius), ruling, 1.0)
  for distance in 10..40 by 10 {
    circle(pen, 0.0, 0.0, layout.pixels(distance * km))
    stroke(pen, ruling, 1.0)
  }
}

fn paint_dial(pen: Pen, layout: Layout) {
  dot(pen, 0.0, 0.0, layout.pixels(rim_radius), dial_face)
  stroke(pen, brass, 1.5)
  inner = layout.pixels(chart_radius)
  for degrees in 0..360 by 5 {
    is_numbered = degrees % 30 == 0
    pen.save()
    pen.rotate(F64(degrees).to_radians())
    if is_numbered and not layout.is_small() {
      label(pen, "{degrees}°", 0.0, -inner - layout.pixels(1700), brass, size: 10.0)
    } else {
      length = layout.pixels(if is_numbered { 2400 } else { 1000 })
      line(pen, (0.0, -inner), (0.0, -inner - length), dial_tick, 1.0)
    }

    pen.restore()
  }
}

// Writes a few letters along the dial's western side, level with `y`, in place of the ticks there.
pub fn label_dial(pen: Pen, layout: Layout, text: Str, y: F64, color: Str, size: F64) {
  (inner, outer) = (layout.pixels(chart_radius), layout.pixels(rim_radius))
  radius = (inner + outer) / 2.0
  from_top = ((layout.station_y(0) - y) / radius).acos()
  turned_about(pen, layout.chart_middle(), from_top.to_degrees(), () => {
    (top, reach) = ((-90.0).to_radians(), 1.35 * size / radius)
    pen.begin_path()
    pen.arc(0.0, 0.0, radius, top - reach, top + reach)
    pen.line_cap = :butt
    stroke(pen, dial_face, outer - inner - 1.0)
    label(pen, text, 0.0, -radius, color, size: size)
  })
}

// Fills the chart until it has something on it.
pub fn paint_invitation(pen: Pen, layout: Layout, name: Str) {
  glow(pen, 0.0, 0.0, layout.pixels(27 * km), ink, 0.5, solid_to: 0.15)
  inscribe(pen, "?", layout.pixels(1500), layout.pixels(20 * km), paper)
  size = max(14.0, layout.pixels(4 * km))
  inscribe(pen, "What shape is {name}?", -layout.pixels(25 * km), size, ink)
  inscribe(pen, "Only its shadow can tell.", layout.pixels(25 * km), size, ink)
}

fn inscribe(pen: Pen, text: Str, y: F64, size: F64, color: Str) {
  pen.font = "italic {size}px 'Iowan Old Style', Palatino, Georgia, 'Liberation Serif', serif"
  pen.text_align = :center
  pen.fill_style = color
  pen.fill_text(text, 0, y)
}

// The rings' labels and the dial's pointer stay upright while the chart turns under them.
pub fn paint_fittings(pen: Pen, layout: Layout) {
  top = -layout.pixels(rim_radius)
  size = layout.pixels(900)
  pen.begin_path()
  for (x, y) in [(-size, -size), (size, -size), (0.0, size * 0.8)] { pen.line_to(x, top + y) }
  pen.fill_style = brass
  pen.fill()

  for (text, x, y) in ring_labels(layout) { label(pen, text, x, y, "#857a5c", size: 10.0) }
}

// They're a little south of the middle, clear of the dots from a telescope that's on the track.
fn ring_labels(layout: Layout) -> List<(Text, F64, F64)> {
  if layout.is_small() { return [] }
  [10, 20, 30].map(
    distance => ("{distance} km", layout.pixels(distance * km), layout.pixels(2 * km))
  )
}

// Paints with a gap at each ring's label, since a telescope's line can fall anywhere.
pub fn sparing_labels(pen: Pen, layout: Layout, paint: fn()) {
  pen.save()
  pen.begin_path()
  pen.rect(0.0, 0.0, layout.width, layout.height)
  for (_, x, y) in ring_labels(layout) {
    pen.rect(layout.chart_x() + x - 18.0, layout.station_y(0) + y - 6.5, 36.0, 12.0)
  }

  pen.clip(:evenodd)
  paint()
  pen.restore()
}
