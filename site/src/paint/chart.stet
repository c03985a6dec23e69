// The chart is a paper disc in a dial. It turns with the moon, so that old lines stay true.
import browser
import ../rules/point { chart_radius, km }
import ./brush { Pen, brass, circle, dot, glow, label, line, paper, stroke }
import ./layout { Layout, rim_radius }

const ruling = "rgb(90 80 50 / 0.13)"

// Paints with the origin at `x` on the predicted track, turned counterclockwise by `degrees`.
pub fn turned_about(pen: Pen, layout: Layout, x: F64, degrees: F64, paint: fn()) {
  pen.save()
  pen.translate(x, layout.station_y(0))
  pen.rotate(-degrees.to_radians())
  paint()
  pen.restore()
}

pub fn paint_chart(pen: Pen, layout: Layout) {
  glow(pen, 0.0, 0.0, layout.pixels(rim_radius + 3 * km), "4 8 20", 0.7, solid_to: 0.9)
  paint_dial(pen, layout)
  radius = layout.pixels(chart_radius)
  dot(pen, 0.0, 0.0, radius, paper)
  line(pen, (-radius, 0.0), (radius, 0.0), ruling, 1.0)
  line(pen, (0.0, -radius), (0.0, radius), ruling, 1.0)
  for distance in 10..40 by 10 {
    circle(pen, 0.0, 0.0, layout.pixels(distance * km))
    stroke(pen, ruling, 1.0)
    if layout.is_small() { continue }
    label(
      pen,
      "{distance} km",
      4.0,
      9.0 - layout.pixels(distance * km),
      "#968b6c",
      size: 10.0,
      align: :left,
    )
  }
}

fn paint_dial(pen: Pen, layout: Layout) {
  dot(pen, 0.0, 0.0, layout.pixels(rim_radius), "#10172c")
  stroke(pen, brass, 1.5)
  inner = layout.pixels(chart_radius)
  for degrees in 0..360 by 5 {
    is_numbered = degrees % 30 == 0
    pen.save()
    pen.rotate(F64(degrees).to_radians())
    if is_numbered and not layout.is_small() {
      label(pen, "{degrees}°", 0.0, -inner - layout.pixels(1700), brass, size: 10.0)
    } else {
      length = layout.pixels(if is_numbered { 2400 } else { 1000 })
      line(pen, (0.0, -inner), (0.0, -inner - length), "rgb(217 180 106 / 0.6)", 1.0)
    }

    pen.restore()
  }
}
