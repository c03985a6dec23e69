// The countryside at night, seen from above. It's only scenery, and it never changes.
import browser
import math { tau }
import random { Rng }
import ../rules/lineup { road_end_km }
import ../rules/point { km }
import ./brush { Pen, dot, glow, label, line, stroke }
import ./colors { brass, mist, translucent }
import ./layout { Layout }

// Each place is given as shares of the stage's width and height.
const hills = [(0.04, 0.16), (0.33, 0.9), (0.02, 0.72), (0.36, 0.05), (0.98, 0.06), (0.97, 0.96)]
const villages = [(0.035, 0.34), (0.27, 0.14), (0.035, 0.64), (0.28, 0.74), (0.93, 0.9)]

pub fn paint_landscape(pen: Pen, layout: Layout) {
  var rng = random.new(11)
  land = pen.create_linear_gradient(0, 0, layout.width, layout.height)
  land.add_color_stop(0, "#22405a")
  land.add_color_stop(1, "#152340")
  pen.fill_style = land
  pen.fill_rect(0, 0, layout.width, layout.height)
  for (x, y) in hills {
    paint_hill(pen, edit rng, x * layout.width, y * layout.height, layout.pixels(km))
  }

  paint_river(pen, layout)
  for (x, y) in villages {
    paint_village(pen, edit rng, x * layout.width, y * layout.height, layout.pixels(km))
  }

  paint_track(pen, layout)
  paint_road(pen, layout)
}

fn paint_hill(pen: Pen, edit rng: Rng, x: F64, y: F64, unit: F64) {
  phase = tau * rng.float()
  for contour in 1..=7 {
    pen.begin_path()
    for step in 0..=72 {
      angle = tau * F64(step) / 72.0
      wobble =
        0.2 * (2.0 * angle + phase).sin() + 0.09 * (5.0 * angle + phase + F64(contour) / 3.0).sin()
      radius = 2.5 * unit * F64(contour) * (1.0 + wobble)
      pen.line_to(x + radius * angle.cos(), y + radius * angle.sin())
    }

    pen.fill_style = "rgb(140 200 200 / 0.022)"
    pen.fill()
    stroke(pen, "rgb(160 210 220 / 0.09)", 1.0)
  }
}

fn paint_river(pen: Pen, layout: Layout) {
  pen.begin_path()
  for step in 0..=120 {
    along = F64(step) / 120.0
    bend = 0.028 * (along * 17.0).sin() + 0.01 * (along * 47.0).sin()
    pen.line_to((0.15 - 0.09 * along + bend) * layout.width, along * layout.height)
  }

  stroke(pen, "rgb(110 175 225 / 0.2)", layout.pixels(600))
}

fn paint_village(pen: Pen, edit rng: Rng, x: F64, y: F64, unit: F64) {
  glow(pen, x, y, 5.0 * unit, "#ffbe6e", 0.14)
  for _ in 0..22 {
    (east, south) = (rng.normal() * 1.2 * unit, rng.normal() * unit)
    dot(pen, x + east, y + south, 0.13 * unit, "rgb(255 205 130 / {0.3 + 0.5 * rng.float()})")
  }
}

// Arrows run along the middle of the shadow's predicted track.
fn paint_track(pen: Pen, layout: Layout) {
  (y, size) = (layout.station_y(0), layout.pixels(600))
  for step in 0..14 {
    x = layout.pixels((2 + 3 * step) * km)
    pen.begin_path()
    for (east, south) in [(-size, -size), (0.0, 0.0), (-size, size)] {
      pen.line_to(x + east, y + south)
    }

    stroke(pen, translucent(brass, 0.35), 1.2)
  }
}

fn paint_road(pen: Pen, layout: Layout) {
  x = layout.road_x()
  line(pen, (x, 0.0), (x, layout.height), "rgb(10 18 36 / 0.55)", layout.pixels(1300))
  for station in -road_end_km..=road_end_km {
    reach = layout.pixels(if station % 10 == 0 { 1100 } else { 200 })
    y = layout.station_y(station)
    line(pen, (x - reach, y), (x + reach, y), "rgb(190 210 235 / 0.4)", 1.0)
  }

  if layout.is_small() { return }
  label(pen, "↑ North", 14.0, 18.0, mist, size: 11.0, align: :left)
  label(pen, "› › Predicted track", 14.0, layout.height - 18.0, brass, size: 11.0, align: :left)
}
