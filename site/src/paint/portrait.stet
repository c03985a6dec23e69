// The moon as it really is. The origin is its middle, and north is at the top.
import browser
import math { tau }
import random { Rng }
import ../rules/outline { Outline }
import ../rules/point { chart_radius, km }
import ./brush { Pen, circle, dot, glow }
import ./colors { space, translucent }
import ./layout { Layout }

const sunlit = "#fff8e6"
const unlit = "#0e0e22"
const lit_wall = translucent(sunlit, 0.4)

// The sky takes the place of the chart's paper.
pub fn paint_sky(pen: Pen, layout: Layout) {
  var rng = random.new(5)
  radius = layout.pixels(chart_radius)
  dot(pen, 0.0, 0.0, radius + 0.5, space)
  glow(pen, 0.0, 0.0, radius, "#3c50a0", 0.4)
  for _ in 0..260 {
    (x, y) = anywhere(edit rng, radius - 3.0)
    dot(pen, x, y, 0.4 + rng.float().powi(4), "rgb(235 240 255 / {0.3 + 0.7 * rng.float()})")
  }
}

pub fn paint_silhouette(pen: Pen, layout: Layout, outline: Outline) {
  trace_outline(pen, layout, outline)
  pen.fill_style = "rgb(3 5 14 / 0.88)"
  pen.fill()
}

// Only the outline is true. The craters are for show, and `seed` decides where they go.
pub fn paint_rock(pen: Pen, layout: Layout, outline: Outline, seed: Int) {
  var rng = random.new(seed)
  (radius, unit) = (layout.pixels(chart_radius), layout.pixels(km))
  pen.save()
  trace_outline(pen, layout, outline)
  pen.clip()
  dot(pen, 0.0, 0.0, radius, "hsl({rng.between(15, 45)} {rng.between(8, 24)}% 66%)")
  for patch in 0..90 {
    (x, y) = anywhere(edit rng, radius)
    glow(
      pen,
      x,
      y,
      unit * (3.0 + 7.0 * rng.float()),
      if patch % 2 == 0 { "#fff5e1" } else { "#322832" },
      0.2,
    )
  }

  for _ in 0..330 {
    (x, y) = anywhere(edit rng, radius)
    paint_crater(pen, x, y, unit * (0.25 + 0.5 * rng.float() + 3.4 * rng.float().powi(12)))
  }

  shade_limb(pen, layout, outline, "rgb(255 248 228 / 0.8)", 1.2 * unit)
  shade_limb(pen, layout, outline, translucent(unlit, 0.55), -8.0 * unit)
  shade_limb(pen, layout, outline, translucent(unlit, 0.7), -2.2 * unit)
  pen.restore()
}

// The sun is to the upper left, so that wall of a crater is in shade and the far wall is lit.
fn paint_crater(pen: Pen, x: F64, y: F64, radius: F64) {
  glow(pen, x - 0.2 * radius, y - 0.2 * radius, 1.3 * radius, sunlit, 0.16, solid_to: 0.7)
  bowl = pen.create_linear_gradient(x - radius, y - radius, x + radius, y + radius)
  bowl.add_color_stop(0.15, "rgb(35 28 40 / 0.6)")
  bowl.add_color_stop(0.6, "rgb(70 60 65 / 0.2)")
  bowl.add_color_stop(0.85, lit_wall)
  circle(pen, x, y, radius)
  pen.fill_style = bowl
  pen.fill()
}

// Has the space round the moon cast a soft shadow onto it, which rounds off a shape of any kind.
fn shade_limb(pen: Pen, layout: Layout, outline: Outline, color: Str, offset: F64) {
  reach = layout.pixels(chart_radius + 15 * km)
  trace_outline(pen, layout, outline)
  pen.rect(-reach, -reach, 2.0 * reach, 2.0 * reach)

  // A canvas measures its shadows in the screen's own pixels.
  device_offset = offset * window.device_pixel_ratio
  pen.shadow_color = color
  pen.shadow_offset_x = device_offset
  pen.shadow_offset_y = device_offset
  pen.shadow_blur = 1.6 * device_offset.abs()
  pen.fill_style = "#444"
  pen.fill(:evenodd)
}

fn trace_outline(pen: Pen, layout: Layout, outline: Outline) {
  pen.begin_path()
  for ring in outline.rings {
    for i, corner in ring {
      (x, y) = layout.offset_of(corner)
      if i == 0 { pen.move_to(x, y) } else { pen.line_to(x, y) }
    }

    pen.close_path()
  }
}

fn anywhere(edit rng: Rng, radius: F64) -> (F64, F64) {
  (distance, angle) = (radius * rng.float().sqrt(), tau * rng.float())
  (distance * angle.cos(), distance * angle.sin())
}
