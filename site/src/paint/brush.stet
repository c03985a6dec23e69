// The small strokes that the pictures are made of.
import browser
import math { tau }
import ../rules/point { Point }
import ./colors { ground, translucent }
import ./layout { Layout }

pub type Pen = CanvasRenderingContext2D

// Wipes the canvas, and gives it as many pixels as the screen has, so that lines are sharp.
pub fn fresh_pen(canvas: HTMLCanvasElement, layout: Layout) -> Pen? {
  ratio = window.device_pixel_ratio
  canvas.width = (layout.width * ratio).round().to_int_clamped()
  canvas.height = (layout.height * ratio).round().to_int_clamped()
  pen = try canvas.get_context("2d")
  pen.scale(ratio, ratio)
  pen.line_cap = :round
  pen.line_join = :round
  pen.text_baseline = :middle
  pen
}

pub fn circle(pen: Pen, x: F64, y: F64, radius: F64) {
  pen.begin_path()
  pen.arc(x, y, radius, 0, tau)
}

pub fn dot(pen: Pen, x: F64, y: F64, radius: F64, color: Str) {
  circle(pen, x, y, radius)
  pen.fill_style = color
  pen.fill()
}

// A disc that fades out toward its edge. Its color is written as "#rrggbb".
pub fn glow(pen: Pen, x: F64, y: F64, radius: F64, color: Str, alpha: F64, solid_to: F64 = 0.0) {
  fade = pen.create_radial_gradient(x, y, 0, x, y, radius)
  fade.add_color_stop(solid_to, translucent(color, alpha))
  fade.add_color_stop(1, translucent(color, 0.0))
  circle(pen, x, y, radius)
  pen.fill_style = fade
  pen.fill()
}

pub fn faded(pen: Pen, alpha: F64, paint: fn()) {
  if alpha <= 0.0 { return }
  pen.save()
  pen.global_alpha = pen.global_alpha * alpha
  paint()
  pen.restore()
}

// Paints with the origin at this pixel.
pub fn with_origin(pen: Pen, pixel: (F64, F64), paint: fn()) {
  pen.save()
  pen.translate(pixel.0, pixel.1)
  paint()
  pen.restore()
}

// The same, turned counterclockwise by `degrees`.
pub fn turned_about(pen: Pen, pixel: (F64, F64), degrees: F64, paint: fn()) {
  with_origin(pen, pixel, () => {
    pen.rotate(-degrees.to_radians())
    paint()
  })
}

// Strokes the current path.
pub fn stroke(pen: Pen, color: Str, width: F64, dash: F64 = 0.0) {
  pen.save()
  pen.stroke_style = color
  pen.line_width = width
  if dash > 0.0 { pen.set_line_dash([dash, dash + width]) }
  pen.stroke()
  pen.restore()
}

pub fn line(pen: Pen, from: (F64, F64), to: (F64, F64), color: Str, width: F64, dash: F64 = 0.0) {
  pen.begin_path()
  pen.move_to(from.0, from.1)
  pen.line_to(to.0, to.1)
  stroke(pen, color, width, dash: dash)
}

pub fn label(
  pen: Pen,
  text: Str,
  x: F64,
  y: F64,
  color: Str,
  size: F64 = 12.0,
  align: CanvasTextAlign = :center,
) {
  set_font(pen, size)
  pen.text_align = align
  pen.fill_style = color
  pen.fill_text(text, x, y)
}

// A label that ends at `east`, on a patch that hides whatever would run through it. It's squeezed
// if it would begin off the canvas.
pub fn patched_label(pen: Pen, text: Str, east: F64, y: F64, color: Str, size: F64) {
  set_font(pen, size)
  width = min(pen.measure_text(text).width, east - 2.0)
  pen.begin_path()
  pen.round_rect(east - width - 3.0, y - 0.6 * size, width + 6.0, 1.15 * size, 3.0)
  pen.fill_style = ground
  pen.fill()
  pen.text_align = :right
  pen.fill_style = color
  pen.fill_text(text, east, y, width)
}

fn set_font(pen: Pen, size: F64) { pen.font = "500 {size}px system-ui, sans-serif" }

pub fn trace_path(pen: Pen, layout: Layout, corners: [Point]) {
  pen.begin_path()
  for corner in corners {
    (x, y) = layout.offset_of(corner)
    pen.line_to(x, y)
  }
}
