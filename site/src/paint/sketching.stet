// The player's drawing. The origin is the middle of the chart, which has been turned already.
import browser
import ../rules/point { Point }
import ../rules/sketch { Sketch }
import ./brush { Pen, circle, dot, line, stroke, trace_path }
import ./colors { ink, paper, space, translucent }
import ./layout { Layout }

pub fn paint_sketch(pen: Pen, layout: Layout, sketch: Sketch) {
  for ring in sketch.rings() {
    trace_path(pen, layout, ring)
    pen.close_path()

    // This is the canvas's name for the rule in rules/inside.stet, so what's shaded is judged.
    pen.fill_style = translucent(ink, 0.2)
    pen.fill(:nonzero)
    stroke(pen, ink, 1.0, dash: 3.0)
  }

  for ring in sketch.loops {
    trace_path(pen, layout, ring)
    pen.close_path()
    stroke(pen, ink, 2.5)
  }

  start = sketch.path.first() else return
  trace_path(pen, layout, sketch.path)
  stroke(pen, ink, 2.5)
  (x, y) = layout.offset_of(start)
  dot(pen, x, y, 6.0, paper)
  stroke(pen, ink, 2.5)
}

// The drawing as a bright line, and the dots that it was drawn from, to lay over the real moon.
pub fn paint_tracing(pen: Pen, layout: Layout, sketch: Sketch, edge_points: [Point]) {
  for ring in sketch.rings() {
    trace_path(pen, layout, ring)
    pen.close_path()
    stroke(pen, translucent(space, 0.45), 4.0)
    stroke(pen, "#8ff0e4", 2.0)
  }

  for point in edge_points {
    (x, y) = layout.offset_of(point)
    dot(pen, x, y, max(1.8, layout.pixels(450)), paper)
    stroke(pen, ink, 1.0)
  }
}

// Shows where the next point would go.
pub fn paint_pencil(pen: Pen, layout: Layout, sketch: Sketch, tip: Point) {
  (x, y) = layout.offset_of(tip)
  if sketch.path.last() is some(last) { line(pen, layout.offset_of(last), (x, y), ink, 1.0) }
  circle(pen, x, y, if sketch.closes_at(tip) { 13.0 } else { 8.0 })
  stroke(pen, ink, 1.5)
}
