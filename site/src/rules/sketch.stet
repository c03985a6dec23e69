// The player's drawing of the moon, in the moon's own frame.
import json { Json }
import ./outline { Ring }
import ./point { Point, chart_radius, km, origin }

// A path closes when it comes back this near to its start.
const closing_reach = 2 * km

// A point that's nearer than this to the one before adds nothing.
const shortest_step = 700

pub type SketchPoint = Point
  where -chart_radius <= it.x <= chart_radius and -chart_radius <= it.y <= chart_radius

// `path` is the loop that's still being drawn.
pub data Sketch { loops: List<List<SketchPoint>> = [], path: List<SketchPoint> = [] }
pub Sketch is Json

// Extends the path, or closes it. A point that's off the chart is ignored.
pub fn Sketch.add(edit self, point: Point) {
  if point.distance_to(origin) > F64(chart_radius) { return }
  corner = SketchPoint.of(point) else return
  if @closes_at(point) {
    @close()
  } else if not (@path.last() is some(last) and last.distance_to(point) < F64(shortest_step)) {
    @path.push(corner)
  }
}

// The path has to have left its start before it can come back.
pub fn Sketch.closes_at(self, point: Point, reach: Int = closing_reach) -> Bool {
  start = @path.first() else return false
  @can_close()
    and point.distance_to(start) <= F64(reach)
    and @path.any(corner => corner.distance_to(start) > F64(2 * reach))
}

// A freehand loop seldom ends just where it began, so it's given more leeway than a click is. It
// takes no more than it needs, or a small loop would never have gone far enough to come back.
pub fn Sketch.end_stroke(edit self) {
  [start, .., last] = @path else return
  gap = last.distance_to(start).ceil().to_int_clamped(closing_reach, 5 * km)
  if @closes_at(last, reach: gap) { @close() }
}

pub fn Sketch.can_close(self) -> Bool { @path.size >= 3 }

pub fn Sketch.close(edit self) {
  if @can_close() { @loops.push(replace(edit @path, [])) }
}

// What gets judged. A path that was left open counts as if it had been closed.
pub fn Sketch.rings(self) -> List<Ring> {
  (@loops + [@path])
    .filter(ring => ring.size >= 3)
    .map(ring => ring.map(corner => Point { ..corner }))
}
