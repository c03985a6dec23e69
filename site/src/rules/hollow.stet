// Finds where an outline curves inward. One deep hollow is a notch, and two can make a waist.
import ./outline { Outline, Ring }
import ./point { Point, km }

// Anything shallower is only a dent.
const deepest_dent = 4 * km

// A part of a ring that a band stretched round it wouldn't touch. The band spans its two ends.
pub type Hollow { shore: List<Point> } where shore.size >= 2

pub fn deep_hollows(ring: Ring) -> List<Hollow> {
  (touched, twice_round) = (outermost_corners(ring), ring + ring)
  var hollows = List<Hollow>()
  for i, from in touched {
    to = touched.get(i + 1) else (touched[0] + ring.size)
    hollow = Hollow { shore: twice_round[from..to + 1] }
    if hollow.is_deep() { hollows.push(hollow) }
  }

  hollows
}

// A circle that rests in a wide, shallow hollow sticks out of it. So the circle's center may be up
// to 3 km outside the mouth, as it is on moons 17, 26 and 188.
pub fn Hollow.holds(self, center: Point) -> Bool {
  (from, to) = @mouth()
  Outline.of(@shore).covers(center) or center.distance_to_edge(from, to) <= F64(3 * km)
}

// Whether the two come in from opposite sides, with the point at the neck between them. It may be
// anywhere that the way across is within a kilometer of the shortest.
pub fn Hollow.makes_neck_at(self, other: Hollow, point: Point) -> Bool {
  (span, other_span) = (@span(), other.span())
  if span.x * other_span.x + span.y * other_span.y >= 0 { return false }
  across = @distance_to(point) + other.distance_to(point)
  @shore.all(corner => across <= other.distance_to(corner) + F64(km))
}

fn Hollow.mouth(self) -> (Point, Point) { (@shore[0], @shore[@shore.size - 1]) }

fn Hollow.span(self) -> Point {
  (from, to) = @mouth()
  Point { x: to.x - from.x, y: to.y - from.y }
}

fn Hollow.is_deep(self) -> Bool {
  (from, to) = @mouth()
  @shore.any(corner => corner.distance_to_edge(from, to) > F64(deepest_dent))
}

fn Hollow.distance_to(self, point: Point) -> F64 {
  var nearest = F64.infinity()
  for corner in @shore { nearest = min(nearest, corner.distance_to(point)) }
  nearest
}

// The positions of the corners that the band touches, in order, by Andrew's monotone chain.
fn outermost_corners(ring: Ring) -> List<Int> {
  positions = List.filled_by(ring.size, i => Int(i))
  eastward = positions.sorted_by(i => (ring[i].x, ring[i].y))
  var is_touched = List.filled(ring.size, false)
  for sweep in [eastward, eastward.reversed()] {
    var chain = List<Int>()
    for next in sweep {
      while chain is [.., a, b] and turns_right(ring[a], ring[b], ring[next]) { _ = chain.pop() }
      chain.push(next)
    }

    for i in chain { is_touched[i] = true }
  }

  positions.filter(i => is_touched[i])
}

fn turns_right(a: Point, b: Point, c: Point) -> Bool {
  (b.x - a.x) * (c.y - a.y) < (b.y - a.y) * (c.x - a.x)
}
