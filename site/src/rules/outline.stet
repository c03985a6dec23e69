// A shape's outline, and where a line from west to east crosses it.
import ./point { Point }

// A closed loop of corners. The last is joined to the first.
pub type Ring = List<Point>

// There's one ring for each separate body.
pub data Outline { rings: List<Ring> }

pub fn Outline.of(ring: Ring) -> Outline { Outline { rings: [ring] } }

pub fn Outline.turned(self, degrees: Int) -> Outline {
  // No body or corner is lost, and they all turn together.
  claim result.rings.size == @rings.size
  claim every r, ring in @rings {
    result.rings[r].size == ring.size
      and every c, corner in ring { result.rings[r][c] == corner.turned(degrees) }
  }

  Outline { rings: @rings.map(ring => ring.map(corner => corner.turned(degrees))) }
}

// A corner that's exactly on the line counts as south of it. So a line through a corner crosses
// just one of the two edges that meet there, unless it only grazes the shape.
fn is_north(corner: Point, y: Int) -> Bool { corner.y > y }

pub spec fn is_to_one_side(ring: [Point], y: Int) -> Bool {
  (every corner in ring { corner.y > y }) or (every corner in ring { corner.y <= y })
}

fn edge_crossing(from: Point, to: Point, y: Int) -> Int {
  require is_north(from, y) != is_north(to, y)

  // The answer is within a meter of the edge.
  spec rise = to.y - from.y
  claim ((result - from.x) * rise - (y - from.y) * (to.x - from.x)).abs() < rise.abs()

  from.x + (y - from.y) * (to.x - from.x) / (to.y - from.y)
}

// One crossing for each edge that straddles the line, of those that end at the first `count`
// corners.
pub spec fn crossings_up_to(ring: [Point], y: Int, count: Int) -> [Int] {
  if not 0 < count <= ring.size { return [] }
  (from, to) = (ring[if count == 1 { ring.size - 1 } else { count - 2 }], ring[count - 1])
  earlier = crossings_up_to(ring, y, count - 1)
  if min(from.y, to.y) <= y < max(from.y, to.y) {
    earlier + [edge_crossing(from, to, y)]
  } else {
    earlier
  }
}

// The x of each place where the line at `y` crosses the ring, in the order that the ring goes.
pub fn ring_crossings(ring: [Point], y: Int) -> List<Int> {
  // A line that goes into a closed loop has to come out again.
  claim result.size % 2 == 0
  claim result.is_empty() == is_to_one_side(ring, y)
  claim result == crossings_up_to(ring, y, ring.size)

  var found = List<Int>()
  start = ring.last() else return found
  var previous = start
  for at, corner in ring {
    invariant previous == if at == 0 { start } else { ring[at - 1] }
    invariant (found.size % 2 == 0) == (is_north(previous, y) == is_north(start, y))
    invariant found.is_empty()
      == every past in ring[..at] { is_north(past, y) == is_north(start, y) }

    if is_north(previous, y) != is_north(corner, y) {
      found.push(edge_crossing(previous, corner, y))
    }

    previous = corner
  }

  found
}

pub fn Outline.crossings(self, y: Int) -> List<Int> {
  claim result.size % 2 == 0
  claim result.is_empty() == every ring in @rings { is_to_one_side(ring, y) }
  claim result == @rings.flat_map(ring => ring_crossings(ring, y))

  var found = List<Int>()
  for ring in @rings { found.append(ring_crossings(ring, y)) }
  found
}

// A place on a line is inside a shape if an odd number of the line's crossings are west of it.
pub fn is_inside(crossings: [Int], x: Int) -> Bool {
  crossings.count(crossing => crossing < x) % 2 == 1
}

pub fn Outline.covers(self, point: Point) -> Bool { is_inside(@crossings(point.y), point.x) }

// The diameter of the largest circle about `center` that the outline doesn't enter.
pub fn Outline.width_at(self, center: Point) -> Int {
  var radius = F64.infinity()
  for ring in @rings {
    for i, corner in ring {
      radius = min(radius, center.distance_to_edge(corner, ring[(i + 1) % ring.size]))
    }
  }

  (2.0 * radius).floor().to_int_clamped()
}
