// Shapes that are simple enough to work out answers for by hand.
import random
import ./outline { Outline, Ring }
import ./point { Point, km }

pub fn at_km(x: Int, y: Int) -> Point { Point { x: x * km, y: y * km } }

pub fn ring_km(corners: [(Int, Int)]) -> Ring { corners.map(((x, y)) => at_km(x, y)) }

pub fn box_km(west: Int, south: Int, east: Int, north: Int) -> Ring {
  ring_km([(west, south), (east, south), (east, north), (west, north)])
}

// It's 30 km by 20 km, and off center. A slot 6 km wide comes in from its north side.
pub fn slotted_block() -> Outline {
  corners = [(-10, -10), (20, -10), (20, 10), (6, 10), (6, 0), (0, 0), (0, 10), (-10, 10)]
  Outline { rings: [ring_km(corners)] }
}

// How many more times a loop goes counterclockwise round a place than clockwise. This adds up the
// angles that someone there would turn through to watch the pencil, and uses no crossings.
pub fn turns_watched(ring: [Point], place: Point) -> Int {
  var degrees = 0.0
  for i, from in ring {
    to = ring[(i + 1) % ring.size]
    (a, b) = (
      Point { x: from.x - place.x, y: from.y - place.y },
      Point { x: to.x - place.x, y: to.y - place.y },
    )
    degrees += F64(a.x * b.y - a.y * b.x).atan2(F64(a.x * b.x + a.y * b.y)).to_degrees()
  }

  (degrees / 360.0).round().to_int_clamped()
}

// A loop that wanders among 25 places, so that it often crosses, repeats and retraces itself. They
// are a few meters off the grid, so that no edge runs through the middle of a square that's judged.
pub fn scribble(seed: Int) -> Ring {
  var rng = random.new(seed)
  List.filled_by(3 + rng.below(14), _ => Point {
    x: (rng.below(5) - 2) * 12 * km + 17,
    y: (rng.below(5) - 2) * 12 * km,
  })
}
