// Shapes that are simple enough to work out answers for by hand.
import ./outline { Outline, Ring }
import ./point { Point, km }

pub fn at_km(x: Int, y: Int) -> Point { Point { x: x * km, y: y * km } }

pub fn ring_km(corners: [(Int, Int)]) -> Ring { corners.map(((x, y)) => at_km(x, y)) }

pub fn box_km(west: Int, south: Int, east: Int, north: Int) -> Ring {
  ring_km([(west, south), (east, south), (east, north), (west, north)])
}

// It's 30 km by 20 km, and off center. A slot 6 km wide comes in from its north side.
pub fn slotted_block() -> Outline {
  corners = [(-10, -10), (20, -10), (20, 10), (6, 10), (6, 0), (0, 0), (0, 10), (-10, 10)]
  Outline { rings: [ring_km(corners)] }
}
