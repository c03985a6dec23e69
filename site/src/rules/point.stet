// Places are in whole meters, so that which side of a line a point is on is never in doubt.
import json { Json }

pub const km = 1000

// The chart is a disc of this radius, and every moon fits inside it however it turns.
pub const chart_radius = 40 * km

// x runs east and y runs north, from the point that the moon turns about.
pub data Point { x: Int, y: Int }
pub Point is Json

pub const origin = Point { x: 0, y: 0 }

pub fn Point.nearest(x: F64, y: F64) -> Point {
  Point { x: x.round().to_int_clamped(), y: y.round().to_int_clamped() }
}

// Turns the point counterclockwise about the origin.
pub fn Point.turned(self, degrees: Int) -> Point {
  angle = F64(degrees).to_radians()
  (x, y) = (F64(@x), F64(@y))
  Point.nearest(x * angle.cos() - y * angle.sin(), x * angle.sin() + y * angle.cos())
}

pub fn Point.distance_to(self, other: Point) -> F64 {
  (F64(other.x) - F64(@x)).hypot(F64(other.y) - F64(@y))
}

// The distance to the nearest part of the straight edge between two corners.
pub fn Point.distance_to_edge(self, from: Point, to: Point) -> F64 {
  if from == to { return @distance_to(from) }
  (x, y) = (F64(@x) - F64(from.x), F64(@y) - F64(from.y))
  (run, rise) = (F64(to.x) - F64(from.x), F64(to.y) - F64(from.y))
  along = ((x * run + y * rise) / (run * run + rise * rise)).clamp(0.0, 1.0)
  (x - along * run).hypot(y - along * rise)
}

// The point that's this share of the way to the other one.
pub fn Point.toward(self, other: Point, share: F64) -> Point {
  Point.nearest(F64(@x) + share * F64(other.x - @x), F64(@y) + share * F64(other.y - @y))
}
