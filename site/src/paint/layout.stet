// Where things are on the stage. The ground is on the left and the chart is on the right, at the
// same scale, so each telescope is level with the line that it draws.
import ../rules/point { Point, chart_radius, km }

// The chart's rim, which has the dial on it, ends here.
pub const rim_radius = chart_radius + 3500
const half_height = 45 * km

// The stage's size in CSS pixels.
pub data Layout { width: F64, height: F64 }

pub fn Layout.pixels(self, meters: Int) -> F64 { F64(meters) * @height / F64(2 * half_height) }

pub fn Layout.chart_x(self) -> F64 { @width - @height / 2.0 }

pub fn Layout.chart_middle(self) -> (F64, F64) { (@chart_x(), @station_y(0)) }

// Where the ground is narrow, the road keeps close to the chart, to leave room for the labels.
pub fn Layout.road_x(self) -> F64 {
  ground = @width - @height
  max(ground * 0.68, min(ground - @pixels(3 * km), 100.0))
}

pub fn Layout.station_y(self, station: Int) -> F64 { @height / 2.0 - @pixels(station * km) }

// How far right of the chart's middle a point is, and how far down.
pub fn Layout.offset_of(self, point: Point) -> (F64, F64) { (@pixels(point.x), -@pixels(point.y)) }

// A phone has no room for the less needed labels.
pub fn Layout.is_small(self) -> Bool { @width < 620.0 }

// The place under a pixel, measured from the middle of the chart, with north at the top.
pub fn Layout.point_at(self, x: F64, y: F64) -> Point {
  Point.nearest((x - @chart_x()) / @pixels(1), (@height / 2.0 - y) / @pixels(1))
}

test "a pixel and its place agree" {
  layout = Layout { width: 1300.0, height: 900.0 }
  expect layout.station_y(10) == 350.0
  expect layout.point_at(900.0, 350.0) == Point { x: 5 * km, y: 10 * km }
}
