// Two moons whose answers have been worked out, for telescopes that stay at the same stations.
import ./rules/point { Point, km }

// Moon 4 has a notch and a companion, and turns 45° a night.
pub const moon_4_stations = [24, 8, -4, -38]

// Each blink's night and station, and its western and eastern ends in meters. They were worked out
// from the moon's corners, apart from the page.
pub const moon_4_blinks = [
  (0, 24, 14_114, 24_475), (0, 8, -8018, 20_245), (0, -4, -24_842, 27_278),
  (1, 8, -16_955, 22_920), (1, -4, -11_281, 18_425),
  (2, 24, -25_880, -22_169), (2, 24, -2170, 8682), (2, 8, -17_705, 16_695),
  (2, -4, -18_240, 17_857),
  (3, 8, -20_211, 16_827), (3, -4, -35_460, -26_528), (3, -4, -19_217, 20_988),
]

// A place on one of moon 4's lines, as the chart lies for a later night.
pub fn on_line(night: Int, station: Int, east: Int, tonight: Int = 3) -> Point {
  Point { x: east, y: station * km }.turned(45 * (tonight - night))
}

// On moon 250's first night, a bank from 13 km N to 21 km N stays open, one from 2 km N to 10 km S
// closes, and the shadow passes 2 km north.
pub const moon_250_stations = [16, 0, -14]

// Each blink's night, how far north of the shadow's middle it was, and its western and eastern ends
// in meters. They were worked out from the moon's corners, apart from the page.
pub const moon_250_blinks = [
  (0, 14, -13_539, 17_297), (0, -16, -506, 10_228), (1, 22, -4881, 1263), (1, -8, 5851, 17_601),
  (2, -10, -16_304, 6765), (3, 15, -21_935, 12_468), (3, -1, 23_667, 33_699),
  (4, 16, 17_346, 27_137), (4, -14, -18_226, 17_534),
]
