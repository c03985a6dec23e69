import ./point { Point }
import ./shapes { box_km, ring_km, slotted_block }

test "the star vanishes at the eastern edge, and returns at the western one" {
  report = observe(slotted_block(), -5)
  expect report.blinks == [Blink { vanished: 1000, returned: 2500 }]
  expect report.blinks[0].length() == 30 * km
}

test "the star shines through a slot" {
  expect observe(slotted_block(), 5).blinks
    == [Blink { vanished: 1000, returned: 1700 }, Blink { vanished: 2000, returned: 2500 }]
}

test "a companion that leads blinks first" {
  pair = Outline { rings: [box_km(-10, -10, 10, 10), box_km(20, -3, 26, 3)] }
  expect observe(pair, 0).blinks
    == [Blink { vanished: 700, returned: 1000 }, Blink { vanished: 1500, returned: 2500 }]
}

test "a telescope outside the shadow reports its miss" {
  report = observe(slotted_block(), 11)
  expect report.is_miss() and report.north_km == 11
}

test "a graze has a return too" {
  diamond = Outline { rings: [ring_km([(0, -4), (8, 0), (0, 4), (-8, 0)])] }
  expect observe(diamond, -4).blinks == [Blink { vanished: 2000, returned: 2000 }]
}

// The range is small, so that corners often repeat, or lie right on the telescope's line.
type Near = Int where -4 <= it <= 4

test "the star is dark just while the shadow covers the telescope" (
  corners: List<(Near, Near)>,
  station: Near,
) {
  shadow = Outline { rings: [corners.map(((x, y)) => Point { x: x * km, y: y * km })] }
  report = observe(shadow, station)
  for ms in 1750..2250 by 5 {
    expect report.is_dark_at(ms) == shadow.covers(Point { x: place_at(ms), y: station * km })
  }
}
