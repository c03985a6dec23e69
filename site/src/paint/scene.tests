// These read the canvas back on moon 4, which has a notch and a companion, and turns 45° a night.
import test_tabs { BrowserTab, wait }
import ../known_moons { moon_4_stations }
import ../player {
  color_at, color_of, night_colors, open_saved, paper, pixel_x, pixel_y, point_on_chart, road_x,
  sampled, shows_star, stage, start_pass,
}
import ../rules/shapes { at_km }
import ../rules/stand_ins { revealed, surveyed }

with test_tabs

// Each blink's night and station, and its western and eastern ends in meters. They were worked out
// from the moon's corners, apart from the page.
const blinks = [
  (0, 24, 14_114, 24_475), (0, 8, -8018, 20_245), (0, -4, -24_842, 27_278),
  (1, 8, -16_955, 22_920), (1, -4, -11_281, 18_425),
  (2, 24, -25_880, -22_169), (2, 24, -2170, 8682), (2, 8, -17_705, 16_695),
  (2, -4, -18_240, 17_857),
  (3, 8, -20_211, 16_827), (3, -4, -35_460, -26_528), (3, -4, -19_217, 20_988),
]

// A place on one night's line, as the chart lies for a later night.
fn on_line(night: Int, station: Int, east: Int, tonight: Int = 3) -> Point {
  Point { x: east, y: station * km }.turned(45 * (tonight - night))
}

test "every blink of every night is on the chart, with a dot at each end" {
  tab = open_saved(surveyed(4, moon_4_stations, 4))
  for (night, station, west, east) in blinks {
    // Only a dot reaches 400 meters past the end.
    for place in [west - 400, west + 1500, east + 400] {
      expect color_of(tab, on_line(night, station, place)) == night_colors[night]
    }
  }
}

test "a miss leaves a thin line on the chart" {
  tab = open_saved(surveyed(4, moon_4_stations, 4))
  for night in 0..4 {
    color = color_of(tab, on_line(night, -38, 5 * km))
    expect color != paper and color != night_colors[night]
    expect color_of(tab, on_line(night, -37, 5 * km)) == paper
  }
}

test "a pass draws nothing that hasn't reached the telescopes" {
  tab = open_saved(surveyed(4, moon_4_stations, 0))
  start_pass(tab)
  wait(1200ms)

  // About 0.8 s has been recorded. C has gone dark, and B's blink is 25 pixels short of the road.
  expect color_at(tab, road_x + 18.0, pixel_y(-4.0)) == night_colors[0]
  for west in 16..60 by 2 {
    (red, _, blue) = color_at(tab, road_x - F64(west), pixel_y(8.0))
    expect red < blue
  }
}

test "a later pass has its own blinks, and leaves the earlier lines where they were" {
  tab = open_saved(surveyed(4, moon_4_stations, 1))
  start_pass(tab)
  wait(1400ms)

  // At this time on the first night, the companion was over A.
  expect shows_star(tab, 24) and not shows_star(tab, 8)
  expect color_of(tab, on_line(0, -4, -20 * km, tonight: 1)) == night_colors[0]
}

test "two moons that every telescope has missed look the same, even during a pass" {
  set_time_limit(120s)
  tabs = [8, 29].map(number => open_saved(surveyed(number, [-30, -34, -38], 3)))
  before = sampled(tabs[0])
  expect before == sampled(tabs[1])
  for tab in tabs { start_pass(tab) }
  wait(2400ms)
  during = sampled(tabs[0])
  expect during == sampled(tabs[1]) and during != before
  for tab in tabs { tab.click("Skip ahead") }
  expect sampled(tabs[0]) == sampled(tabs[1])
  expect tabs[0].screen().replace("Cobble Moon 8", "Sorrel 2 Moon 29") == tabs[1].screen()
}

test "the blur of the shadow is over the road in the middle of a pass" {
  tab = open_saved(surveyed(4, moon_4_stations, 0))
  start_pass(tab)
  wait(2400ms)
  expect tab.color_at(stage(), road_x + 60.0, pixel_y(0.0)).a > 200
  expect tab.color_at(stage(), road_x + 60.0, pixel_y(40.0)).a == 0
}

// Whether there's a fine or dashed line at a place, or a few pixels to its east.
fn is_marked(tab: BrowserTab, place: Point) -> Bool {
  any east in 0..=900 by 150 { color_of(tab, Point { ..place, x: place.x + east }) != paper }
}

test "a dashed line shows where each telescope's line will fall" {
  tab = open_saved(surveyed(4, moon_4_stations, 1))
  expect is_marked(tab, at_km(25, 24)) and not is_marked(tab, at_km(25, -24))
}

test "the chart's rings are 10 km apart, and its axes turn with the moon" {
  tab = open_saved(surveyed(4, [38, 34, -34, -38], 1))
  for radius in [10, 20, 30] {
    expect is_marked(tab, at_km(0, radius)) and not is_marked(tab, at_km(0, radius - 1))
  }

  expect is_marked(tab, at_km(11, 11)) and not is_marked(tab, at_km(-15, 0))
}

test "the pencil's ring follows the pointer" {
  tab = open_saved(surveyed(4, moon_4_stations, 4))
  expect not is_marked(tab, at_km(15, 21))
  point_on_chart(tab, (14.0, 21.0))
  expect is_marked(tab, at_km(15, 21))
}

test "the reveal shows both bodies, under the drawing and every measured edge" {
  tab = open_saved(revealed(4, moon_4_stations))

  // The rock is warm and the sky is blue. C's last line crossed the companion, a gap and the moon.
  is_warm = [-32, -23, -10].map(east => {
    (red, _, blue) = color_of(tab, at_km(east, -4))
    red > blue
  })

  expect is_warm == [true, false, true]
  expect color_of(tab, at_km(9, 4).turned(135)) == (143, 240, 228)
  for (night, station, west, east) in blinks {
    for place in [west, east] {
      expect color_of(tab, on_line(night, station, place)) == paper
    }
  }
}

// The colors along a row of pixels.
fn row(tab: BrowserTab, west: F64, east: F64, y: F64) -> List<(Int, Int, Int)> {
  List.filled_by(
    (east - west).to_int_clamped(0, 99) / 2,
    i => color_at(tab, west + 2.0 * F64(i), y),
  )
}

test "no telescope's line, aimed or recorded, runs through a ring's label" {
  set_time_limit(120s)
  nights = each(3, 4)
  through = open_saved(surveyed(8, [-2, -34, -38], nights))
  clear = open_saved(surveyed(29, [-30, -34, -38], nights))
  (x, y) = (pixel_x(10.0), pixel_y(-2.0))
  expect row(through, x - 14.0, x + 14.0, y) == row(clear, x - 14.0, x + 14.0, y)
  expect row(through, x + 22.0, x + 38.0, y) != row(clear, x + 22.0, x + 38.0, y)
}

test "the track's arrows don't show through the label of a telescope that's on it" {
  tab = open_saved(surveyed(8, [], 0))
  for x in 80..140 by 6 { expect tab.color_at(stage(), F64(x), pixel_y(0.0)).a == 255 }
  expect tab.color_at(stage(), 40.0, pixel_y(0.0)).a == 0
}

test "a phone has a label as long as a distance beside a resting telescope" {
  tab = open_saved(surveyed(8, [30], 1))
  tab.resize(320, 700)
  wait(100ms)

  // The stage is 241 pixels high, so 30 km north is 40 from the top. Only lettering is this pale.
  for west in [4.0, 18.0, 32.0] {
    expect any y in 38..=41 {
      row(tab, west, west + 12.0, F64(y)).any(color => color.2 > 150)
    }
  }
}
