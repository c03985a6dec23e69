// These read the canvas back, mostly on moon 4. The telescopes' lines are in chords.tests.
import test_tabs { BrowserTab, wait }
import ../known_moons { moon_4_blinks, moon_4_stations, on_line }
import ../player {
  color_at, color_of, open_saved, paper, pixel_x, pixel_y, point_on_chart, road_x, sampled, stage,
  start_pass,
}
import ../rules/shapes { at_km }
import ../rules/stand_ins { revealed, surveyed }

with test_tabs

test "two moons that every telescope has missed look the same, even during a pass" {
  set_time_limit(120s)
  tabs = [8, 29].map(number => open_saved(surveyed(number, [-30, -34, -38], 3)))
  before = sampled(tabs[0])
  expect before == sampled(tabs[1])
  for tab in tabs { start_pass(tab) }
  wait(2400ms)
  during = sampled(tabs[0])
  expect during == sampled(tabs[1]) and during != before
  for tab in tabs { tab.click("Skip ahead") }
  expect sampled(tabs[0]) == sampled(tabs[1])
  expect tabs[0].screen().replace("Cobble Moon 8", "Sorrel 2 Moon 29") == tabs[1].screen()
}

test "the blur of the shadow is over the road in the middle of a pass" {
  tab = open_saved(surveyed(4, moon_4_stations, 0))
  start_pass(tab)
  wait(2400ms)
  expect tab.color_at(stage(), road_x + 60.0, pixel_y(0.0)).a > 200
  expect tab.color_at(stage(), road_x + 60.0, pixel_y(40.0)).a == 0
}

// Whether there's a fine or dashed line at a place, or a few pixels to its east.
fn is_marked(tab: BrowserTab, place: Point) -> Bool {
  any east in 0..=900 by 150 { color_of(tab, Point { ..place, x: place.x + east }) != paper }
}

test "a dashed line shows where each telescope's line will fall" {
  tab = open_saved(surveyed(4, moon_4_stations, 1))
  expect is_marked(tab, at_km(25, 24)) and not is_marked(tab, at_km(25, -24))
}

test "the chart's rings are 10 km apart, and its axes turn with the moon" {
  tab = open_saved(surveyed(4, [38, 34, -34, -38], 1))
  for radius in [10, 20, 30] {
    expect is_marked(tab, at_km(0, radius)) and not is_marked(tab, at_km(0, radius - 1))
  }

  expect is_marked(tab, at_km(11, 11)) and not is_marked(tab, at_km(-15, 0))
}

test "the pencil's ring follows the pointer" {
  tab = open_saved(surveyed(4, moon_4_stations, 4))
  expect not is_marked(tab, at_km(15, 21))
  point_on_chart(tab, (14.0, 21.0))
  expect is_marked(tab, at_km(15, 21))
}

test "the reveal shows both bodies, under the drawing and every measured edge" {
  tab = open_saved(revealed(4, moon_4_stations))

  // The rock is warm and the sky is blue. C's last line crossed the companion, a gap and the moon.
  is_warm = [-32, -23, -10].map(east => {
    (red, _, blue) = color_of(tab, at_km(east, -4))
    red > blue
  })

  expect is_warm == [true, false, true]
  expect color_of(tab, at_km(9, 4).turned(135)) == (143, 240, 228)
  for (night, station, west, east) in moon_4_blinks {
    for place in [west, east] {
      expect color_of(tab, on_line(night, station, place)) == paper
    }
  }
}

// The colors along a row of pixels.
fn row(tab: BrowserTab, west: F64, east: F64, y: F64) -> List<(Int, Int, Int)> {
  List.filled_by(
    (east - west).to_int_clamped(0, 99) / 2,
    i => color_at(tab, west + 2.0 * F64(i), y),
  )
}

test "no telescope's line, aimed or recorded, runs through a ring's label" {
  set_time_limit(120s)
  nights = each(3, 4)
  through = open_saved(surveyed(8, [-2, -34, -38], nights))
  clear = open_saved(surveyed(29, [-30, -34, -38], nights))
  (x, y) = (pixel_x(10.0), pixel_y(-2.0))
  expect row(through, x - 14.0, x + 14.0, y) == row(clear, x - 14.0, x + 14.0, y)
  expect row(through, x + 22.0, x + 38.0, y) != row(clear, x + 22.0, x + 38.0, y)
}

test "the track's arrows don't show through the label of a telescope that's on it" {
  tab = open_saved(surveyed(8, [], 0))
  for x in 80..140 by 6 { expect tab.color_at(stage(), F64(x), pixel_y(0.0)).a == 255 }
  expect tab.color_at(stage(), 40.0, pixel_y(0.0)).a == 0
}

test "a phone has a label as long as a distance beside a resting telescope" {
  tab = open_saved(surveyed(8, [30], 1))
  tab.resize(320, 700)
  wait(100ms)

  // The stage is 241 pixels high, so 30 km north is 40 from the top. Only lettering is this pale.
  for west in [4.0, 18.0, 32.0] {
    expect any y in 38..=41 {
      row(tab, west, west + 12.0, F64(y)).any(color => color.2 > 150)
    }
  }
}
