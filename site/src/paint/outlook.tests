// These read the canvas back on moon 250. On its first night, a bank from 13 km N to 21 km N stays
// open, one from 2 km N to 10 km S closes, and the shadow passes 2 km north.
import test_tabs { BrowserTab, css, wait }
import ../known_moons { moon_250_stations }
import ../player {
  chart_color, color_at, color_of, log_rows, night_colors, open_saved, paper, pixel_x, pixel_y,
  road_x, shows_star, stage, start_pass,
}
import ../rules/point { Point }
import ../rules/stand_ins { revealed, surveyed }

with test_tabs

fn opacity(tab: BrowserTab, x: F64, north_km: F64) -> Int {
  tab.color_at(stage(), x, pixel_y(north_km)).a
}

test "the margin is a band round the predicted track, on far moons alone" {
  (nights, margin) = each((0, 16.0), (1, 8.0), (2, 4.0))
  tab = open_saved(surveyed(250, moon_250_stations, nights))
  for side in [1.0, -1.0] {
    expect opacity(tab, 21.0, side * (margin - 0.5)) > 0
    expect opacity(tab, 21.0, side * (margin + 0.5)) == 0
  }

  near = open_saved(surveyed(200, moon_250_stations, nights))
  for north in -30..=30 by 6 { expect opacity(near, 60.0, F64(north)) == 0 }
}

test "a bank lies over just the stations that it covers" {
  // The second night's southern bank is from 17 km S to 28 km S, well clear of an 8 km margin.
  tab = open_saved(surveyed(250, [16, 12, 8], 1))
  is_cloudy = [-16.0, -17.0, -28.0, -29.0].map(north => opacity(tab, road_x, north) > 0)
  expect is_cloudy == [false, true, true, false]
}

test "a bank that will close looks no thicker beforehand, and only a pass tells them apart" {
  tab = open_saved(surveyed(250, [38, 34, 30], 0))
  for north in [19.0, -5.0] { expect 0 < opacity(tab, road_x, north) < 128 }
  start_pass(tab)
  wait(600ms)
  expect opacity(tab, 210.0, 19.0) == 0 and opacity(tab, 210.0, -5.0) > 160
}

test "a clouded-out telescope looks the same before the shadow, in it and after it" {
  tab = open_saved(surveyed(250, moon_250_stations, 0))
  expect shows_star(tab, 0)
  start_pass(tab)
  for (pause, is_dark) in [(600ms, false), (1800ms, true), (1500ms, false)] {
    wait(pause)
    expect shows_star(tab, 16) != is_dark
    expect color_at(tab, road_x + 24.5, pixel_y(1.2)) == (61, 74, 104)
    expect color_at(tab, road_x + 8.0, pixel_y(0.6)) == (244, 241, 232)
  }
}

test "a telescope has a dark edge against a closed bank" {
  tab = open_saved(surveyed(250, [38, 34, -4], 0))
  start_pass(tab)
  wait(600ms)

  // This goes down from the cloud, across the edge, and into the tube.
  reds = [16.0, 10.0, 4.0].map(up => color_at(tab, road_x + 11.0, pixel_y(-4.0) - up).0)
  expect reds[0] > 150 and reds[1] < 60 and reds[2] == 244
}

// Each blink's night, how far north of the shadow's middle it was, and its western and eastern ends
// in meters. They were worked out from the moon's corners, apart from the page.
const blinks = [
  (0, 14, -13_539, 17_297), (0, -16, -506, 10_228), (1, 22, -4881, 1263), (1, -8, 5851, 17_601),
  (2, -10, -16_304, 6765), (3, 15, -21_935, 12_468), (3, -1, 23_667, 33_699),
  (4, 16, 17_346, 27_137), (4, -14, -18_226, 17_534),
]

// Each night is looked at before a later one's dots can cover its own.
test "each night's blinks are charted where they really crossed the moon" {
  set_time_limit(120s)
  for (night, north, west, east) in blinks {
    tab = open_saved(surveyed(250, moon_250_stations, night + 1))
    for x in [west, east] {
      place = Point { x, y: north * km }.turned(if night < 4 { 40 } else { 0 })
      expect color_of(tab, place) == night_colors[night]
    }

    tab.close()
  }
}

// Whether there's a line this far north of the shadow's middle, after moon 202's first night.
fn has_line(tab: BrowserTab, north_km: Int) -> Bool {
  color_of(tab, Point { x: 4 * km, y: north_km * km }.turned(37)) != paper
}

// On that night, the shadow passes 16 km south, and a bank from 17 km N to 27 km N closes.
test "a miss is charted where it really passed, and one that's off the chart is only logged" {
  tab = open_saved(surveyed(202, [34, 30, 16], 1))
  expect log_rows(tab) == ["A 34 km N missed", "B 30 km N missed", "C 16 km N missed"]
  expect has_line(tab, 32) and not has_line(tab, 16) and not has_line(tab, 34)
  expect tab.color_at(stage(), pixel_x(-27.7), pixel_y(36.7)).r < 20
}

test "a telescope that's clouded out has no line, where it stood or where it would have missed" {
  tab = open_saved(surveyed(202, [25, 21, 17], 1))
  for north in [37, 33, 25, 21, 17] { expect not has_line(tab, north) }
}

test "lines grow level with their telescopes, reach the chart, and then shift" {
  // The second night's shadow passes 6 km south, so C's blink is charted 8 km south.
  tab = open_saved(surveyed(250, moon_250_stations, 1))
  start_pass(tab)
  wait(3s)
  expect color_at(tab, road_x + 40.0, pixel_y(-14.0)) == night_colors[1]
  expect not tab.has_text(css("body"), "6 km south")
  wait(2300ms)
  expect chart_color(tab, 12.0, -14.0) == night_colors[1]
  expect tab.is_visible("Tonight's lines shift 6 km north,")
  wait(700ms)
  expect [-14.0, -8.0].all(north => chart_color(tab, 12.0, north) != night_colors[1])
  expect [-12.0, -11.5, -11.0, -10.5, -10.0].any(
    north => chart_color(tab, 12.0, north) == night_colors[1]
  )
  wait(700ms)
  expect chart_color(tab, 12.0, -8.0) == night_colors[1]
  wait(2s)
  expect tab.is_visible("Night 3 of 5")
}

test "a replay has the last night's cloud and reports" {
  tab = open_saved(revealed(250, moon_250_stations))
  tab.set_frame_rate(10)
  rows = log_rows(tab)
  expect rows[1] == "B on track Clouded out" and opacity(tab, 210.0, -5.0) == 0
  tab.click("Replay")
  wait(600ms)
  expect color_at(tab, 210.0, pixel_y(-5.0)).0 > 150 and not shows_star(tab, 0)
  wait(4s)
  expect log_rows(tab) == rows
}

// In a window that's 320 pixels wide, the chart's middle is at (180.5, 120.3), and a kilometer is
// 2.674 pixels. This is the color at a distance from that middle, on its western side.
fn phone_color(tab: BrowserTab, out_km: F64, north_km: F64) -> (Int, Int, Int) {
  west_km = (out_km * out_km - north_km * north_km).sqrt()
  color_at(tab, 180.5 - 2.674 * west_km, 120.3 - 2.674 * north_km)
}

// Nothing else on the dial is pale and blue.
fn has_lettering(tab: BrowserTab, north_km: F64) -> Bool {
  any step in -6..=6 {
    (red, _, blue) = phone_color(tab, 41.75, north_km + F64(step) / 2.0)
    blue > 130 and blue > red
  }
}

// The banks' middles are 8.5 km N and 13 km S. The first night is clouded out, and leaves no lines.
test "a phone's percentages cover neither the paper nor a telescope's distance" {
  set_time_limit(120s)
  tabs = [202, 8].map(number => {
    work = surveyed(number, [25, 21, 17], 1).after(:move_telescope(2, -13))
    tab = open_saved(work.after(:move_telescope(1, 8)))
    tab.resize(320, 700)
    tab
  })

  wait(100ms)
  (far, clear) = (tabs[0], tabs[1])
  expect [18.0, 8.5, -3.0, -13.0, -22.0].map(north => has_lettering(far, north))
    == [false, true, false, true, false]

  // The rows that are left out have the telescopes' dashed lines.
  for north in [12.0, 11.0, 10.0, 9.0, 7.0, 5.0, -9.0, -11.0, -12.0, -14.0, -15.0, -17.0] {
    for out in [39.5, 37.0, 34.0] { expect phone_color(far, out, north) == paper }
  }

  // A moon that has no cloud has the same distances.
  for y in [97.0, 99.0, 153.0, 155.0] {
    for x in 6..42 by 3 {
      expect color_at(far, F64(x), y) == color_at(clear, F64(x), y)
    }
  }
}

test "a wide stage has its percentages on the ground, beside the road" {
  tab = open_saved(surveyed(202, [38, 34, 30], 1))
  for north in [8.5, -13.0] { expect opacity(tab, road_x + 55.0, north) == 255 }
  expect opacity(tab, road_x + 55.0, 3.0) < 255
}
