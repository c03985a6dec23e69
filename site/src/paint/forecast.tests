// The margin and the cloud, read back from the canvas. Most of these are on moon 250.
import test_tabs { BrowserTab, wait }
import ../known_moons { moon_250_stations }
import ../player {
  color_at, log_rows, open_saved, paper, pause, pixel_y, road_x, shows_star, stage, start_pass,
}
import ../rules/stand_ins { revealed, surveyed }

with test_tabs

fn opacity(tab: BrowserTab, x: F64, north_km: F64) -> Int {
  tab.color_at(stage(), x, pixel_y(north_km)).a
}

test "the margin is a band round the predicted track, on far moons alone" {
  (nights, margin) = each((0, 16.0), (1, 8.0), (2, 4.0))
  tab = open_saved(surveyed(250, moon_250_stations, nights))
  for side in [1.0, -1.0] {
    expect opacity(tab, 21.0, side * (margin - 0.5)) > 0
    expect opacity(tab, 21.0, side * (margin + 0.5)) == 0
  }

  near = open_saved(surveyed(200, moon_250_stations, nights))
  for north in -30..=30 by 6 { expect opacity(near, 60.0, F64(north)) == 0 }
}

test "a bank lies over just the stations that it covers" {
  // The second night's southern bank is from 17 km S to 28 km S, well clear of an 8 km margin.
  tab = open_saved(surveyed(250, [16, 12, 8], 1))
  is_cloudy = [-16.0, -17.0, -28.0, -29.0].map(north => opacity(tab, road_x, north) > 0)
  expect is_cloudy == [false, true, true, false]
}

test "a bank that will close looks no thicker beforehand, and only a pass tells them apart" {
  tab = open_saved(surveyed(250, [38, 34, 30], 0))
  for north in [19.0, -5.0] { expect 0 < opacity(tab, road_x, north) < 128 }
  start_pass(tab)
  wait(600ms)
  expect opacity(tab, 210.0, 19.0) == 0 and opacity(tab, 210.0, -5.0) > 160
}

test "a clouded-out telescope looks the same before the shadow, in it and after it" {
  tab = open_saved(surveyed(250, moon_250_stations, 0))
  expect shows_star(tab, 0)
  start_pass(tab)
  for (pause, is_dark) in [(600ms, false), (1800ms, true), (1500ms, false)] {
    wait(pause)
    expect shows_star(tab, 16) != is_dark
    expect color_at(tab, road_x + 24.5, pixel_y(1.2)) == (61, 74, 104)
    expect color_at(tab, road_x + 8.0, pixel_y(0.6)) == (244, 241, 232)
  }
}

test "a telescope has a dark edge against a closed bank" {
  tab = open_saved(surveyed(250, [38, 34, -4], 0))
  start_pass(tab)
  wait(600ms)

  // This goes down from the cloud, across the edge, and into the tube.
  reds = [16.0, 10.0, 4.0].map(up => color_at(tab, road_x + 11.0, pixel_y(-4.0) - up).0)
  expect reds[0] > 150 and reds[1] < 60 and reds[2] == 244
}

test "a replay has the last night's cloud and reports" {
  tab = open_saved(revealed(250, moon_250_stations))
  tab.set_frame_rate(10)
  rows = log_rows(tab)
  expect rows[1] == "B on track Clouded out" and opacity(tab, 210.0, -5.0) == 0
  tab.click("Replay")
  wait(600ms)
  expect color_at(tab, 210.0, pixel_y(-5.0)).0 > 150 and not shows_star(tab, 0)
  wait(4s)
  expect log_rows(tab) == rows
}

// In a window that's 320 pixels wide, the chart's middle is at (180.5, 120.3), and a kilometer is
// 2.674 pixels. This is the color at a distance from that middle, on its western side.
fn phone_color(tab: BrowserTab, out_km: F64, north_km: F64) -> (Int, Int, Int) {
  west_km = (out_km * out_km - north_km * north_km).sqrt()
  color_at(tab, 180.5 - 2.674 * west_km, 120.3 - 2.674 * north_km)
}

// Nothing else on the dial is pale and blue.
fn has_lettering(tab: BrowserTab, north_km: F64) -> Bool {
  any step in -6..=6 {
    (red, _, blue) = phone_color(tab, 41.75, north_km + F64(step) / 2.0)
    blue > 130 and blue > red
  }
}

// The banks' middles are 8.5 km N and 13 km S. The first night is clouded out, and leaves no lines.
test "a phone's percentages cover neither the paper nor a telescope's distance" {
  set_time_limit(120s)
  tabs = [202, 8].map(number => {
    work = surveyed(number, [25, 21, 17], 1).after(:move_telescope(2, -13))
    tab = open_saved(work.after(:move_telescope(1, 8)))
    tab.resize(320, 700)
    tab
  })

  wait(100ms)
  (far, clear) = (tabs[0], tabs[1])
  expect [18.0, 8.5, -3.0, -13.0, -22.0].map(north => has_lettering(far, north))
    == [false, true, false, true, false]

  // The rows that are left out have the telescopes' dashed lines.
  for north in [12.0, 11.0, 10.0, 9.0, 7.0, 5.0, -9.0, -11.0, -12.0, -14.0, -15.0, -17.0] {
    for out in [39.5, 37.0, 34.0] { expect phone_color(far, out, north) == paper }
  }

  // A moon that has no cloud has the same distances.
  for y in [97.0, 99.0, 153.0, 155.0] {
    for x in 6..42 by 3 {
      expect color_at(far, F64(x), y) == color_at(clear, F64(x), y)
    }
  }
}

test "a wide stage has its percentages on the ground, beside the road" {
  tab = open_saved(surveyed(202, [38, 34, 30], 1))
  for north in [8.5, -13.0] { expect opacity(tab, road_x + 55.0, north) == 255 }
  expect opacity(tab, road_x + 55.0, 3.0) < 255
}
