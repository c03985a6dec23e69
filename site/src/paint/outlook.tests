// These read the canvas back on moon 250. On its first night, a bank from 13 km N to 21 km N stays
// open, one from 2 km N to 10 km S closes, and the shadow passes 2 km north.
import test_tabs { BrowserTab, wait }
import ../player { color_at, open_saved, pixel_y, road_x, shows_star, stage, surveyed }

with test_tabs

const stations = [16, 0, -14]

fn opacity(tab: BrowserTab, x: F64, north_km: F64) -> Int {
  tab.color_at(stage(), x, pixel_y(north_km)).a
}

test "the margin is a band round the predicted track, on far moons alone" {
  (nights, margin) = each((0, 16.0), (1, 8.0), (2, 4.0))
  tab = open_saved(surveyed(250, stations, nights))
  for side in [1.0, -1.0] {
    expect opacity(tab, 21.0, side * (margin - 0.5)) > 0
    expect opacity(tab, 21.0, side * (margin + 0.5)) == 0
  }

  near = open_saved(surveyed(200, stations, nights))
  for north in -30..=30 by 6 { expect opacity(near, 60.0, F64(north)) == 0 }
}

test "a bank lies over just the stations that it covers" {
  // The second night's southern bank is from 17 km S to 28 km S, well clear of an 8 km margin.
  tab = open_saved(surveyed(250, [16, 12, 8], 1))
  is_cloudy = [-16.0, -17.0, -28.0, -29.0].map(north => opacity(tab, road_x, north) > 0)
  expect is_cloudy == [false, true, true, false]
}

test "a bank that will close looks no thicker beforehand, and only a pass tells them apart" {
  tab = open_saved(surveyed(250, [38, 34, 30], 0))
  for north in [19.0, -5.0] { expect 0 < opacity(tab, road_x, north) < 128 }
  tab.set_frame_rate(10)
  tab.click("Watch the pass")
  wait(600ms)
  expect opacity(tab, 210.0, 19.0) == 0 and opacity(tab, 210.0, -5.0) > 160
}

test "a clouded-out telescope looks the same before the shadow, in it and after it" {
  tab = open_saved(surveyed(250, stations, 0))
  expect shows_star(tab, 0)
  tab.set_frame_rate(10)
  tab.click("Watch the pass")
  for (pause, is_dark) in [(600ms, false), (1800ms, true), (1500ms, false)] {
    wait(pause)
    expect shows_star(tab, 16) != is_dark
    expect color_at(tab, road_x + 24.5, pixel_y(1.2)) == (61, 74, 104)
    expect color_at(tab, road_x + 8.0, pixel_y(0.6)) == (244, 241, 232)
  }
}
