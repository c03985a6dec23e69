// The lines that the telescopes leave on the chart, read back from the canvas.
import test_tabs { BrowserTab, open_tab, css, wait }
import ../known_moons {
  moon_250_blinks, moon_250_stations, moon_4_blinks, moon_4_stations, on_line,
}
import ../player {
  chart_color, color_at, color_of, drag, log_rows, night_colors, open_saved, paper, pixel_x,
  pixel_y, road_x, shows_star, stage, start_pass, watch_nights,
}
import ../rules/catalog { moon_numbered }
import ../rules/point { Point }
import ../rules/shapes { at_km }
import ../rules/stand_ins { surveyed }

with test_tabs

test "a line is thick just where the moon is, and turns with the chart" {
  tab = open_tab("/")
  drag(tab, 10, 14)
  watch_nights(tab, 1)
  outline = moon_numbered(1).outline
  for station in [14, -10] {
    for east in -30..=30 by 3 {
      place = at_km(east, station)
      if outline.width_at(place) < 2000 { continue }
      color = color_of(tab, place.turned(38))
      expect (color == night_colors[0]) == outline.covers(place)
    }
  }
}

test "the second night's lines are of the moon as it had turned" {
  tab = open_tab("/")
  watch_nights(tab, 2)
  outline = moon_numbered(1).outline.turned(76)
  for east in -30..=30 by 2 {
    shown = at_km(east, 10).turned(38)
    if outline.width_at(shown) < 2000 { continue }
    expect (color_of(tab, shown) == night_colors[1]) == outline.covers(shown)
  }
}

test "every blink of every night is on the chart, with a dot at each end" {
  tab = open_saved(surveyed(4, moon_4_stations, 4))
  for (night, station, west, east) in moon_4_blinks {
    // Only a dot reaches 400 meters past the end.
    for place in [west - 400, west + 1500, east + 400] {
      expect color_of(tab, on_line(night, station, place)) == night_colors[night]
    }
  }
}

test "a miss leaves a thin line on the chart" {
  tab = open_saved(surveyed(4, moon_4_stations, 4))
  for night in 0..4 {
    color = color_of(tab, on_line(night, -38, 5 * km))
    expect color != paper and color != night_colors[night]
    expect color_of(tab, on_line(night, -37, 5 * km)) == paper
  }
}

test "a line grows east from its telescope, and shows nothing that's still to come" {
  tab = open_tab("/")
  start_pass(tab)
  wait(3s)

  // This telescope has been dark for about 1.3 s, which is 26 km, or 170 pixels. Its label hides
  // what's over 20 pixels west of the road.
  is_inked = [-17.0, 40.0, 150.0, 200.0].map(
    east => color_at(tab, road_x + east, pixel_y(-10.0)) == night_colors[0]
  )
  expect is_inked == [false, true, true, false]
}

test "a pass draws nothing that hasn't reached the telescopes" {
  tab = open_saved(surveyed(4, moon_4_stations, 0))
  start_pass(tab)
  wait(1200ms)

  // About 0.8 s has been recorded. C has gone dark, and B's blink is 25 pixels short of the road.
  expect color_at(tab, road_x + 18.0, pixel_y(-4.0)) == night_colors[0]
  for west in 16..60 by 2 {
    (red, _, blue) = color_at(tab, road_x - F64(west), pixel_y(8.0))
    expect red < blue
  }
}

test "a later pass has its own blinks, and leaves the earlier lines where they were" {
  tab = open_saved(surveyed(4, moon_4_stations, 1))
  start_pass(tab)
  wait(1400ms)

  // At this time on the first night, the companion was over A.
  expect shows_star(tab, 24) and not shows_star(tab, 8)
  expect color_of(tab, on_line(0, -4, -20 * km, tonight: 1)) == night_colors[0]
}

// Each night is looked at before a later one's dots can cover its own.
test "a far moon's blinks are charted where they really crossed the moon" {
  set_time_limit(120s)
  for (night, north, west, east) in moon_250_blinks {
    tab = open_saved(surveyed(250, moon_250_stations, night + 1))
    for x in [west, east] {
      place = Point { x, y: north * km }.turned(if night < 4 { 40 } else { 0 })
      expect color_of(tab, place) == night_colors[night]
    }

    tab.close()
  }
}

// Whether there's a line this far north of the shadow's middle, after moon 202's first night.
fn has_line(tab: BrowserTab, north_km: Int) -> Bool {
  color_of(tab, Point { x: 4 * km, y: north_km * km }.turned(37)) != paper
}

// On that night, the shadow passes 16 km south, and a bank from 17 km N to 27 km N closes.
test "a miss is charted where it really passed, and one that's off the chart is only logged" {
  tab = open_saved(surveyed(202, [34, 30, 16], 1))
  expect log_rows(tab) == ["A 34 km N missed", "B 30 km N missed", "C 16 km N missed"]
  expect has_line(tab, 32) and not has_line(tab, 16) and not has_line(tab, 34)
  expect tab.color_at(stage(), pixel_x(-27.7), pixel_y(36.7)).r < 20
}

test "a telescope that's clouded out has no line, where it stood or where it would have missed" {
  tab = open_saved(surveyed(202, [25, 21, 17], 1))
  for north in [37, 33, 25, 21, 17] { expect not has_line(tab, north) }
}

test "lines grow level with their telescopes, reach the chart, and then shift" {
  // The second night's shadow passes 6 km south, so C's blink is charted 8 km south.
  tab = open_saved(surveyed(250, moon_250_stations, 1))
  start_pass(tab)
  wait(3s)
  expect color_at(tab, road_x + 40.0, pixel_y(-14.0)) == night_colors[1]
  expect not tab.has_text(css("body"), "6 km south")
  wait(2300ms)
  expect chart_color(tab, 12.0, -14.0) == night_colors[1]
  expect tab.is_visible("Tonight's lines shift 6 km north,")
  wait(700ms)
  expect [-14.0, -8.0].all(north => chart_color(tab, 12.0, north) != night_colors[1])
  expect [-12.0, -11.5, -11.0, -10.5, -10.0].any(
    north => chart_color(tab, 12.0, north) == night_colors[1]
  )
  wait(700ms)
  expect chart_color(tab, 12.0, -8.0) == night_colors[1]
  wait(2s)
  expect tab.is_visible("Night 3 of 5")
}
