import test_tabs { css, open_tab, wait }
import ./player {
  chart_color, color_at, color_of, drag, night_colors, paper, pixel_y, reveal_moon, road_x, stage,
  start_pass, watch_nights,
}
import ./rules/catalog { moon_numbered }
import ./rules/shapes { at_km }

with test_tabs

test "the page opens on the first night, with only a haze on the chart" {
  tab = open_tab("/")
  expect tab.is_visible("Night 1 of 5")
  expect tab.texts(css("#kit")) == ["6 telescopes · 5 nights · turns 38° a night"]
  expect chart_color(tab, 3.0, 35.0) == paper and chart_color(tab, 3.0, 15.0) != paper
}

test "a line is thick just where the moon is, and turns with the chart" {
  tab = open_tab("/")
  drag(tab, 10, 14)
  watch_nights(tab, 1)
  outline = moon_numbered(1).outline
  for station in [14, -10] {
    for east in -30..=30 by 3 {
      place = at_km(east, station)
      if outline.width_at(place) < 2000 { continue }
      color = color_of(tab, place.turned(38))
      expect (color == night_colors[0]) == outline.covers(place)
    }
  }
}

test "the second night's lines are of the moon as it had turned" {
  tab = open_tab("/")
  watch_nights(tab, 2)
  outline = moon_numbered(1).outline.turned(76)
  for east in -30..=30 by 2 {
    shown = at_km(east, 10).turned(38)
    if outline.width_at(shown) < 2000 { continue }
    expect (color_of(tab, shown) == night_colors[1]) == outline.covers(shown)
  }
}

test "there's no pass after the last night" {
  tab = open_tab("/")
  watch_nights(tab, 4)
  expect tab.is_visible("Night 5 of 5")
  watch_nights(tab, 1)
  expect not tab.is_visible("Watch the pass")
}

test "a whole game fits a phone, and can be played with a finger" {
  tab = open_tab("/")
  tab.resize(360, 740, pixel_ratio: 2.0)
  wait(100ms)
  watch_nights(tab, 5)
  expect not tab.overflows_horizontally(css("html"))
  tab.finger_down(stage(), 150.0, 100.0)
  for (x, y) in [(250.0, 100.0), (200.0, 200.0)] { tab.finger_move(stage(), x, y) }
  tab.finger_up()
  reveal_moon(tab)
  expect tab.is_visible("Next moon") and not tab.overflows_horizontally(css("html"))
}

test "clicking about at random breaks nothing" {
  set_time_limit(120s)
  tab = open_tab("/")
  tab.set_frame_rate(10)
  watch_nights(tab, each(0, 5))
  tab.run_random_steps(40)
}

test "a line grows east from its telescope, and shows nothing that's still to come" {
  tab = open_tab("/")
  start_pass(tab)
  wait(3s)

  // This telescope has been dark for about 1.3 s, which is 26 km, or 170 pixels. Its label hides
  // what's over 20 pixels west of the road.
  is_inked = [-17.0, 40.0, 150.0, 200.0].map(
    east => color_at(tab, road_x + east, pixel_y(-10.0)) == night_colors[0]
  )
  expect is_inked == [false, true, true, false]
}
