import test_tabs { css, open_tab, wait }
import ./player { chart_color, paper, reveal_moon, stage, watch_nights }

with test_tabs

test "the page opens on the first night, with only a haze on the chart" {
  tab = open_tab("/")
  expect tab.is_visible("Night 1 of 5")
  expect tab.texts(css("#kit")) == ["6 telescopes · 5 nights · turns 38° a night"]
  expect chart_color(tab, 3.0, 35.0) == paper and chart_color(tab, 3.0, 15.0) != paper
}

test "a whole game fits a phone, and can be played with a finger" {
  tab = open_tab("/")
  tab.resize(360, 740, pixel_ratio: 2.0)
  wait(100ms)
  watch_nights(tab, 5)
  expect not tab.overflows_horizontally(css("html"))
  tab.finger_down(stage(), 150.0, 100.0)
  for (x, y) in [(250.0, 100.0), (200.0, 200.0)] { tab.finger_move(stage(), x, y) }
  tab.finger_up()
  reveal_moon(tab)
  expect tab.is_visible("Next moon") and not tab.overflows_horizontally(css("html"))
}

test "clicking about at random breaks nothing" {
  set_time_limit(120s)
  tab = open_tab("/")
  tab.set_frame_rate(10)
  watch_nights(tab, each(0, 5))
  tab.run_random_steps(40)
}
