// These play moon 250. The times were worked out from its corners, apart from the page.
import test_tabs { BrowserTab, css, open_tab, role, wait }
import ../known_moons { moon_250_stations }
import ../player { log_rows, open_saved, sampled, watch_nights }
import ../rules/stand_ins { surveyed }

with test_tabs

fn forecast(tab: BrowserTab) -> List<Text> { tab.texts(css(".forecast li")) }

fn outcome(tab: BrowserTab) -> List<Text> { tab.texts(css(".outcome li")) }

fn station_telescopes(tab: BrowserTab, north_km: [Int]) {
  for i, letter in ["A", "B", "C"] { tab.type("Telescope {letter}", "{north_km[i]}") }
}

test "the forecast comes before the pass, and the log says what came of it" {
  tab = open_saved(surveyed(250, moon_250_stations, 0))
  expect tab.texts(css("#kit")) == ["3 telescopes · 5 nights · turns 40° a night"]
  expect forecast(tab) == [
    "Margin 16 km north or south of the track",
    "Cloud 13 km N to 21 km N, 40% chance",
    "Cloud 2 km N to 10 km S, 40% chance",
  ]

  watch_nights(tab, 1)
  expect log_rows(tab)
    == ["A 16 km N 1.136 – 2.677 30.8", "B on track Clouded out", "C 14 km S 1.489 – 2.026 10.7"]
  first_night = outcome(tab)
  expect first_night == [
    "The shadow passed 2 km north of the predicted track.",
    "The cloud from 13 km N to 21 km N stayed open.",
    "The cloud from 2 km N to 10 km S closed.",
  ]

  expect forecast(tab)[0] == "Margin 8 km north or south of the track"
  watch_nights(tab, 1)
  expect outcome(tab)[0] == "The shadow passed 6 km south of the predicted track."
  watch_nights(tab, 3)
  expect outcome(tab)[0] == "The shadow passed on the predicted track." and forecast(tab).is_empty()
  tab.click(role(:tab, "Night 1"))
  expect outcome(tab) == first_night
}

test "a night that's all clouded out is spent, and the margin stays" {
  tab = open_saved(surveyed(250, [2, -2, -6], 0))
  watch_nights(tab, 1)
  expect log_rows(tab) == ["A 2 km N Clouded out", "B 2 km S Clouded out", "C 6 km S Clouded out"]
  expect tab.is_visible("Night 2 of 5")
    and forecast(tab)[0] == "Margin 16 km north or south of the track"
}

test "a pass keeps its own forecast, and the log says where the shadow passed once it has" {
  tab = open_saved(surveyed(250, moon_250_stations, 0))
  tab.set_frame_rate(10)
  (before, button) = (forecast(tab), tab.bounding_box("Watch the pass"))
  tab.click("Watch the pass")
  wait(4s)
  expect forecast(tab) == before and outcome(tab).is_empty()
  expect tab.bounding_box("Skip ahead") == button
  wait(1s)
  expect forecast(tab) == before and outcome(tab).size == 3
}

test "the same play gives the same nights, through reloads, and other play the same cloud" {
  set_time_limit(120s)
  [steady, reloading, other] =
    ["a", "b", "c"].map(name => open_tab("/?moon=250", browser: name)) else panic("there are three")
  for tab in [steady, reloading] { station_telescopes(tab, moon_250_stations) }
  station_telescopes(other, [38, 34, 30])
  for _ in 0..5 {
    reloading.reload()
    expect forecast(steady) == forecast(reloading) and forecast(steady)[1..] == forecast(other)[1..]
    for tab in [steady, reloading, other] { watch_nights(tab, 1) }
    reloading.reload()
    expect steady.screen() == reloading.screen() and outcome(steady)[1..] == outcome(other)[1..]
  }

  expect sampled(steady) == sampled(reloading) and sampled(steady) != sampled(other)
}

test "a near moon has no forecast, and its log says nothing of the track" {
  tab = open_saved(surveyed(200, moon_250_stations, 1))
  expect tab.count(css("tbody tr")) == 3 and forecast(tab).is_empty() and outcome(tab).is_empty()
}

test "a far moon fits the narrowest phone, and clicking about on it breaks nothing" {
  set_time_limit(120s)
  tab = open_saved(surveyed(250, moon_250_stations, 4))
  tab.resize(320, 700)
  tab.set_frame_rate(10)
  expect forecast(tab).size == 3 and not tab.overflows_horizontally(css("html"))
  tab.run_random_steps(25)
}
