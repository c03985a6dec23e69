import test_tabs { BrowserTab, css, open_tab, wait }
import ../known_moons { moon_250_stations }
import ../player { log_rows, open_saved, start_pass, watch_nights }
import ../rules/stand_ins { surveyed }

with test_tabs

// By then the recording is over. On moon 250's first night, the shadow passes 2 km north.
fn five_seconds_into_far_pass(north_km: [Int]) -> BrowserTab {
  tab = open_saved(surveyed(250, north_km, 0))
  start_pass(tab)
  wait(5s)
  tab
}

test "the panel says where the shadow passed, and which way tonight's lines shift" {
  tab = five_seconds_into_far_pass(moon_250_stations)
  expect tab.texts(css(".advice")) == [
    "The shadow passed 2 km north of the predicted track. "
      + "Tonight's lines shift 2 km south, to where they really crossed the moon.",
  ]
}

test "when every telescope is clouded out, only the log says where the shadow passed" {
  tab = five_seconds_into_far_pass([2, -2, -6])
  expect log_rows(tab).all(row => row.ends_with("Clouded out"))
  expect tab.has_text(css(".advice"), "Watch the stars go out")
  expect not tab.has_text(css(".panel"), "The shadow passed")
  expect tab.has_text(css(".log"), "The shadow passed 2 km north of the predicted track.")
}

test "the button keeps the focus as a pass begins, except on the last night" {
  (nights, has_focus) = each((3, true), (4, false))
  tab = open_saved(surveyed(1, [], nights))
  tab.press_in("Watch the pass", "enter")
  expect tab.is_focused("Skip ahead") == has_focus
}

test "there's no pass after the last night" {
  tab = open_tab("/")
  watch_nights(tab, 4)
  expect tab.is_visible("Night 5 of 5")
  watch_nights(tab, 1)
  expect not tab.is_visible("Watch the pass")
}
