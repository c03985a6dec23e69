import test_tabs { css, in_row, open_tab, role, wait }
import ../player { log_rows, watch_nights }

with test_tabs

test "the log has a row for every telescope, and keeps each night" {
  tab = open_tab("/")
  expect tab.count(css("tbody tr")) == 0
  tab.type("Telescope A", "38")
  watch_nights(tab, 1)
  first_night = log_rows(tab)

  // These were worked out from the corners of the first moon, apart from the page.
  expect first_night == [
    "A 38 km N missed",
    "B 6 km N 1.467 – 2.823 27.1",
    "C 2 km N 1.619 – 2.922 26.1",
    "D 2 km S 1.647 – 2.964 26.3",
    "E 6 km S 1.350 – 2.963 32.3",
    "F 10 km S 1.374 – 2.985 32.2",
  ]

  expect tab.attribute(in_row("1.467 – 2.823", css("polyline")), "points")
    == "0,0 1467,0 1467,1 2823,1 2823,0 4000,0"

  tab.type("Telescope A", "37")
  watch_nights(tab, 1)
  expect log_rows(tab)[0] == "A 37 km N missed"
  tab.click(role(:tab, "Night 1"))
  expect log_rows(tab) == first_night
}

test "the log fills in as the shadow goes by" {
  tab = open_tab("/")
  tab.set_frame_rate(10)
  tab.type("Telescope A", "38")
  tab.click("Watch the pass")
  wait(2400ms)
  expect log_rows(tab)[..2] == ["A 38 km N watching…", "B 6 km N 1.467 – …"]
}

test "an earlier night's rows are whole while a later pass plays" {
  tab = open_tab("/?moon=8")
  tab.set_frame_rate(10)
  watch_nights(tab, 1)
  tab.click("Watch the pass")
  wait(1s)
  expect log_rows(tab) == ["A 4 km N watching…", "B on track watching…", "C 4 km S watching…"]
  tab.click(role(:tab, "Night 1"))
  expect tab.is_visible("Skip ahead")
  expect log_rows(tab) == [
    "A 4 km N 1.036 – 2.969 38.7",
    "B on track 1.038 – 2.989 39.0",
    "C 4 km S 1.063 – 2.939 37.5",
  ]
}
