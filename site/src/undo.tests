// Undo and Redo on the page, first while stationing, then while drawing, and then among tabs.
import test_tabs { BrowserTab, css, open_tab, wait }
import ./player {
  atlas_plate, chart_color, click_chart, drag, drag_on_chart, four_corners, ink, is_shaded,
  log_rows, open_saved, pause, pixel_x, pixel_y, put_save, ready_to_draw, reveal_moon, road_x,
  save_of, saved, saved_notebook, stage, stations, triangle, watch_nights,
}
import ./rules/stand_ins { sketched, surveyed }

with test_tabs

fn enabled(tab: BrowserTab) -> List<Text> { tab.texts(css(".tools button:enabled")) }

test "a drag is one step, with every telescope that it pushed" {
  tab = open_tab("/?moon=8")
  expect stations(tab) == "4 0 -4" and tab.is_disabled("Undo") and tab.is_disabled("Redo")
  drag(tab, 4, -10)
  expect stations(tab) == "-10 -14 -18" and enabled(tab) == ["Undo"]
  tab.click("Undo")
  expect stations(tab) == "4 0 -4" and enabled(tab) == ["Redo"]
  tab.click("Redo")
  expect stations(tab) == "-10 -14 -18" and enabled(tab) == ["Undo"]
}

test "Undo goes back a drag at a time, and a new drag ends Redo" {
  tab = open_tab("/?moon=8")
  for (from, to) in [(4, 20), (-4, -15), (0, 18)] { drag(tab, from, to) }
  expect stations(tab) == "22 18 -15"
  for expected in ["20 0 -15", "20 0 -4"] {
    tab.click("Undo")
    expect stations(tab) == expected
  }

  drag(tab, 0, 7)
  expect stations(tab) == "20 7 -4" and tab.is_disabled("Redo")
  tab.click("Undo")
  expect stations(tab) == "20 0 -4"
}

test "each press of an arrow is a step, and the keys leave the focus on the telescope" {
  tab = open_tab("/")
  for _ in 0..2 { tab.press_in("Telescope C", "up") }
  expect stations(tab) == "12 8 4 -2 -6 -10"
  tab.press("ctrl+z")
  expect stations(tab) == "11 7 3 -2 -6 -10" and tab.is_focused("Telescope C")
  tab.press("ctrl+shift+z")
  expect stations(tab) == "12 8 4 -2 -6 -10" and tab.is_focused("Telescope C")
}

test "pressing a telescope where it stands isn't a step" {
  tab = open_tab("/?moon=8")
  drag(tab, 4, 20)
  drag(tab, 20, 20)
  tab.click("Undo")
  expect stations(tab) == "4 0 -4" and enabled(tab) == ["Redo"]
  drag(tab, 4, 4)
  expect enabled(tab) == ["Redo"]
}

test "an arrow that can't move its telescope isn't a step" {
  tab = open_tab("/?moon=8")
  drag(tab, 0, 38)
  for telescope in ["Telescope A", "Telescope B"] { tab.press_in(telescope, "up") }
  expect stations(tab) == "38 34 -4"
  tab.press("ctrl+z")
  expect stations(tab) == "4 0 -4" and enabled(tab) == ["Redo"]
}

test "a far moon's pass is watched from where Undo left the telescopes" {
  tab = open_saved(surveyed(250, [14, 3, -12], 2))
  drag(tab, 3, 11)
  expect stations(tab) == "15 11 -12"
  tab.click("Undo")
  expect stations(tab) == "14 3 -12" and tab.is_visible("Night 3 of 5")
  watch_nights(tab, 1)
  expect log_rows(tab)
    == ["A 14 km N 1.476 – 2.622 22.9", "B 3 km N Clouded out", "C 12 km S 1.708 – 2.828 22.4"]
}

test "what Undo leaves is saved, and the steps aren't" {
  tab = open_tab("/?moon=8")
  drag(tab, 4, 20)
  drag(tab, 20, 30)
  tab.click("Undo")
  tab.reload()
  expect stations(tab) == "20 0 -4" and tab.is_disabled("Undo") and tab.is_disabled("Redo")
}

// Leaves A at 20 km N on moon 8, with a step to undo and one to redo.
fn between_steps() -> BrowserTab {
  tab = open_tab("/?moon=8")
  for station in [20, 30] { tab.type("Telescope A", "{station}") }
  tab.click("Undo")
  expect enabled(tab) == ["Undo", "Redo"]
  tab
}

fn expect_nothing_to_do(tab: BrowserTab) {
  save = saved(tab)
  expect enabled(tab).is_empty()
  for key in ["ctrl+z", "ctrl+shift+z"] {
    tab.press(key)
    expect saved(tab) == save
  }
}

test "a tap on the picture can be undone, and the keys work after Undo's button is disabled" {
  tab = open_tab("/?moon=8")
  tab.finger_down(stage(), 500.0, pixel_y(25.0))
  tab.finger_up()
  tab.click("Undo")
  expect stations(tab) == "4 0 -4"
  tab.press("ctrl+shift+z")
  expect stations(tab) == "25 0 -4"
}

test "Undo and Redo do nothing during a drag, which goes on" {
  tab = between_steps()
  tab.finger_down(stage(), road_x, pixel_y(-20.0))
  expect_nothing_to_do(tab)
  tab.finger_up()
  expect stations(tab) == "20 0 -20" and enabled(tab) == ["Undo"]
}

test "Undo and Redo do nothing during a pass, and can't take back its night afterward" {
  tab = between_steps()
  tab.click("Watch the pass")
  expect_nothing_to_do(tab)
  tab.click("Skip ahead")
  expect_nothing_to_do(tab)
  pause()
  drag(tab, 20, 10)
  tab.click("Undo")
  expect stations(tab) == "20 0 -4" and tab.is_visible("Night 2 of 4") and enabled(tab) == ["Redo"]
}

test "the steps end when another moon is opened, and don't return with Back" {
  tab = between_steps()
  tab.click("Atlas")
  tab.click(atlas_plate(2))
  expect_nothing_to_do(tab)
  tab.back()
  expect_nothing_to_do(tab)
  expect stations(tab) == "20 0 -4"
}

test "only the latest 1,000 steps can be undone" {
  set_time_limit(6m)
  tab = open_tab("/?moon=8")
  tab.press_in("Telescope A", "up")
  for _ in 0..500 {
    for key in ["up", "down"] { tab.press(key) }
  }

  for _ in 0..999 { tab.press("ctrl+z") }
  expect stations(tab) == "6 0 -4" and tab.is_enabled("Undo")
  tab.press("ctrl+z")
  expect stations(tab) == "5 0 -4" and tab.is_disabled("Undo")
}

test "each click on the chart is a step, and the loop can be closed after Redo" {
  tab = ready_to_draw()
  expect tab.is_disabled("Undo")
  click_chart(tab, four_corners)
  tab.click("Undo")
  expect not is_shaded(tab, -3.0, 6.0) and is_shaded(tab, 6.0, -1.0)
  tab.click("Redo")
  tab.click("Close loop")
  expect chart_color(tab, -20.0, 5.0) == ink and tab.is_disabled("Close loop")
}

test "a stroke that closes itself is one step" {
  tab = ready_to_draw()
  drag_on_chart(tab, four_corners + [(-20.0, -19.0), (3.0, 6.0)])
  expect is_shaded(tab, 1.0, 6.0)
  tab.press("ctrl+z")
  expect not is_shaded(tab, 1.0, 6.0) and tab.is_disabled("Undo")
}

test "clearing can be undone" {
  tab = ready_to_draw()
  drag_on_chart(tab, four_corners)
  tab.click("Clear")
  expect not is_shaded(tab, 1.0, 6.0)
  tab.click("Undo")
  expect is_shaded(tab, 1.0, 6.0)
}

test "a tick is a step between the points, and Redo brings them all back" {
  tab = ready_to_draw()
  var saves = List<Text?>()
  for corner in four_corners {
    if corner == four_corners[3] {
      tab.click("Notch")
      saves.push(saved(tab))
    }

    click_chart(tab, [corner])
    saves.push(saved(tab))
  }

  tab.click("Undo")
  expect tab.is_checked("Notch") and is_shaded(tab, 6.0, -1.0) and not is_shaded(tab, -3.0, 6.0)
  tab.click("Undo")
  expect not tab.is_checked("Notch") and is_shaded(tab, 6.0, -1.0)
  tab.click("Undo")
  expect not is_shaded(tab, 6.0, -1.0) and saved(tab) == saves[1]
  for save in saves[2..] {
    tab.click("Redo")
    expect saved(tab) == save
  }

  expect tab.is_checked("Notch") and is_shaded(tab, -3.0, 6.0) and tab.is_disabled("Redo")
}

test "an untick can be undone by the key, while its box has the focus" {
  tab = ready_to_draw()
  for feature in ["Notch", "Companion", "Notch"] { tab.click(feature) }
  tab.press_in("Notch", "ctrl+z")
  expect tab.is_checked("Notch") and tab.is_checked("Companion")
}

test "no key takes back the reveal, or changes the answer after it" {
  tab = open_saved(sketched(1, []))
  for control in ["Notch", "Waist", "Undo"] { tab.click(control) }
  reveal_moon(tab)
  save = saved(tab)
  for key in ["ctrl+z", "ctrl+shift+z"] {
    tab.press(key)
    expect saved(tab) == save and tab.is_visible("Notch: You found it.")
  }
}

test "clicking Undo while a finger is drawing drops its stroke, and takes back the step before" {
  tab = open_saved(surveyed(1, [], 5))
  click_chart(tab, [(-30.0, 0.0), (0.0, 30.0)])
  two_points = saved(tab)
  click_chart(tab, [(30.0, 0.0)])
  tab.finger_down(stage(), pixel_x(10.0), pixel_y(-20.0))
  tab.finger_move(stage(), pixel_x(-10.0), pixel_y(-20.0))
  tab.click("Undo")
  tab.finger_move(stage(), pixel_x(-20.0), pixel_y(-20.0))
  tab.finger_up()
  expect saved(tab) == two_points
  expect saved_notebook(tab).page(1).sketch.path.size == 2
  expect tab.is_enabled("Redo") and tab.is_disabled("Reveal the moon")
}

test "the steps end when another tab moves a telescope on this moon" {
  tab = between_steps()
  open_tab("/?moon=8").type("Telescope C", "-30")
  wait(100ms)
  expect_nothing_to_do(tab)
  expect stations(tab) == "20 0 -30"
}

test "two tabs undo and redo on their own moons, and leave each other's alone" {
  (first, second) = (between_steps(), open_tab("/?moon=9"))
  second.type("Telescope C", "-30")
  for (tab, button) in [(first, "Undo"), (second, "Undo"), (first, "Redo"), (second, "Redo")] {
    tab.click(button)
  }

  for tab in [first, second] { tab.reload() }
  expect stations(first) == "20 0 -4" and stations(second) == "4 0 -30"
}

test "Undo and Redo only catch up in a tab that slept through another's night" {
  tab = between_steps()
  save = save_of([surveyed(8, [10], 1)])
  put_save(tab, save, is_heard: false)
  tab.click(each("Undo", "Redo"))
  expect saved(tab) == save and tab.is_visible("Night 2 of 4")
  expect_nothing_to_do(tab)
}

test "Undo can't erase what another tab drew" {
  first = open_tab("/")
  watch_nights(first, 5)
  click_chart(first, triangle)
  click_chart(open_tab("/"), [(0.0, 9.0)])
  wait(100ms)
  expect first.is_disabled("Undo")
}

test "a drawing that was cleared can be brought back after work on another moon in another tab" {
  tab = open_tab("/")
  watch_nights(tab, 5)
  click_chart(tab, triangle)
  tab.click("Clear")
  open_tab("/?moon=2").type("Telescope A", "30")
  wait(100ms)
  tab.click("Undo")
  expect tab.is_enabled("Close loop")
}
