import test_tabs { open_tab }
import ./player { atlas_plate, carry, drag, pause, pixel_y, road_x, shows_star, stage, stations }

with test_tabs

test "a telescope goes where it's dragged, and pushes its neighbors" {
  tab = open_tab("/")
  expect stations(tab) == "10 6 2 -2 -6 -10"
  expect shows_star(tab, 6) and not shows_star(tab, 20)
  drag(tab, 6, 20)
  expect stations(tab) == "24 20 2 -2 -6 -10"
  expect shows_star(tab, 20) and not shows_star(tab, 6)
}

test "pushed neighbors spring back until the telescope is let go" {
  tab = open_tab("/")
  carry(tab, 6, 50)
  expect stations(tab) == "38 34 2 -2 -6 -10"
  tab.point_at(stage(), road_x, pixel_y(7.0))
  tab.pointer_up()
  expect stations(tab) == "11 7 2 -2 -6 -10"
}

test "a second finger is ignored, and an interrupted drag changes nothing" {
  tab = open_tab("/")
  tab.finger_down(stage(), road_x, pixel_y(10.0))
  tab.finger_move(stage(), road_x, pixel_y(30.0))
  tab.finger_down(stage(), road_x, pixel_y(-10.0), finger: 2)
  tab.finger_move(stage(), road_x, pixel_y(-30.0), finger: 2)
  tab.finger_up(finger: 2)
  expect stations(tab) == "30 6 2 -2 -6 -10"
  tab.cancel_touch()
  expect stations(tab) == "10 6 2 -2 -6 -10"
}

test "going back in the middle of a drag, to a moon with fewer telescopes, drops the drag" {
  tab = open_tab("/?moon=8")
  tab.click("Atlas")
  tab.click(atlas_plate(1))
  pause()
  carry(tab, -10, -30)
  tab.back()
  tab.pointer_up()
  expect ["A", "B", "C"].map(letter => tab.value("Telescope {letter}")) == ["4", "0", "-4"]
}

test "the arrow keys move a telescope" {
  tab = open_tab("/")
  tab.press_in("Telescope E", "down")
  expect stations(tab) == "10 6 2 -2 -7 -11"
  expect tab.attribute("Telescope F", "aria-valuetext") == "11 km S"
}

test "a right click on the road moves no telescope, and a left click there brings the nearest" {
  tab = open_tab("/?moon=8")
  tab.point_at(stage(), road_x, pixel_y(20.0))
  tab.right_click(stage())
  expect stations(tab) == "4 0 -4" and tab.is_disabled("Undo")
  tab.pointer_down()
  tab.pointer_up()
  expect stations(tab) == "20 0 -4"
}

test "the drawing's keys don't move a telescope" {
  tab = open_tab("/?moon=8")
  tab.point_at(stage(), road_x, pixel_y(20.0))
  for key in ["up", "p", "c"] { tab.press(key) }
  expect stations(tab) == "4 0 -4"
}
