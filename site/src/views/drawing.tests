import test_tabs { BrowserTab, css, open_tab }
import ../keys
import ../rules/outline { Outline }
import ../rules/point { Point }
import ../rules/shapes { at_km, scribble, turns_watched }
import ../rules/sketch { Sketch, SketchPoint }
import ../player {
  chart_color, click_chart, color_of, drag_on_chart, four_corners, ink, is_shaded, log_rows,
  open_saved, paper, pixel_x, pixel_y, point_on_chart, ready_to_draw, reveal_moon, saved, stage,
  watch_nights,
}
import ../rules/stand_ins { sketched, surveyed }

with test_tabs

test "clicks draw a loop where they're made, and Close loop closes it" {
  tab = ready_to_draw()
  expect tab.is_disabled("Clear")
  click_chart(tab, four_corners)
  expect chart_color(tab, 20.0, 5.0) == ink and is_shaded(tab, -3.0, 6.0)
  tab.click("Close loop")
  expect chart_color(tab, -20.0, 5.0) == ink and tab.is_disabled("Close loop")
}

test "a drag closes itself, and drops its overshoot" {
  tab = ready_to_draw()
  drag_on_chart(tab, four_corners + [(-20.0, -19.0), (3.0, 6.0)])
  expect chart_color(tab, -20.0, 5.0) == ink and is_shaded(tab, 1.0, 6.0)
}

test "an interrupted stroke, or a click beside the chart, leaves no mark" {
  tab = ready_to_draw()
  tab.finger_down(stage(), pixel_x(-12.0), pixel_y(6.0))
  tab.finger_move(stage(), pixel_x(12.0), pixel_y(6.0))
  expect chart_color(tab, 1.0, 6.0) == ink
  tab.cancel_touch()
  click_chart(tab, [(-50.0, 0.0)])
  expect chart_color(tab, 1.0, 6.0) == paper and tab.is_disabled("Undo")
}

test "the keyboard can draw" {
  tab = ready_to_draw()
  for key in ["right", "up", "left"] {
    for _ in 0..7 { tab.press(key) }
    tab.press("p")
  }

  tab.press("c")
  expect is_shaded(tab, 5.0, 5.0) and not is_shaded(tab, 2.0, 2.0)
  expect tab.is_disabled("Close loop")
}

test "pressing P in the middle of a stroke doesn't lose it" {
  tab = ready_to_draw()
  point_on_chart(tab, four_corners[0])
  tab.pointer_down()
  for corner in four_corners[1..] { point_on_chart(tab, corner) }
  tab.press("p")
  tab.pointer_up()
  expect is_shaded(tab, 1.0, 6.0)
}

// Draws a stroke and then round the corners, with some keys pressed partway round, and gives what's
// saved.
fn saved_after_stroke(tab: BrowserTab, pressed: [Text]) -> Text? {
  tab.click("Clear")
  drag_on_chart(tab, [(-30.0, 0.0), (-30.0, 10.0), (-30.0, 20.0)])
  point_on_chart(tab, four_corners[0])
  tab.pointer_down()
  for corner in four_corners[1..3] { point_on_chart(tab, corner) }
  for key in pressed { tab.press(key) }
  point_on_chart(tab, four_corners[3])
  tab.pointer_up()
  saved(tab)
}

test "no key changes a stroke that's under way" {
  set_time_limit(120s)
  tab = open_saved(sketched(1, [-18]))
  undisturbed = saved_after_stroke(tab, [])
  for command in keys.commands {
    expect saved_after_stroke(tab, [command.keys.replace("mod", "ctrl")]) == undisturbed
  }
}

test "going twice round a diamond shades all of it, and it's all judged" {
  tab = open_saved(surveyed(1, [], 5))
  diamond = [(0.0, 30.0), (30.0, 0.0), (0.0, -30.0)]
  places = [(1.0, 24.0), (24.0, 1.0), (1.0, -24.0), (-24.0, 1.0), (0.5, 0.5)]
  before = places.map(((east, north)) => chart_color(tab, east, north))
  click_chart(tab, [(-35.0, 0.0)] + diamond + [(-30.0, 0.0)] + diamond)
  tab.click("Close loop")
  for i, (east, north) in places { expect chart_color(tab, east, north).0 < before[i].0 - 20 }
  reveal_moon(tab)
  expect tab.texts(css("#match")) == ["52% match"]
}

test "going round once is judged by its plain inside, and a figure of eight by both halves" {
  once: List<(F64, F64)> = [(-30.0, 0.0), (0.0, 30.0), (30.0, 0.0), (0.0, -30.0)]
  eight: List<(F64, F64)> = [(-25.0, 25.0), (25.0, -25.0), (25.0, 25.0), (-25.0, -25.0)]
  (clicks, percent) = each((once, 55), (eight, 35))
  tab = open_saved(surveyed(1, [], 5))
  click_chart(tab, clicks + [clicks[0]])
  reveal_moon(tab)
  expect tab.texts(css("#match")) == ["{percent}% match"]
}

test "a place is shaded unless every loop's turns round it cancel out" {
  set_time_limit(120s)
  (blank, seed) = (surveyed(1, [], 5), each(0..4))
  drawn = List.filled_by(1 + seed % 2, i => scribble(100 * i + seed))
  loops = drawn.map(ring => ring.filter_map(corner => SketchPoint.of(corner)))
  var places = List<Point>()
  for north in -20..=22 by 7 {
    for east in -22..=20 by 7 { places.push(at_km(east, north)) }
  }

  places.retain(place => Outline { rings: drawn }.width_at(place) > 1500)
  tab = open_saved(blank.after(:redraw(Sketch { loops })))

  // The chart has made four turns of 38°.
  colors = places.map(place => color_of(tab, place.turned(152)))
  tab.click("Clear")
  for i, place in places {
    is_inside = drawn.any(ring => turns_watched(ring, place) != 0)
    expect (colors[i] != color_of(tab, place.turned(152))) == is_inside
  }
}

test "a stroke that stops just short of its start closes, so the next isn't joined to it" {
  tab = ready_to_draw()
  drag_on_chart(tab, four_corners + [(-20.0, -16.0)])
  expect tab.is_disabled("Close loop") and is_shaded(tab, 1.0, 6.0)
}

test "a click near a dot lands on it" {
  tab = open_tab("/")

  // The earlier nights are spent out of the way, so that they leave no nearer dot.
  tab.type("Telescope A", "-18")
  watch_nights(tab, 4)
  tab.type("Telescope A", "15")
  watch_nights(tab, 1)

  // The star vanished at 1.566 s, which puts the dot 40 - 20 × 1.566 = 8.68 km to the east.
  expect log_rows(tab)[0] == "A 15 km N 1.566 – 2.266 14.0"
  click_chart(tab, [(8.68, 35.0), (7.5, 16.0)])
  expect chart_color(tab, 8.68, 19.0) == ink
}
