import test_tabs { css, open_tab, role }
import ../rules/catalog { moon_numbered }
import ../rules/point { Point }
import ../rules/sketch { Sketch, SketchPoint }
import ../player {
  box_round_moon, chart_color, click_chart, color_of, drag_on_chart, open_saved, paper,
  play_example, reveal_moon, trace_first_moon, watch_nights,
}
import ../rules/stand_ins { revealed, surveyed }

with test_tabs

test "README.md's example gets a match of 55%, and a star for its calls" {
  tab = open_tab("/")
  play_example(tab)
  expect tab.texts(css(".panel h3")) == ["A passing resemblance"]
  expect tab.texts(css("#match")) == ["55% match"] and tab.is_visible(role(:img, "1 of 3 stars"))
}

test "a faithful drawing and the right call earn three stars" {
  tab = open_tab("/")
  watch_nights(tab, 5)
  trace_first_moon(tab)
  tab.click("Notch")
  reveal_moon(tab)
  expect tab.is_visible(role(:img, "3 of 3 stars"))
  expect tab.texts(css(".calls li"))
    == ["Notch: You found it.", "Waist: None, as you said.", "Companion: None, as you said."]
}

test "a saved drawing that goes twice round the outline gets a full match, in the atlas too" {
  ring = moon_numbered(1).outline.rings[0]
  sketch = Sketch { loops: [(ring + ring).filter_map(corner => SketchPoint.of(corner))] }
  tab = open_saved(surveyed(1, [], 5).after(:redraw(sketch)).after(:hand_in))
  expect tab.texts(css("#match")) == ["100% match"]
  tab.click("Atlas")
  expect tab.texts(css(".atlas small"))[0] == "100% ★★★"
}

test "a box round the moon and a wrong call earn no star" {
  tab = open_tab("/")
  watch_nights(tab, 5)
  drag_on_chart(tab, box_round_moon)
  for feature in ["Notch", "Companion", "Notch"] { tab.click(feature) }
  reveal_moon(tab)

  // By the shoelace formula, the moon is 1,053 of the box's 3,136 square kilometers.
  expect tab.texts(css("#match")) == ["33% match"]
  expect tab.is_visible(role(:img, "0 of 3 stars"))
  expect tab.texts(css(".calls .wrong"))
    == ["Notch: You missed it.", "Companion: It has none after all."]
}

test "there's no reveal until something has been drawn" {
  tab = open_tab("/")
  watch_nights(tab, 5)
  click_chart(tab, [(0.0, 0.0), (9.0, 0.0)])
  expect tab.is_disabled("Reveal the moon")
  click_chart(tab, [(9.0, 9.0)])
  expect tab.is_enabled("Reveal the moon")
}

test "the moon stays hidden until it's revealed, and is then shown where it really is" {
  tab = open_tab("/")
  tab.type("Telescope A", "-18")
  watch_nights(tab, 5)
  click_chart(tab, [(-38.0, 0.0), (-35.0, 0.0), (-35.0, 3.0)])
  expect chart_color(tab, 1.0, 6.0) == paper
  reveal_moon(tab)

  // The rock is warm, and the sky is blue.
  (rock, sky) = (chart_color(tab, 1.0, 6.0), chart_color(tab, 0.0, 35.0))
  expect rock != paper and rock.0 > rock.2 and sky.0 < sky.2 < 90
  notch = moon_numbered(1).landmarks[0].center.turned(152)
  expect color_of(tab, notch).0 < 50

  // The notch is 11.4 km wide, and its dashed ring shows against the sky on the open side.
  arc = List.filled_by(8, i => Point { x: 5700, y: 0 }.turned(110 + 4 * i))
  colors = arc.map(step => color_of(tab, Point { x: notch.x + step.x, y: notch.y + step.y }))
  expect colors.count(color => color.0 > color.2) >= 3
}

test "an answer can't be improved once the moon has been seen" {
  set_time_limit(120s)
  tab = open_tab("/")
  watch_nights(tab, 5)
  click_chart(tab, [(0.0, 0.0), (9.0, 0.0), (9.0, 9.0), (0.0, 9.0)])
  reveal_moon(tab)
  score = tab.texts(css("#match"))
  trace_first_moon(tab)
  tab.press("ctrl+z")
  tab.click("Replay")
  tab.click("Skip ahead")
  expect tab.texts(css("#match")) == score and score.size == 1
}

test "a verdict offers the far moons from moon 8 to moon 200" {
  number = each(7, 8, 200, 201)
  tab = open_saved(revealed(number, []))
  expect tab.is_visible("Next moon") and tab.is_visible("Try the far moons") == (number is 8 | 200)
}
