import test_tabs { css, open_tab, role }
import ../player { drag_on_chart, open_saved, reveal_moon, revealed, watch_nights }
import ../rules/catalog { moon_numbered }

with test_tabs

test "the atlas shows the shapes of revealed moons alone, and opens any moon in it" {
  tab = open_tab("/")
  watch_nights(tab, 5)
  drag_on_chart(tab, [(-28.0, -28.0), (28.0, -28.0), (28.0, 28.0), (-28.0, 28.0)])
  tab.click("Notch")
  reveal_moon(tab)
  tab.visit("/?moon=8")
  watch_nights(tab, 2)
  tab.click("Atlas")
  expect tab.is_visible("1 of 200 moons charted. Later ones allow fewer telescopes.")
  expect tab.texts(css(".atlas b")) == ["Pip", "Bramble", "Tuppence", "Wick", "Cobble"]
  expect tab.texts(css(".atlas small")) == ["33% ★★★", "Unseen", "Unseen", "Unseen", "2 nights in"]
  expect tab.is_visible(role(:img, "1 of 3 stars")) and tab.count(css(".atlas polygon")) == 1

  tab.click(css(".atlas a", showing: "Wick"))
  expect tab.texts(css("h2")) == ["Wick Moon 4"]
}

test "the atlas shows each body of a moon as it lay on the last night, with north at the top" {
  tab = open_saved(revealed(4, []))
  tab.visit("/?moon=2")
  tab.click("Atlas")
  for i, ring in moon_numbered(4).outline.turned(135).rings {
    expect tab.attribute(css(".atlas polygon:nth-of-type({i + 1})"), "points")
      == ring.map(corner => "{corner.x},{-corner.y}").join(" ")
  }
}

test "leaving a moon during its pass stops the pass" {
  tab = open_tab("/")
  tab.click("Watch the pass")
  tab.click("Atlas")
  tab.click(css(".atlas a", showing: "Bramble"))
  expect tab.is_visible("Night 1 of 4") and tab.is_visible("Watch the pass")
}

test "Share copies a link to the open moon" {
  tab = open_tab("/?moon=3")
  tab.click("Share")
  copied = tab.copied() else ""
  expect copied.starts_with("Can you chart Tuppence from its shadow? http")
    and copied.ends_with("/?moon=3")
}

test "the help opens, and Escape closes it" {
  tab = open_tab("/")
  tab.click("Help")
  expect tab.has_text(role(:dialog), "one second of darkness is 20 km of moon")
  tab.press("escape")
  expect tab.count(role(:dialog)) == 0
}
