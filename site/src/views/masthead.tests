import test_tabs { css, open_tab, role }
import ../player {
  atlas_plate, box_round_moon, drag_on_chart, open_saved, pause, play_example, reveal_moon,
  watch_nights,
}
import ../rules/catalog { moon_numbered }
import ../rules/stand_ins { revealed }

with test_tabs

test "the atlas shows the shapes of revealed moons alone, and opens any moon in it" {
  tab = open_tab("/")
  watch_nights(tab, 5)
  drag_on_chart(tab, box_round_moon)
  tab.click("Notch")
  reveal_moon(tab)
  tab.visit("/?moon=8")
  watch_nights(tab, 2)
  tab.click("Atlas")
  expect tab.is_visible("1 of 200 moons charted. Later ones allow fewer telescopes.")
  expect tab.texts(css(".atlas b"))
    == ["Pip", "Bramble", "Tuppence", "Wick", "Cobble", "Pip 11", "Bramble 11", "Tuppence 11"]
  expect tab.texts(css(".atlas small"))
    == ["33% ★★★", "Unseen", "Unseen", "Unseen", "2 nights in", "Unseen", "Unseen", "Unseen"]
  expect tab.is_visible(role(:img, "1 of 3 stars")) and tab.count(css(".atlas polygon")) == 1

  tab.click(css(".atlas a", showing: "Wick"))
  expect tab.texts(css("h2")) == ["Wick Moon 4"]
}

test "the atlas shows each body of a moon as it lay on the last night, with north at the top" {
  tab = open_saved(revealed(4, []))
  tab.visit("/?moon=2")
  tab.click("Atlas")
  for i, ring in moon_numbered(4).outline.turned(135).rings {
    expect tab.attribute(css(".atlas polygon:nth-of-type({i + 1})"), "points")
      == ring.map(corner => "{corner.x},{-corner.y}").join(" ")
  }
}

test "a new player can begin a far moon from the atlas, or from a link" {
  tab = open_tab("/")
  tab.click("Atlas")
  tab.click(css(".far a", showing: "Pip 11"))
  pause()
  watch_nights(tab, 1)
  expect tab.texts(css("h2")) == ["Pip 11 Moon 201"] and tab.is_visible("Night 2 of 5")
  tab.visit("/?moon=300")
  expect tab.texts(css("h2")) == ["Yarrow 15 Moon 300"]
}

test "the far moons are listed and counted in their own section" {
  tab = open_saved(revealed(250, []))
  tab.click("Atlas")
  expect tab.texts(css(".far b")) == ["Pip 11", "Bramble 11", "Tuppence 11", "Thimble 13"]
  expect tab.has_text(css(".far"), "1 of 100 far moons charted.")
    and tab.count(css(".atlas b")) == 7
  expect tab.is_visible("0 of 200 moons charted. Later ones allow fewer telescopes.")
}

test "leaving a moon during its pass stops the pass" {
  tab = open_tab("/")
  tab.click("Watch the pass")
  tab.click("Atlas")
  tab.click(atlas_plate(2))
  expect tab.is_visible("Night 1 of 4") and tab.is_visible("Watch the pass")
}

test "Share copies a link to the open moon" {
  tab = open_tab("/?moon=3")
  tab.click("Share")
  copied = tab.copied() else ""
  expect copied.starts_with("Can you chart Tuppence from its shadow? http")
    and copied.ends_with("/?moon=3")
}

test "Share gives the match too, once there's a verdict" {
  tab = open_tab("/")
  play_example(tab)
  tab.click("Share")
  copied = tab.copied() else ""
  expect copied.starts_with("Can you chart Pip from its shadow? I matched 55%. http")
    and copied.ends_with("?moon=1")
}

test "the help opens, and Escape closes it" {
  tab = open_tab("/")
  tab.click("Help")
  expect tab.has_text(role(:dialog), "one second of darkness is 20 km of moon")
  expect tab.has_text(role(:dialog), "starts at 16 km, and halves after each night with a blink")
  expect tab.has_text(role(:dialog), "Undo and Redo work while you station your telescopes")
  tab.click("Keyboard")
  expect tab.has_text(role(:dialog), "even when one has the focus")
  tab.press("escape")
  expect tab.count(role(:dialog)) == 0
}
