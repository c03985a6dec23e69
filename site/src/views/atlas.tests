import test_tabs { css, open_tab, role }
import ../player { box_round_moon, drag_on_chart, open_saved, pause, reveal_moon, watch_nights }
import ../rules/catalog { moon_numbered }
import ../rules/stand_ins { revealed }

with test_tabs

test "the atlas shows the shapes of revealed moons alone, and opens any moon in it" {
  tab = open_tab("/")
  watch_nights(tab, 5)
  drag_on_chart(tab, box_round_moon)
  tab.click("Notch")
  reveal_moon(tab)
  tab.visit("/?moon=8")
  watch_nights(tab, 2)
  tab.click("Atlas")
  expect tab.is_visible("1 of 200 moons charted. Later ones allow fewer telescopes.")
  expect tab.texts(css(".atlas b"))
    == ["Pip", "Bramble", "Tuppence", "Wick", "Cobble", "Pip 11", "Bramble 11", "Tuppence 11"]
  expect tab.texts(css(".atlas small"))
    == ["33% ★★★", "Unseen", "Unseen", "Unseen", "2 nights in", "Unseen", "Unseen", "Unseen"]
  expect tab.is_visible(role(:img, "1 of 3 stars")) and tab.count(css(".atlas polygon")) == 1

  tab.click(css(".atlas a", showing: "Wick"))
  expect tab.texts(css("h2")) == ["Wick Moon 4"]
}

test "the atlas shows each body of a moon as it lay on the last night, with north at the top" {
  tab = open_saved(revealed(4, []))
  tab.visit("/?moon=2")
  tab.click("Atlas")
  for i, ring in moon_numbered(4).outline.turned(135).rings {
    expect tab.attribute(css(".atlas polygon:nth-of-type({i + 1})"), "points")
      == ring.map(corner => "{corner.x},{-corner.y}").join(" ")
  }
}

test "a new player can begin a far moon from the atlas, or from a link" {
  tab = open_tab("/")
  tab.click("Atlas")
  tab.click(css(".far a", showing: "Pip 11"))
  pause()
  watch_nights(tab, 1)
  expect tab.texts(css("h2")) == ["Pip 11 Moon 201"] and tab.is_visible("Night 2 of 5")
  tab.visit("/?moon=300")
  expect tab.texts(css("h2")) == ["Yarrow 15 Moon 300"]
}

test "the far moons are listed and counted in their own section" {
  tab = open_saved(revealed(250, []))
  tab.click("Atlas")
  expect tab.texts(css(".far b")) == ["Pip 11", "Bramble 11", "Tuppence 11", "Thimble 13"]
  expect tab.has_text(css(".far"), "1 of 100 far moons charted.")
    and tab.count(css(".atlas b")) == 7
  expect tab.is_visible("0 of 200 moons charted. Later ones allow fewer telescopes.")
}
