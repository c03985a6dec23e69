import test_tabs { BrowserTab, css, open_blank_tab, open_tab, role }
import ./player {
  click_chart, log_rows, open_saved, pause, put_save, reveal_moon, save_of, saved, saved_notebook,
  stations, triangle, watch_nights,
}
import ./rules/stand_ins { revealed, sketched, surveyed }

with test_tabs

test "a reload keeps the telescopes, and doesn't give back a night that was being watched" {
  tab = open_tab("/")
  tab.type("Telescope A", "30")
  tab.click("Watch the pass")
  tab.reload()
  expect tab.is_visible("Night 2 of 5") and stations(tab) == "30 6 2 -2 -6 -10"
}

test "the next moon starts afresh, and Back returns to the verdict" {
  tab = open_tab("/")
  watch_nights(tab, 5)
  click_chart(tab, triangle)
  tab.click("Notch")
  reveal_moon(tab)
  tab.click("Next moon")
  expect tab.texts(css("h2")) == ["Bramble Moon 2"] and tab.address() == "/?moon=2"
  watch_nights(tab, 4)
  expect tab.is_disabled("Undo") and tab.is_disabled("Clear") and not tab.is_checked("Notch")
  tab.back()
  expect tab.is_visible("Notch: You found it.")
}

test "a link opens its moon, and any other address opens the one that was last worked on" {
  tab = open_tab("/?moon=8")
  expect tab.texts(css("#kit")) == ["3 telescopes · 4 nights · turns 47° a night"]
  watch_nights(tab, 1)
  for address in ["/", "/?moon=301", "/?moon=cheese"] {
    tab.visit(address)
    expect tab.texts(css("h2")) == ["Cobble Moon 8"] and tab.is_visible("Night 2 of 4")
  }
}

test "a link to a moon that doesn't exist says so, until another is opened" {
  notice = "There's no such moon. They're numbered 1 to 300, and this is moon"
  tab = open_tab("/?moon={each("301", "0", "abc")}")
  expect tab.texts(css("h2")) == ["Pip Moon 1"] and tab.is_visible("{notice} 1.")
  tab.click("Atlas")
  tab.click(css(".far a", showing: "Pip 11"))
  expect not tab.has_text(css("body"), notice)
  tab.type("Telescope A", "30")
  tab.visit("/?moon=301")
  expect tab.is_visible("{notice} 201.")
  tab.visit("/")
  expect not tab.has_text(css("body"), notice)
}

test "two tabs keep each other's work" {
  (first, second) = (open_tab("/"), open_tab("/?moon=2"))
  for tab in [first, second, first] { watch_nights(tab, 1) }
  second.reload()
  expect first.is_visible("Night 3 of 5") and second.is_visible("Night 2 of 4")
}

// Saves a page as another tab would, beside those that are there.
fn save_elsewhere(tab: BrowserTab, work: Fieldwork) {
  stored = saved_notebook(tab)
  others = stored.pages.filter(page => page.number != work.number)
  put_save(tab, save_of(others + [work]))
}

test "no work on other moons changes what a tab shows, in a pass, a drawing or a reveal" {
  set_time_limit(120s)
  tab = open_saved(surveyed(1, [], 4))
  tab.set_frame_rate(1)
  for i, control in ["Watch the pass", "Skip ahead", "Clear", "Undo", "Reveal the moon"] {
    if control == "Clear" {
      pause()
      click_chart(tab, triangle)
    }

    tab.click(control)
    before = tab.screen()
    for work in [surveyed(2 + i, [30], 1), sketched(2 + i, []), revealed(2 + i, [])] {
      save_elsewhere(tab, work)
      expect tab.screen() == before
    }
  }
}

test "another tab's work on this moon ends this tab's pass" {
  tab = open_saved(surveyed(1, [], 0))
  tab.click("Watch the pass")
  save_elsewhere(tab, surveyed(1, [30], 3))
  expect tab.is_visible("Night 4 of 5") and tab.is_visible("Watch the pass")
}

test "a save that can't be read starts a new game" {
  tab = open_blank_tab()
  put_save(tab, `{"pages":[{"number":1,"lineup":{"stations":[0,0]}}]}`)
  tab.visit("/")
  expect stations(tab) == "10 6 2 -2 -6 -10"
}

test "a page that can't be read doesn't cost the player their other moons" {
  tab = open_blank_tab()
  save = save_of([revealed(8, []), revealed(1, [])])
  put_save(tab, save.replace(`"number":8`, `"number":301`))
  tab.visit("/?moon=2")
  watch_nights(tab, 1)
  tab.visit("/?moon=1")
  expect tab.is_visible("Next moon")
  tab.click("Atlas")
  expect tab.is_visible("Your work on 1 moon couldn't be read, and has been set aside.")
}

test "a save that isn't a notebook at all is kept, and the player is told" {
  tab = open_blank_tab()
  put_save(tab, `{"pages":[{"numb`)
  tab.visit("/")
  expect tab.is_visible("Your saved work couldn't be read, so this is a new game.")
  watch_nights(tab, 1)
  expect tab.stored(:local, "notebook.unread") == `{"pages":[{"numb`
}

test "the game goes on when there's no room to save it" {
  tab = open_tab("/")
  tab.set_storage_full(true)
  watch_nights(tab, 2)
  expect tab.is_visible("Night 3 of 5")
}

test "moves that couldn't be saved aren't taken for another tab's, and are saved once there's room" {
  tab = open_saved(surveyed(1, [], 1))
  tab.set_storage_full(true)
  watch_nights(tab, 2)
  tab.set_storage_full(false)
  watch_nights(tab, 1)
  tab.reload()
  expect tab.is_visible("Night 5 of 5")
}

test "a tab that slept through another's nights doesn't take them back" {
  other = open_tab("/", browser: "other")
  watch_nights(other, 2)
  tab = open_tab("/")
  put_save(tab, saved(other), is_heard: false)
  tab.type("Telescope A", "30")
  tab.reload()
  expect tab.is_visible("Night 3 of 5")
}

test "a tab that slept through another's drawing doesn't draw over it" {
  other = open_saved(surveyed(1, [], 5))
  click_chart(other, triangle)
  tab = open_tab("/")
  watch_nights(tab, 5)
  put_save(tab, saved(other), is_heard: false)
  click_chart(tab, [(-30.0, 0.0)])
  tab.reload()
  expect tab.is_enabled("Close loop")
}

// Has the tab miss a save, and checks that the next move only brings it up to date.
fn expect_to_catch_up(tab: BrowserTab, newer: Fieldwork, move: fn()) {
  save = save_of([newer])
  put_save(tab, save, is_heard: false)
  move()
  expect saved(tab) == save
  expect tab.has_text(css("body"), "This moon was changed in another tab")
}

test "a tab that slept spends no night, and moves no telescope, that it hasn't shown" {
  tab = open_saved(surveyed(1, [], 1))
  expect_to_catch_up(tab, surveyed(1, [30], 1), () => tab.click("Watch the pass"))
  expect tab.is_visible("Watch the pass") and stations(tab) == "30 6 2 -2 -6 -10"
  expect_to_catch_up(tab, surveyed(1, [30], 2), () => tab.press_in("Telescope F", "down"))
  expect tab.is_visible("Night 3 of 5")
}

test "a tab that slept changes no answer, and hands in none, that it hasn't shown" {
  set_time_limit(120s)
  tab = open_saved(sketched(1, []))
  click_chart(tab, [(-20.0, 20.0), (-20.0, 30.0)])
  tab.click("Undo")
  control = each("Close loop", "Undo", "Redo", "Clear", "Notch", "Reveal the moon")
  expect_to_catch_up(tab, sketched(1, []).after(:call(:waist, true)), () => tab.click(control))
  expect tab.is_checked("Waist") and not tab.is_checked("Notch")
  expect tab.is_disabled("Undo") and tab.is_disabled("Redo")
}

test "a save that's written out by hand has its blinks, and is judged against its own moon" {
  tab = open_blank_tab()
  lineup = `{"stations":[24,8,-4,-38]}`
  nights = List.filled(4, lineup).join(",")
  sketch = `{"loops":[[{"x":-40000,"y":0},{"x":40000,"y":0},{"x":0,"y":40000}]],"path":[]}`
  page = `{"number":4,"lineup":` + lineup + `,"watched":[` + nights + `],"sketch":` + sketch
  put_save(tab, `{"pages":[` + page + `,"called":["companion"],"is_handed_in":true}]}`)
  tab.visit("/")
  expect tab.texts(css("h2")) == ["Wick Moon 4"]
  expect tab.texts(css(".calls li"))
    == ["Notch: You missed it.", "Waist: None, as you said.", "Companion: You found it."]

  // These were worked out from the moon's corners, apart from the page. It has 1,387 square
  // kilometers and the triangle has 1,600, of which they share 589.
  expect tab.texts(css("#match")) == ["24% match"]
  expect log_rows(tab) == [
    "A 24 km N missed",
    "B 8 km N 1.159 – 3.011 37.0",
    "C 4 km S 0.951 – 2.961 3.327 – 3.773 40.2 8.9",
    "D 38 km S missed",
  ]
}

// A release that had only moons 1 to 200 wrote this, and gave it 93% and two stars.
const save_before_far_moons: Str = embed "save_before_far_moons.json"

test "a save from an earlier release keeps its verdict and its log, and is offered the far moons" {
  tab = open_blank_tab()
  put_save(tab, save_before_far_moons)
  tab.visit("/")
  expect tab.texts(css("h2")) == ["Cobble 10 Moon 188"]
    and tab.texts(css("#match")) == ["93% match"]
  expect tab.is_visible(role(:img, "2 of 3 stars")) and tab.is_visible("Notch: You found it.")
  expect log_rows(tab) == [
    "A 12 km N 1.356 – 2.717 27.2",
    "B on track 1.254 – 2.850 31.9",
    "C 12 km S 1.321 – 2.470 23.0",
  ]

  expect tab.count(css(".forecast, .outcome")) == 0
  tab.click("Try the far moons")
  expect tab.texts(css("h2")) == ["Pip 11 Moon 201"] and tab.count(css(".forecast")) == 1
}
