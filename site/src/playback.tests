import test_tabs { css, open_tab, wait }
import ./player {
  atlas_plate, click_chart, drag, open_saved, pause, put_save, saved, shows_star, triangle,
  watch_nights,
}
import ./rules/stand_ins { revealed, sketched, surveyed }

with test_tabs

test "the star goes out only for telescopes in the shadow, and comes back" {
  tab = open_tab("/")
  tab.set_frame_rate(10)
  drag(tab, 10, 38)
  tab.click("Watch the pass")
  expect shows_star(tab, -2)
  wait(2400ms)
  expect shows_star(tab, 38) and not shows_star(tab, -2)
  expect tab.is_visible("Night 1 of 5")
  wait(2s)
  expect shows_star(tab, -2)
  wait(3s)
  expect tab.is_visible("Night 2 of 5")
}

test "someone who asks for less motion gets the result at once" {
  tab = open_tab("/")
  tab.set_reduced_motion(true)
  tab.click("Watch the pass")
  expect tab.is_visible("Night 2 of 5")
}

test "someone who asks for less motion can still ask for a replay" {
  tab = open_saved(sketched(1, []))
  tab.set_reduced_motion(true)
  tab.click("Reveal the moon")
  tab.click("Replay")
  expect tab.is_visible("Here it comes")
}

test "with less motion, every button that's offered still does something" {
  set_time_limit(120s)
  work = each(surveyed(1, [], 0), sketched(1, []), revealed(1, []))
  tab = open_saved(work)
  tab.set_reduced_motion(true)
  save = saved(tab)
  for button in tab.texts(css(".panel button:enabled")) {
    put_save(tab, save)
    tab.visit("/")
    before = tab.screen()
    tab.click(button)
    expect tab.screen() != before
  }
}

test "the reveal plays to its end, and then gives the verdict" {
  tab = open_tab("/")
  tab.set_frame_rate(10)
  watch_nights(tab, 5)
  click_chart(tab, triangle)
  tab.click("Reveal the moon")
  wait(6s)
  expect not tab.is_visible("Next moon")
  wait(1s)
  expect tab.is_visible("Next moon")
}

test "leaving a moon during its pass stops the pass" {
  tab = open_tab("/")
  tab.click("Watch the pass")
  tab.click("Atlas")
  tab.click(atlas_plate(2))
  expect tab.is_visible("Night 1 of 4") and tab.is_visible("Watch the pass")
}

test "going back during a pass, to a moon with more telescopes, shows that moon at rest" {
  tab = open_tab("/?moon=1")
  tab.click("Atlas")
  tab.click(css(".far a", showing: "Pip 11"))
  pause()
  tab.click("Watch the pass")
  wait(100ms)
  tab.back()
  expect tab.is_visible("Watch the pass") and tab.count(css(".forecast")) == 0
  expect [10, 6, 2, -2, -6, -10].all(station => shows_star(tab, station))
}
