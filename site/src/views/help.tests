import test_tabs { css, open_tab, role }

with test_tabs

test "the help opens, and Escape closes it" {
  tab = open_tab("/")
  tab.click("Help")
  expect tab.has_text(role(:dialog), "one second of darkness is 20 km of moon")
  expect tab.has_text(role(:dialog), "starts at 16 km, and halves after each night with a blink")
  expect tab.has_text(role(:dialog), "Undo and Redo work while you station your telescopes")
  tab.click("Keyboard")
  expect tab.has_text(role(:dialog), "even when one has the focus")
  tab.press("escape")
  expect tab.count(role(:dialog)) == 0
}
