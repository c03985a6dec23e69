// Presses that were meant for something that has just gone.
import test_tabs { BoundingBox, BrowserTab, becomes_true, css, open_tab, wait }
import ./player { watch_nights }

with test_tabs

fn main_button() -> Text { css(".panel > button") }

fn logged_nights(tab: BrowserTab) -> List<Text> { tab.texts(css(".log [role=tab]")) }

fn expect_second_night_to_wait(tab: BrowserTab) {
  expect tab.is_visible("Night 2 of 4") and tab.is_visible("Watch the pass")
  expect logged_nights(tab) == ["Night 1"]
}

// Clicks whatever is now in the middle of a part of the window.
fn click_middle(tab: BrowserTab, box: BoundingBox) {
  tab.point_at(css("html"), box.x + box.width / 2.0, box.y + box.height / 2.0)
  tab.pointer_down()
  tab.pointer_up()
}

// Enter on a wide screen, or a finger on a phone.
type Player = typing | tapping

fn Player.open(self) -> BrowserTab {
  tab = open_tab("/?moon=8")
  tab.set_frame_rate(10)
  if self == :tapping { tab.resize(390, 800) }
  tab
}

fn Player.press_twice(self, tab: BrowserTab) {
  for _ in 0..2 {
    if self == :tapping { tab.tap(main_button()) } else { tab.press_in(main_button(), "enter") }
    wait(if self == :tapping { 300ms } else { 200ms })
  }
}

test "pressing Skip ahead twice spends no night (case 1)" {
  player = each(Player.all)
  tab = player.open()
  tab.click("Watch the pass")
  wait(1s)
  player.press_twice(tab)
  expect_second_night_to_wait(tab)
  tab.reload()
  expect_second_night_to_wait(tab)
}

test "an Enter that comes 0.7 s after Skip ahead watches the next night (case 1)" {
  tab = Player.typing.open()
  tab.click("Watch the pass")
  wait(1s)
  tab.press("enter")
  wait(700ms)
  tab.press("enter")
  expect tab.is_visible("Skip ahead") and logged_nights(tab) == ["Night 1", "Night 2"]
}

test "two presses just after a pass runs out spend no night (case 2)" {
  tab = Player.typing.open()
  tab.click("Watch the pass")
  expect becomes_true(7s, () => tab.is_visible("Night 2 of 4"))
  for delay in [50ms, 250ms] {
    wait(delay)
    tab.press("enter")
  }

  expect_second_night_to_wait(tab)
}

test "with less motion, two quick presses spend one night, and a later one the next (case 3)" {
  player = each(Player.all)
  tab = player.open()
  tab.set_reduced_motion(true)
  player.press_twice(tab)
  expect_second_night_to_wait(tab)
  wait(1s)
  tab.press_in(main_button(), "enter")
  expect tab.is_visible("Night 3 of 4") and tab.is_visible("Watch the pass")
}

test "a late click on the last night's Skip ahead ticks nothing (case 8)" {
  set_time_limit(120s)
  tab = open_tab("/?moon=250")
  tab.set_frame_rate(10)
  watch_nights(tab, 4)
  tab.click("Watch the pass")
  button = tab.bounding_box("Skip ahead")
  expect becomes_true(9s, () => tab.is_visible("Draw the outline"))
  wait(200ms)
  click_middle(tab, button)
  expect tab.count(css("input:checked")) == 0 and tab.is_disabled("Undo")
  wait(1s)
  click_middle(tab, button)
  expect tab.is_checked("Waist")
}
