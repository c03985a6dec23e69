// Presses that were meant for something that has just gone.
import test_tabs { BoundingBox, BrowserTab, becomes_true, css, open_tab, role, wait }
import ./player {
  atlas_plate, click_chart, drag, open_saved, pixel_x, pixel_y, play_example, road_x, saved,
  shows_star, stage, start_pass, stations, watch_nights,
}
import ./rules/moon { Feature }
import ./rules/stand_ins { sketched, surveyed }

with test_tabs

type Device = mouse | finger | enter | space

// Whatever the page offers for this device to press, apart from the masthead's buttons.
fn Device.targets(self, tab: BrowserTab) -> List<Text> {
  var targets = tab.texts(css("main button:enabled"))
  if tab.is_visible("Draw the outline") { targets += Feature.all.map(feature => "{feature.title}") }
  if self is :mouse | :finger { targets.push(stage()) }
  targets
}

fn Device.down(self, tab: BrowserTab, target: Str) {
  (x, y) = if target == stage() { (pixel_x(-10.0), pixel_y(25.0)) } else { (8.0, 8.0) }
  match self {
    :mouse => {
      tab.point_at(target, x, y)
      tab.pointer_down()
    }
    :finger => tab.finger_down(target, x, y)
    :enter | :space => {
      tab.focus(target)
      tab.key_down(@name)
    }
  }
}

// A key repeats while it's held.
fn Device.keep_holding(self, tab: BrowserTab) {
  if self is :enter | :space { tab.key_repeat(@name) }
}

fn Device.up(self, tab: BrowserTab) {
  match self {
    :mouse => tab.pointer_up()
    :finger => tab.finger_up()
    :enter | :space => tab.key_up(@name)
  }
}

fn Device.press(self, tab: BrowserTab, target: Str) {
  @down(tab, target)
  @up(tab)
}

fn main_button() -> Text { css(".panel > button") }

fn logged_nights(tab: BrowserTab) -> List<Text> { tab.texts(css(".log [role=tab]")) }

fn expect_second_night_to_wait(tab: BrowserTab) {
  expect tab.is_visible("Night 2 of 4") and tab.is_visible("Watch the pass")
  expect logged_nights(tab) == ["Night 1"]
}

// Clicks whatever is now in the middle of a part of the window.
fn click_middle(tab: BrowserTab, box: BoundingBox) {
  tab.point_at(css("html"), box.x + box.width / 2.0, box.y + box.height / 2.0)
  tab.pointer_down()
  tab.pointer_up()
}

test "telescopes can't be moved during a pass, even by a drag that began before it" {
  tab = open_tab("/")
  tab.finger_down(stage(), road_x, pixel_y(20.0))
  tab.press_in("Watch the pass", "enter")
  expect shows_star(tab, 10) and not shows_star(tab, 20)
  tab.finger_up()
  drag(tab, -10, -30)
  tab.click("Skip ahead")
  expect stations(tab) == "10 6 2 -2 -6 -10"
}

test "a double click spends one night, and doesn't skip it" {
  tab = open_tab("/")
  tab.double_click("Watch the pass")
  expect tab.is_visible("Night 1 of 5")
  tab.click("Skip ahead")
  expect tab.is_visible("Night 2 of 5") and tab.is_focused("Watch the pass")
}

test "a click on Skip ahead that's let go just after the pass ends doesn't spend a night" {
  tab = open_tab("/")
  start_pass(tab)
  wait(6200ms)
  tab.hover("Skip ahead")
  tab.pointer_down()
  expect becomes_true(1s, () => tab.is_visible("Night 2 of 5"))
  tab.pointer_up()
  expect tab.is_visible("Watch the pass")
}

test "no press that was meant for Skip ahead spends a night, and the next press does" {
  set_time_limit(120s)
  (device, is_held) = each(
    (Device.mouse, true),
    (Device.space, true),
    (Device.mouse, false),
    (Device.finger, false),
    (Device.enter, false),
  )
  tab = open_tab("/")
  tab.resize(400, 800)
  start_pass(tab)
  if is_held { device.down(tab, "Skip ahead") }
  expect becomes_true(7s, () => tab.is_visible("Night 2 of 5"))
  if is_held {
    wait(2s)
    device.keep_holding(tab)
    device.up(tab)
  } else {
    // A person takes about a quarter of a second to see that the button has changed.
    wait(300ms)
    device.press(tab, main_button())
  }

  wait(1s)
  expect tab.is_visible("Watch the pass")
  tab.click("Watch the pass")
  expect tab.is_visible("Skip ahead")
}

// A finger is on a phone, and the other devices have a wide screen.
fn open_moon_8(device: Device) -> BrowserTab {
  tab = open_tab("/?moon=8")
  tab.set_frame_rate(10)
  if device == :finger { tab.resize(390, 800) }
  tab
}

fn press_twice(tab: BrowserTab, device: Device) {
  for _ in 0..2 {
    device.press(tab, main_button())
    wait(if device == :finger { 300ms } else { 200ms })
  }
}

test "pressing Skip ahead twice spends no night" {
  device = each(Device.enter, :finger)
  tab = open_moon_8(device)
  tab.click("Watch the pass")
  wait(1s)
  press_twice(tab, device)
  expect_second_night_to_wait(tab)
  tab.reload()
  expect_second_night_to_wait(tab)
}

test "an Enter that comes 0.7 s after Skip ahead watches the next night" {
  tab = open_moon_8(:enter)
  tab.click("Watch the pass")
  wait(1s)
  tab.press("enter")
  wait(700ms)
  tab.press("enter")
  expect tab.is_visible("Skip ahead") and logged_nights(tab) == ["Night 1", "Night 2"]
}

test "two presses just after a pass runs out spend no night" {
  tab = open_moon_8(:enter)
  tab.click("Watch the pass")
  expect becomes_true(7s, () => tab.is_visible("Night 2 of 4"))
  for delay in [50ms, 250ms] {
    wait(delay)
    tab.press("enter")
  }

  expect_second_night_to_wait(tab)
}

test "with less motion, two quick presses spend one night, and a later one the next" {
  device = each(Device.enter, :finger)
  tab = open_moon_8(device)
  tab.set_reduced_motion(true)
  press_twice(tab, device)
  expect_second_night_to_wait(tab)
  wait(1s)
  tab.press_in(main_button(), "enter")
  expect tab.is_visible("Night 3 of 4") and tab.is_visible("Watch the pass")
}

test "a late click on the last night's Skip ahead ticks nothing" {
  set_time_limit(120s)
  tab = open_tab("/?moon=250")
  tab.set_frame_rate(10)
  watch_nights(tab, 4)
  tab.click("Watch the pass")
  button = tab.bounding_box("Skip ahead")
  expect becomes_true(9s, () => tab.is_visible("Draw the outline"))
  wait(200ms)
  click_middle(tab, button)
  expect tab.count(css("input:checked")) == 0 and tab.is_disabled("Undo")
  wait(1s)
  click_middle(tab, button)
  expect tab.is_checked("Waist")
}

fn double_click_second_moon(tab: BrowserTab) {
  tab.visit("/?moon=1")
  tab.click("Atlas")
  tab.double_click(atlas_plate(2))
  expect tab.texts(css("h2")) == ["Bramble Moon 2"]
}

test "a double click in the atlas moves no telescope" {
  tab = open_tab("/?moon=2")
  for (from, to) in [(8, 20), (-8, -20)] { drag(tab, from, to) }
  double_click_second_moon(tab)
  expect stations(tab) == "20 4 0 -4 -20" and tab.is_disabled("Undo")
}

test "a double click in the atlas adds no point to a drawing" {
  tab = open_saved(surveyed(2, [], 4))
  before = saved(tab)
  double_click_second_moon(tab)
  expect saved(tab) == before and tab.is_disabled("Clear")
}

test "a double click on Help's Close button moves no telescope" {
  tab = open_tab("/?moon=8")
  tab.resize(1920, 1080)
  tab.click("Help")
  tab.double_click("Close")
  expect tab.count(role(:dialog)) == 0 and stations(tab) == "4 0 -4"
}

// Each way for a pass to end.
type Ending = ran_out | skipped | less_motion

// Gives a tab in which the half second has only just begun, with a pass to watch or a moon to draw.
fn just_after(ending: Ending, is_drawing: Bool) -> BrowserTab {
  tab = open_saved(surveyed(8, [], if is_drawing { 3 } else { 0 }))
  tab.set_frame_rate(10)
  tab.set_reduced_motion(ending == :less_motion)
  tab.click("Watch the pass")
  match ending {
    :ran_out => expect becomes_true(7s, () => not tab.is_visible("Skip ahead"))
    :skipped => tab.click("Skip ahead")
    :less_motion => {}
  }

  tab
}

// Presses everything in turn until 495 ms have gone by, and then presses once more at 505 ms.
fn expect_no_work_for_half_a_second(tab: BrowserTab) {
  before = saved(tab)
  presses = Device.all.flat_map(device => device.targets(tab).map(target => (device, target)))
  gap = Duration.from_ms(495 / presses.size)
  for (device, target) in presses {
    wait(gap)
    device.press(tab, target)
    expect saved(tab) == before and tab.count(css("input:checked")) == 0
  }

  wait(505ms - gap * presses.size)
  Device.mouse.press(tab, stage())
  expect saved(tab) != before
}

test "no press on anything changes work for half a second after a pass, or makes that longer" {
  set_time_limit(240s)
  expect_no_work_for_half_a_second(just_after(each(Ending.all), is_drawing: each(false, true)))
}

type Closing = help_button | help_escape | atlas_plate | atlas_outside

test "no press on anything changes work for half a second after a dialog, or makes that longer" {
  set_time_limit(240s)
  closing = each(Closing.all)
  tab = open_saved(each(surveyed(8, [], 0), sketched(8, [])))

  // This leaves a step to undo and one to redo, so that every button can be pressed.
  click_chart(tab, [(-20.0, 10.0), (-20.0, -20.0)])
  tab.click("Undo")
  expect tab.count(css("main button:disabled")) == 0
  before = saved(tab)
  tab.click(if closing is :help_button | :help_escape { "Help" } else { "Atlas" })
  match closing {
    :help_button => tab.click("Close")
    :help_escape => tab.press("escape")
    :atlas_plate => tab.click(css(".atlas a[aria-current]"))
    :atlas_outside => {
      // This is on the dialog's backdrop, over the picture.
      tab.finger_down(role(:dialog), -100.0, 50.0)
      tab.finger_up()
    }
  }

  expect tab.count(role(:dialog)) == 0 and saved(tab) == before
  expect_no_work_for_half_a_second(tab)
}

test "a press that begins in the half second changes no work, however late it's let go" {
  set_time_limit(240s)
  device = each(Device.all)
  target = each("Watch the pass", "Waist", stage())

  // The picture takes no keys, and Enter doesn't tick a box.
  if target == stage() and device is :enter | :space { return }
  if target == "Waist" and device == :enter { return }
  tab = just_after(:skipped, is_drawing: target == "Waist")
  before = saved(tab)
  wait(490ms)
  device.down(tab, target)
  wait(100ms)
  device.keep_holding(tab)
  device.up(tab)
  expect saved(tab) == before and tab.count(css("input:checked")) == 0
  if device == :space { expect tab.count(css("button:active, input:active")) == 0 }
  device.press(tab, target)
  expect saved(tab) != before
}

test "a later press works while an earlier one is held, and doesn't make that one count" {
  (held, later) = each((Device.mouse, Device.space), (:space, :finger), (:finger, :mouse))
  tab = just_after(:skipped, is_drawing: true)
  held.down(tab, "Waist")
  wait(505ms)
  later.press(tab, "Notch")
  held.up(tab)
  expect tab.is_checked("Notch") and not tab.is_checked("Waist")
}

test "Skip ahead skips at once, by any device" {
  tab = open_tab("/")
  for device in Device.all {
    device.press(tab, "Watch the pass")
    device.press(tab, "Skip ahead")
    expect tab.is_visible("Watch the pass")
    wait(505ms)
  }

  expect tab.is_visible("Night 5 of 5")
}

test "Next moon doesn't wait for the half second" {
  tab = open_tab("/")
  play_example(tab)
  wait(200ms)
  tab.click("Next moon")
  expect tab.texts(css("h2")) == ["Bramble Moon 2"]
}

test "the arrows and Undo's keys don't wait for the half second" {
  tab = just_after(:skipped, is_drawing: false)
  wait(200ms)
  tab.press_in("Telescope A", "up")
  expect stations(tab) == "5 0 -4"
  wait(100ms)
  tab.press("ctrl+z")
  expect stations(tab) == "4 0 -4"
}

test "P doesn't wait for the half second" {
  tab = just_after(:skipped, is_drawing: true)
  wait(200ms)
  expect tab.is_disabled("Clear")
  tab.press("p")
  expect tab.is_enabled("Clear")
}
