// What a player does, for the page tests. The stage is 840 by 600 pixels in a test's window, and
// these places are worked out from that by hand, and not by the page's own Layout.
import json
import test_tabs { BrowserTab, css, open_blank_tab, open_tab, wait }
import ./rules/catalog { MoonNumber, moon_numbered }
import ./rules/fieldwork { Fieldwork }
import ./rules/notebook { Notebook }
import ./rules/point { Point }

pub const road_x = 163.0
pub const paper = (243, 236, 217)
pub const ink = (35, 42, 69)
const shaded_paper = (201, 196, 187)

pub const night_colors = [
  (220, 90, 60), (20, 150, 143), (204, 140, 10), (140, 100, 220), (50, 130, 220),
]

// These are places on the chart, in kilometers east and north of its middle.
pub const triangle = [(0.0, 0.0), (9.0, 0.0), (9.0, 9.0)]
pub const four_corners = [(-20.0, -20.0), (20.0, -20.0), (20.0, 20.0), (-20.0, 20.0)]
pub const box_round_moon = [(-28.0, -28.0), (28.0, -28.0), (28.0, 28.0), (-28.0, 28.0)]

pub fn stage() -> Text { css("#action") }

pub fn pixel_x(east_km: F64) -> F64 { 540.0 + east_km * 600.0 / 90.0 }

pub fn pixel_y(north_km: F64) -> F64 { 300.0 - north_km * 600.0 / 90.0 }

pub fn color_at(tab: BrowserTab, x: F64, y: F64) -> (Int, Int, Int) {
  color = tab.color_at(stage(), x, y)
  (color.r, color.g, color.b)
}

pub fn chart_color(tab: BrowserTab, east_km: F64, north_km: F64) -> (Int, Int, Int) {
  color_at(tab, pixel_x(east_km), pixel_y(north_km))
}

pub fn color_of(tab: BrowserTab, place: Point) -> (Int, Int, Int) {
  chart_color(tab, F64(place.x) / 1000.0, F64(place.y) / 1000.0)
}

pub fn sampled(tab: BrowserTab) -> List<(Int, Int, Int)> {
  var colors = List<(Int, Int, Int)>()
  for y in 20..600 by 70 {
    for x in 20..840 by 70 { colors.push(color_at(tab, F64(x), F64(y))) }
  }

  colors
}

pub fn shows_star(tab: BrowserTab, station: Int) -> Bool {
  color_at(tab, road_x + 24.5, pixel_y(F64(station) + 1.2)) == (255, 243, 201)
}

pub fn stations(tab: BrowserTab) -> Text {
  letters = ["A", "B", "C", "D", "E", "F"][..tab.count(css(".stage input"))]
  letters.map(letter => tab.value("Telescope {letter}")).join(" ")
}

pub fn log_rows(tab: BrowserTab) -> List<Text> { tab.texts(css("tbody tr")) }

pub fn atlas_plate(number: MoonNumber) -> Text { css(".atlas a[href$='={number}']") }

// Drags from one station to another, and doesn't let go.
pub fn carry(tab: BrowserTab, from: Int, to: Int) {
  tab.point_at(stage(), road_x, pixel_y(F64(from)))
  tab.pointer_down()
  tab.point_at(stage(), road_x, pixel_y(F64(to)))
}

pub fn drag(tab: BrowserTab, from: Int, to: Int) {
  carry(tab, from, to)
  tab.pointer_up()
}

// Lets the half second go by that follows a pass or a dialog, since a press then changes no work.
pub fn pause() { wait(600ms) }

// Few frames are drawn, so that waiting through the pass is quick.
pub fn start_pass(tab: BrowserTab) {
  tab.set_frame_rate(10)
  tab.click("Watch the pass")
}

pub fn watch_nights(tab: BrowserTab, count: Int) {
  for _ in 0..count {
    tab.click("Watch the pass")
    tab.click("Skip ahead")
    pause()
  }
}

// The telescopes are all far to the south, which leaves the middle of the chart blank.
pub fn ready_to_draw() -> BrowserTab {
  tab = open_tab("/")
  tab.type("Telescope A", "-18")
  watch_nights(tab, 5)
  tab
}

pub fn is_shaded(tab: BrowserTab, east_km: F64, north_km: F64) -> Bool {
  chart_color(tab, east_km, north_km) == shaded_paper
}

pub fn point_on_chart(tab: BrowserTab, place: (F64, F64)) {
  tab.point_at(stage(), pixel_x(place.0), pixel_y(place.1))
}

pub fn click_chart(tab: BrowserTab, places: [(F64, F64)]) {
  for place in places {
    point_on_chart(tab, place)
    tab.pointer_down()
    tab.pointer_up()
  }
}

pub fn drag_on_chart(tab: BrowserTab, places: [(F64, F64)]) {
  point_on_chart(tab, places[0])
  tab.pointer_down()
  for place in places[1..] { point_on_chart(tab, place) }
  tab.pointer_up()
}

// Plays moon 1 as README.md's example does, and stops the moment that the reveal is skipped.
pub fn play_example(tab: BrowserTab) {
  watch_nights(tab, 5)
  click_chart(tab, [(-30.0, 0.0), (0.0, 30.0), (30.0, 0.0), (0.0, -30.0), (-30.0, 0.0)])
  for control in ["Notch", "Reveal the moon", "Skip ahead"] { tab.click(control) }
}

// Cheats, by following the true outline as it lies after four turns of 38°.
pub fn trace_first_moon(tab: BrowserTab) {
  ring = moon_numbered(1).outline.turned(152).rings[0]
  drag_on_chart(
    tab,
    List.filled_by(ring.size / 4, i => (F64(ring[4 * i].x) / 1000.0, F64(ring[4 * i].y) / 1000.0)),
  )
}

pub fn reveal_moon(tab: BrowserTab) {
  tab.click("Reveal the moon")
  tab.click("Skip ahead")
  pause()
}

pub fn saved(tab: BrowserTab) -> Text? { tab.stored(:local, "notebook") }

pub fn saved_notebook(tab: BrowserTab) -> Notebook { json.decode<Notebook>(saved(tab) else "") }

pub fn save_of(pages: [Fieldwork]) -> Text { json.encode(Notebook(pages: pages)) }

// Writes a save as another tab would. A tab that's asleep doesn't hear of it.
pub fn put_save(tab: BrowserTab, save: Str?, is_heard: Bool = true) {
  tab.store(:local, "notebook", save, is_heard: is_heard)
}

// Each moon gets a browser of its own, so that two can be open without sharing a notebook.
pub fn open_saved(work: Fieldwork) -> BrowserTab {
  tab = open_blank_tab(browser: "moon {work.number}")
  put_save(tab, save_of([work]))
  tab.visit("/")
  tab
}
