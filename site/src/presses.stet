// A press is stray if it begins during a pass, or within half a second after a pass ends or a
// dialog closes. It was meant for whatever was there before, so it mustn't change any work.
//
// The whole rule is in this file. Whatever takes a pass or a dialog away calls `start_half_second`.
// Only the picture and the panel can change work. The picture acts as a press begins, so it asks
// `is_stray_at`. The panel's controls act on a click, so it calls `drop_stray_clicks`.
import browser
import ./game
import ./playback

// A person takes this long to see that something has gone.
const noticing_ms = 500.0

// This is on the clock that stamps events.
var half_second_ends_at = -F64.infinity()

// A pointer or Space clicks when it's let go. That may be long after, with other presses between.
var stray_pointers = Set<Int>()
var is_space_stray = false

// These are about the pointer and the key that a click would now be from.
var is_pointer_click_stray = false
var is_key_click_stray = false

pub fn start_half_second() {
  @half_second_ends_at = window.performance.now() + noticing_ms
}

// Whether a press that begins then is stray. A busy page may hear of one much later, so this takes
// the event's own time.
pub fn is_stray_at(time_stamp: F64) -> Bool {
  playback.is_playing or time_stamp <= @half_second_ends_at
}

// With `capture`, this hears a click on its way down to a control, and so can stop it before the
// control's own handler runs.
pub fn drop_stray_clicks(controls: HTMLElement) { controls.on_click(drop_if_stray, capture: true) }

fn drop_if_stray(click: browser.PointerEvent) {
  // "Skip ahead" and a verdict's buttons work at once, as they have no work to change.
  can_change_work = game.can_place or game.can_draw
  if not can_change_work or not is_stray_click(click) { return }

  // The first leaves a box unticked, and the second keeps the click from the handlers.
  click.prevent_default()
  click.stop_propagation()
}

fn is_stray_click(click: browser.PointerEvent) -> Bool {
  // `detail` counts a mouse's or a finger's clicks in a row, and is 0 for any other click.
  is_from_pointer = click.detail > 0
  began_stray = if is_from_pointer { @is_pointer_click_stray } else { @is_key_click_stray }

  // A screen reader may click with no pointer or key at all. Then the click is the whole press.
  began_stray or is_stray_at(window.performance.now())
}

// A click doesn't say when its press began, so this follows each press from its start. It goes
// round the whole page, since what's under a finger can change while it's down.
pub view PressFollower(children: view(), ...div) {
  <div
    on.pointerdown={note_pointer_down(event)}
    on.pointerup={note_pointer_up(event)}
    on.keydown={note_key_down(event)}
    on.keyup={note_key_up(event)}
    ...
  >
    children()
  </div>
}

fn note_pointer_down(event: PointerEvent) {
  if is_stray_at(event.time_stamp) {
    @stray_pointers.add(event.id)
  } else {
    @stray_pointers.swap_remove(event.id)
  }
}

fn note_pointer_up(event: PointerEvent) {
  @is_pointer_click_stray = @stray_pointers.swap_remove(event.id)
}

fn note_key_down(event: KeyEvent) {
  if event.repeat { return }
  if event.key == "Enter" { expect_key_click(is_stray_at(event.time_stamp)) }
  if event.key == " " { @is_space_stray = is_stray_at(event.time_stamp) }
}

fn note_key_up(event: KeyEvent) {
  if event.key == " " { expect_key_click(@is_space_stray) }
}

// A key's click comes at once if it comes at all, and a later one mustn't be taken for it.
action expect_key_click(is_stray: Bool) {
  restart if running

  @is_key_click_stray = is_stray
  _ = await Window.next_frame()
  @is_key_click_stray = false
}
