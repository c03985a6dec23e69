// A press is stray if it begins during a pass, or within half a second after a pass ends or a
// dialog closes. It was meant for whatever was there before, so it mustn't change any work.
import browser
import ./playback

// A person takes this long to see that something has gone.
const noticing_ms = 500.0

var dialog_closed_at = -F64.infinity()

// A pointer or Space clicks when it's let go. That may be long after, with other presses between.
var stray_pointers = Set<Int>()
var is_space_stray = false

// These are about the pointer and the key that a click would now be from.
var is_pointer_click_stray = false
var is_key_click_stray = false

pub fn note_dialog_closed() { @dialog_closed_at = window.performance.now() }

pub fn note_pointer_down(event: PointerEvent) {
  if is_too_soon(event.time_stamp) {
    @stray_pointers.add(event.id)
  } else {
    @stray_pointers.swap_remove(event.id)
  }
}

pub fn note_pointer_up(event: PointerEvent) {
  @is_pointer_click_stray = @stray_pointers.swap_remove(event.id)
}

pub fn note_key_down(event: KeyEvent) {
  if event.repeat { return }
  if event.key == "Enter" { expect_key_click(is_too_soon(event.time_stamp)) }
  if event.key == " " { @is_space_stray = is_too_soon(event.time_stamp) }
}

pub fn note_key_up(event: KeyEvent) {
  if event.key == " " { expect_key_click(@is_space_stray) }
}

// A key's click comes at once if it comes at all, and a later one mustn't be taken for it.
action expect_key_click(is_stray: Bool) {
  restart if running

  @is_key_click_stray = is_stray
  _ = await Window.next_frame()
  @is_key_click_stray = false
}

// Whether a press that begins then is stray. A busy page may hear of one much later, so this takes
// the event's own time.
pub fn is_too_soon(time_stamp: F64) -> Bool {
  playback.is_playing or time_stamp <= max(playback.ended_at, @dialog_closed_at) + noticing_ms
}

// A screen reader may click with no pointer or key at all. Then the click is the whole press.
pub fn is_stray_click(event: browser.PointerEvent) -> Bool {
  began_too_soon = if event.detail > 0 { @is_pointer_click_stray } else { @is_key_click_stray }
  began_too_soon or is_too_soon(window.performance.now())
}
