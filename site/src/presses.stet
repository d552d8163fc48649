// Keeps the second half of a double press, its echo, off whatever the first half brought up or
// uncovered. This hears each press before any element does, so no dialog or control has to know.
//
// Only a press that opens or closes a dialog has an echo, and there's no telling beforehand which
// will. So each press that's let through goes on trial: the open dialogs are noted, the page
// reacts, and if they've changed, the press is remembered as an opener.
import browser
import ./modals
import ./plane { Vector }

const echo_milliseconds = 400.0
const echo_pixels = 30.0

// A point is in the window's pixels, so it stays put if the page scrolls.
type Source = key(Text) | point(Vector)

data Press { source: Source, time: F64 }

fn Press.is_echo_of(self, first: Press) -> Bool {
  if @time - first.time > echo_milliseconds { return false }
  match (@source, first.source) {
    (:key(key), :key(first_key)) => key == first_key
    (:point(point), :point(first_point)) => (point - first_point).length() <= echo_pixels
    else => false
  }
}

data Trial { press: Press, dialogs_before: List<Text> }

var trial: Trial? = none

// The recent presses that opened or closed a dialog.
var openers = List<Press>()

// The latest press that was let through, which is the one that a click comes from.
var latest: Press? = none

// An echo is ignored for as long as it's held.
var ignored_key: Text? = none
var ignored_pointer: Int? = none

// This shows nothing. The page draws it once, to turn the guard on.
pub view DoublePressGuard() {
  task listen {
    window.on_keydown(event => key_down(event), capture: true)
    window.on_keyup(event => key_up(event), capture: true)
    window.on_pointerdown(event => pointer_down(event), capture: true)
    window.on_pointerup(event => pointer_up(event), capture: true)
    window.on_click(event => click(event), capture: true)
    window.on_touchstart(event => touch_start(event), capture: true, passive: false)
    await until false
  }
}

fn key_down(event: KeyboardEvent) {
  is_ignored = is_echo(event, :key(event.key)) or (event.repeat and @ignored_key == event.key)
  @ignored_key = if is_ignored { some(event.key) } else { none }
  if is_ignored { ignore(event) } else { let_through(:key(event.key)) }
}

fn key_up(event: KeyboardEvent) {
  if @ignored_key == event.key { ignore(event) } else { let_through(:key(event.key)) }
}

fn point_of(event: browser.PointerEvent) -> Source {
  :point(plane.at(event.client_x, event.client_y))
}

fn pointer_down(event: browser.PointerEvent) {
  @ignored_pointer = if is_echo(event, point_of(event)) { some(event.pointer_id) } else { none }
  if @ignored_pointer is none { let_through(point_of(event)) } else { ignore(event) }
}

fn pointer_up(event: browser.PointerEvent) {
  if @ignored_pointer == event.pointer_id { ignore(event) } else { let_through(point_of(event)) }
}

// A click can come after the trial of its key or its finger has ended, so that press gets another.
// `detail` counts a pointer's clicks, and is 0 for a key's.
fn click(event: browser.PointerEvent) {
  if event.detail > 0 and @ignored_pointer is not none { return ignore(event) }
  if @latest is some(press) { begin_trial(press) }
}

// A finger moves a slider by its touch events, whatever becomes of its pointer's.
fn touch_start(event: TouchEvent) {
  if @ignored_pointer is not none { ignore(event) }
}

fn ignore(event: Event) {
  event.prevent_default()
  event.stop_immediate_propagation()
}

fn is_echo(event: Event, source: Source) -> Bool {
  // While a slow phone draws a dialog, the next press waits, and may be heard before any timer.
  end_trial()
  press = Press { source, time: time_of(event) }
  @openers.any(first => press.is_echo_of(first))
}

// When a press went down, which on a busy page is well before it's heard. In a browser that's just
// its time stamp, but a page test simulates `performance.now` and leaves the stamps on the real
// clock. A new event is stamped with the present, so the gap between the two is right for both.
fn time_of(event: Event) -> F64 {
  waited = Event("now").time_stamp - event.time_stamp
  window.performance.now() - waited
}

fn let_through(source: Source) {
  press = Press { source, time: window.performance.now() }
  @latest = press
  begin_trial(press)
}

fn begin_trial(press: Press) {
  end_trial()
  @trial = Trial { press, dialogs_before: modals.open_now() }
  end_trial_soon()
}

// By then the page has reacted. A dialog that opens any later, as the verdict does, isn't the
// press's doing.
action end_trial_soon() {
  restart if running

  await sleep(1ms)
  end_trial()
}

fn end_trial() {
  Trial { press, dialogs_before } = @trial.take() else return
  if modals.open_now() == dialogs_before { return }
  @openers.retain(earlier => press.time - earlier.time <= echo_milliseconds)
  @openers.push(press)
}
