// Keeps the second half of a double press, its echo, off whatever the first half brought up or
// uncovered. This hears each press before any element does, so no dialog or control has to know.
import browser
import ./plane { Vector }

const echo_milliseconds = 400.0
const echo_pixels = 30.0

// A point is in the window's pixels, so it stays put if the page scrolls.
type Source = key(Text) | point(Vector)

data Press { source: Source, time: F64 }

fn Press.is_echo_of(self, first: Press) -> Bool {
  if @time - first.time > echo_milliseconds { return false }
  match (@source, first.source) {
    (:key(key), :key(first_key)) => key == first_key
    (:point(point), :point(first_point)) => (point - first_point).length() <= echo_pixels
    else => false
  }
}

// The recent presses that opened or closed a dialog. The builder is one too.
var openers = List<Press>()

// The latest press that was let through.
var latest: Press? = none

// The dialogs that were open before that press, until it has had its effect.
var dialogs_before: List<Text>? = none

// An echo is ignored for as long as it's held.
var ignored_key: Text? = none
var ignored_pointer: Int? = none

task listen {
  window.on_keydown(event => key_down(event), capture: true)
  window.on_keyup(event => key_up(event), capture: true)
  window.on_pointerdown(event => pointer_down(event), capture: true)
  window.on_pointerup(event => pointer_up(event), capture: true)
  window.on_click(event => click(event), capture: true)
  window.on_touchstart(event => touch_start(event), capture: true, passive: false)
  await until false
}

fn key_down(event: KeyboardEvent) {
  is_ignored = is_echo(event, :key(event.key)) or (event.repeat and @ignored_key == event.key)
  @ignored_key = if is_ignored { some(event.key) } else { none }
  if is_ignored { ignore(event) } else { let_through(:key(event.key)) }
}

fn key_up(event: KeyboardEvent) {
  if @ignored_key == event.key { ignore(event) } else { let_through(:key(event.key)) }
}

fn point_of(event: browser.PointerEvent) -> Source {
  :point(plane.at(event.client_x, event.client_y))
}

fn pointer_down(event: browser.PointerEvent) {
  @ignored_pointer = if is_echo(event, point_of(event)) { some(event.pointer_id) } else { none }
  if @ignored_pointer is none { let_through(point_of(event)) } else { ignore(event) }
}

fn pointer_up(event: browser.PointerEvent) {
  if @ignored_pointer == event.pointer_id { ignore(event) } else { let_through(point_of(event)) }
}

// A click can come a moment after its key or its finger. A key's has no count.
fn click(event: browser.PointerEvent) {
  if event.detail > 0 and @ignored_pointer is not none { return ignore(event) }
  if @latest is some(press) { watch(press) }
}

// A finger moves a slider by its touch events, whatever becomes of its pointer's.
fn touch_start(event: TouchEvent) {
  if @ignored_pointer is not none { ignore(event) }
}

fn ignore(event: Event) {
  event.prevent_default()
  event.stop_immediate_propagation()
}

fn is_echo(event: Event, source: Source) -> Bool {
  // While a slow phone draws a dialog, the next press waits, and may be heard before any timer.
  settle()
  waited = Event("now").time_stamp - event.time_stamp
  press = Press { source, time: window.performance.now() - waited }
  @openers.any(first => press.is_echo_of(first))
}

fn open_dialogs() -> List<Text> { Window.find("dialog[open]", "class").map(found => found.0) }

fn let_through(source: Source) { watch(Press { source, time: window.performance.now() }) }

// Sees whether a press opens or closes anything.
fn watch(press: Press) {
  settle()
  @latest = press
  @dialogs_before = open_dialogs()
  settle_soon()
}

// A dialog that opens any later, as the verdict does, isn't the press's doing.
action settle_soon() {
  restart if running

  await sleep(1ms)
  settle()
}

fn settle() {
  (some(press), some(before)) = (@latest, @dialogs_before.take()) else return
  if open_dialogs() == before { return }
  @openers.retain(earlier => press.time - earlier.time <= echo_milliseconds)
  @openers.push(press)
}
