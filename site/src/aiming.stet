// Aiming with a pointer or the keys. A press on the tower picks the spot, and a pull from there
// flings. The toy can also be dragged up from the street and let go.
import ./blur { on_each_blur }
import ./camera { Camera }
import ./figure
import ./fling { Fling }
import ./game
import ./modals
import ./plane { Vector, at }
import ./slingshot

const key_step = 10.0

// A press this far outside the tower still counts as being on its edge.
const margin = 40.0

// `from` and `to` are pixels on the canvas, and `aim_before` is put back if the drag is given up.
pub data Drag { pointer: Int, from: Vector, to: Vector, aim_before: Fling, carries_toy: Bool }

pub var drag: Drag? = none

fn pixel_of(event: PointerEvent) -> Vector { at(event.x, event.y) }

fn is_on_tower(point: Vector) -> Bool { (fling.within_range(point) - point).length() < margin }

fn aim_at(point: Vector) {
  game.set_aim(Fling { ..game.aim, target: fling.within_range(point) })
}

pub fn press(event: PointerEvent, camera: Camera) {
  if event.button != 0 or @drag is not none or not game.shift.can_fling() { return }
  pixel = pixel_of(event)
  point = camera.to_world(pixel)
  carries_toy = (point - figure.home).length() < 70.0
  if not carries_toy and not is_on_tower(point) { return }
  @drag = Drag { pointer: event.id, from: pixel, to: pixel, aim_before: game.aim, carries_toy }
  if not carries_toy { aim_at(point) }
}

pub fn move(event: PointerEvent, camera: Camera) {
  held = copy @drag else return
  if event.id != held.pointer { return }
  pixel = pixel_of(event)
  @drag = Drag { ..held, to: pixel }
  if not held.carries_toy {
    unpulled = Fling { ..held.aim_before, target: game.aim.target }
    game.set_aim(slingshot.pulled(unpulled, pixel - held.from))
  } else if is_on_tower(camera.to_world(pixel)) {
    aim_at(camera.to_world(pixel))
  } else {
    game.set_aim(held.aim_before)
  }
}

// Whether letting go now would fling the toy.
pub fn Drag.is_armed(self, camera: Camera) -> Bool {
  slingshot.is_taut(@to - @from) and (not @carries_toy or is_on_tower(camera.to_world(@to)))
}

pub fn release(event: PointerEvent, camera: Camera) {
  held = copy @drag else return
  if event.id != held.pointer { return }
  @drag = none
  if held.is_armed(camera) { game.fling() }
}

pub fn give_up() {
  if @drag is some(held) { game.set_aim(held.aim_before) }
  @drag = none
}

// A drag mustn't outlive the fling or the shift that it was aiming, or it would waste the next.
task drop_stale_drag {
  restart on game.shift_number, game.shift.flings_left

  @drag = none
}

task give_up_on_blur { await on_each_blur(() => give_up()) }

// A dialog doesn't take the pointer from the canvas, so letting go would fling from behind it.
task give_up_behind_dialog {
  run while @drag is not none

  await modals.wait_until_one_is_open()
  give_up()
}

pub fn press_key(event: KeyEvent) {
  if event.ctrl or event.meta or event.alt { return }
  step = if event.shift { 1.0 } else { key_step }
  match event.key {
    "ArrowLeft" => aim_at(game.aim.target - at(step, 0.0))
    "ArrowRight" => aim_at(game.aim.target + at(step, 0.0))
    "ArrowUp" => aim_at(game.aim.target - at(0.0, step))
    "ArrowDown" => aim_at(game.aim.target + at(0.0, step))
    " " | "Enter" => if not event.repeat { game.fling() }
    else => return
  }

  event.prevent_default()
}
