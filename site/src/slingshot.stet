// What a pull on the tower means. As with a slingshot, the toy goes the other way: pulling down
// makes the fling harder, and pulling left spins it to the right.
import ./fling { Fling }
import ./plane { Vector }

// Both are in CSS pixels. A pull that's shorter than the slack is only a click.
const slack = 16.0
const full_pull = 100.0

pub fn is_taut(pull: Vector) -> Bool { pull.length() > slack }

pub fn pulled(aim: Fling, pull: Vector) -> Fling {
  if not is_taut(pull) { return aim }
  Fling { target: aim.target, force: max(0, in_steps(pull.y)), spin: in_steps(-pull.x) }
}

// A percentage of a full pull, in the steps of five that the sliders use.
fn in_steps(pixels: F64) -> Int {
  (pixels / full_pull * 20.0).round().to_int_clamped(-20, 20) * 5
}
