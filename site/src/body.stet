// The rubber of the toy: a round body, and five springy limbs. It has a mass of one, so a force is
// also an acceleration. Nothing here knows about glass or dirt.
import ./dirt { Foot, foot_count }
import ./grip { Load }
import ./plane { Vector }
import ./pose { Pose }

pub const gravity = 900.0
pub const tick_seconds = 1.0 / 120.0

const stiffness = 80.0
const damping = 5.0
const air_drag = 0.5
const spin_drag = 1.2

// How fast a limb lengthens under the toy's whole weight, and how much it can.
const creep_speed = 42.0
const longest_creep = 46.0

// `stretch` is how far the limb has crept past its usual length.
pub data Leg { tip: Vector, tip_velocity: Vector = plane.at(0.0, 0.0), stretch: F64 = 0.0 }

pub data Body {
  pose: Pose,
  position: Vector,
  velocity: Vector = plane.at(0.0, 0.0),
  angle: F64,
  turn_rate: F64 = 0.0,
  legs: [Leg; foot_count],
}

// `splay` is how much further out than usual the feet are thrown.
pub fn Body.new(pose: Pose, position: Vector, angle: F64, splay: F64 = 1.0) -> Body {
  var body = Body { pose, position, angle, legs: [Leg { tip: position }; foot_count] }
  for foot in 0..foot_count { body.legs[foot].tip = position + body.arm(foot) * splay }
  body
}

// From the body's middle to where a foot would be if nothing held it.
fn Body.arm(self, foot: Foot) -> Vector {
  plane.polar(@angle + @pose.angle(foot), F64(@pose.limbs[foot].reach) + @legs[foot].stretch)
}

fn Body.inertia(self) -> F64 { 0.1 * @pose.limbs.sum(limb => F64(limb.reach * limb.reach)) }

// Moves on by one tick, with some feet pinned to `anchors`. Returns the load on each foot.
pub fn Body.advance(edit self, anchors: [Vector?; foot_count]) -> [Load; foot_count] {
  claim every foot: Foot {
    if anchors[foot] is none { result[foot] == 0 } else { result[foot] >= grip.least_load }
  }

  var loads: [Load; foot_count] = [0; foot_count]
  var force = plane.at(0.0, gravity) - @velocity * air_drag
  var torque = 0.0
  for foot in 0..foot_count {
    anchor = anchors[foot] else continue
    arm = @arm(foot)
    pull = @pull_toward(anchor, arm)
    tension = max(0.0, pull.dot(arm.normalize_or_zero()))
    force += pull
    torque += arm.cross(pull)
    loads[foot] = load_of(pull, tension)
    @creep(foot, anchor, tension)
  }

  @velocity += force * tick_seconds
  @turn_rate += (torque / @inertia() - @turn_rate * spin_drag) * tick_seconds
  @position += @velocity * tick_seconds
  @angle += @turn_rate * tick_seconds
  for foot in 0..foot_count {
    if anchors[foot] is none { @spring_back(foot) }
  }

  loads
}

fn Body.pull_toward(self, anchor: Vector, arm: Vector) -> Vector {
  arm_velocity = @velocity + plane.at(-arm.y, arm.x) * @turn_rate
  (anchor - @position - arm) * stiffness - arm_velocity * damping
}

// A pull along the limb lifts a foot's edge, and troubles it far more than a push does. That's why
// the top foot, which the toy hangs from, is usually the one to go.
fn load_of(pull: Vector, tension: F64) -> Load {
  weights = (0.25 * pull.length() + 0.75 * tension) / gravity
  (weights * F64(grip.toy_weight)).to_int_clamped(grip.least_load, 1_000_000)
}

fn Body.creep(edit self, foot: Foot, anchor: Vector, tension: F64) {
  stretch = @legs[foot].stretch + creep_speed * tension / gravity * tick_seconds
  @legs[foot] = Leg { tip: anchor, stretch: min(stretch, longest_creep) }
}

// A free foot snaps back to its place, and wobbles there.
fn Body.spring_back(edit self, foot: Foot) {
  home = @position + @arm(foot)
  velocity = @velocity
  edit leg = @legs[foot]
  leg.stretch *= 0.85
  leg.tip_velocity += ((home - leg.tip) * 900.0 - (leg.tip_velocity - velocity) * 18.0)
    * tick_seconds
  leg.tip += leg.tip_velocity * tick_seconds
}
