// Flings for the tests to share.
import random
import ./fling { Fling, Force, Spin }
import ./plane
import ./pose { Bend, Limb, Pose, Reach }
import ./shift { Shift }
import ./tower

pub type Across = Int where 0 <= it <= tower.width
pub type Down = Int where 0 <= it <= tower.lobby_top

// All that a player chooses for a fling, in whole numbers so that a test can generate it.
pub data Throw { pose: Pose, x: Across, y: Down, force: Force, spin: Spin }

pub fn Throw.fling(self) -> Fling {
  Fling { target: plane.at(F64(@x), F64(@y)), force: @force, spin: @spin }
}

pub fn at_random(edit rng: random.Rng) -> Throw {
  var pose = Pose {}
  for edit limb in pose.limbs {
    limb = Limb { bend: rng.below(57) - 28, reach: 30 + rng.below(33) }
  }

  (x, y) = (rng.below(tower.width + 1), rng.below(tower.lobby_top + 1))
  Throw { pose, x, y, force: rng.below(101), spin: rng.below(201) - 100 }
}

// The slowest fling that a search has found takes 45 seconds.
pub const ticks_in_a_minute = 60 * 120

// Lets a fling that's under way reach the street.
pub fn land(edit shift: Shift) {
  for _ in 0..ticks_in_a_minute {
    if shift.phase is :in_hand { break }
    _ = shift.advance()
  }

  expect shift.phase is :in_hand
}

pub fn play(edit shift: Shift, fling: Fling, pose: Pose = Pose {}) {
  expect shift.fling(pose, fling)
  land(edit shift)
}

pub fn Throw.play_out(self, edit shift: Shift) { play(edit shift, @fling(), pose: @pose) }

// The aim that a shift opens with. It isn't taken from the game, so that a change there shows.
pub const opening_fling = Fling { target: plane.at(220.0, 165.0) }

// What the rules make of that fling at Dewdrop House, to compare with what the page shows.
pub fn at_opening_fling() -> Shift {
  var shift = Shift(:landmark(:dewdrop))
  expect shift.fling(Pose {}, opening_fling)
  shift
}

pub fn after_opening_fling() -> Shift {
  var shift = at_opening_fling()
  land(edit shift)
  shift
}

pub fn bent(bends: [Bend; 5], reaches: [Reach; 5]) -> Pose {
  var pose = Pose {}
  for foot in 0..5 {
    pose.limbs[foot] = Limb { bend: bends[foot], reach: reaches[foot] }
  }

  pose
}

// At Pigeon Plaza, the first three of these leave one foot clean and four with no grip. The last
// comes to rest hanging from the clean foot, with a filthy one on the glass and carrying nothing.
pub fn to_a_standstill() -> List<Throw> {
  [
    Throw {
      pose: bent([-28, -16, 23, -11, -23], [59, 32, 33, 52, 37]),
      x: 247,
      y: 185,
      force: 83,
      spin: -29,
    },
    Throw {
      pose: bent([10, 8, -10, 27, -3], [60, 61, 39, 39, 48]),
      x: 104,
      y: 141,
      force: 99,
      spin: 28,
    },
    Throw {
      pose: bent([7, 8, -5, 24, -12], [47, 46, 44, 52, 32]),
      x: 401,
      y: 14,
      force: 12,
      spin: -48,
    },
    Throw {
      pose: bent([1, 2, 9, 20, 23], [43, 57, 59, 45, 48]),
      x: 301,
      y: 2,
      force: 35,
      spin: 65,
    },
  ]
}
