// Flings for the tests of the rules to share.
import random
import ./fling { Fling, Force, Spin }
import ./plane
import ./pose { Bend, Limb, Pose, Reach }
import ./shift { Shift }
import ./tower

pub type Across = Int where 0 <= it <= tower.width
pub type Down = Int where 0 <= it <= tower.lobby_top

// All that a player chooses for a fling, in whole numbers so that a test can generate it.
pub data Throw { pose: Pose, x: Across, y: Down, force: Force, spin: Spin }

pub fn Throw.fling(self) -> Fling {
  Fling { target: plane.at(F64(@x), F64(@y)), force: @force, spin: @spin }
}

pub fn at_random(edit rng: random.Rng) -> Throw {
  var pose = Pose {}
  for edit limb in pose.limbs {
    limb = Limb { bend: rng.below(57) - 28, reach: 30 + rng.below(33) }
  }

  (x, y) = (rng.below(tower.width + 1), rng.below(tower.lobby_top + 1))
  Throw { pose, x, y, force: rng.below(101), spin: rng.below(201) - 100 }
}

// The slowest fling that a search has found takes 45 seconds.
pub const ticks_in_a_minute = 60 * 120

pub fn Throw.play_out(self, edit shift: Shift) {
  expect shift.fling(@pose, @fling())
  for _ in 0..ticks_in_a_minute { _ = shift.advance() }
  expect shift.phase is :in_hand
}

pub fn bent(bends: [Bend; 5], reaches: [Reach; 5]) -> Pose {
  var pose = Pose {}
  for foot in 0..5 {
    pose.limbs[foot] = Limb { bend: bends[foot], reach: reaches[foot] }
  }

  pose
}

// At Pigeon Plaza, the first three of these leave one foot clean and four with no grip. The last
// comes to rest hanging from the clean foot, with a filthy one on the glass and carrying nothing.
pub fn to_a_standstill() -> List<Throw> {
  [
    Throw {
      pose: bent([7, 19, -20, -5, 14], [62, 46, 47, 59, 59]),
      x: 252,
      y: 229,
      force: 5,
      spin: 90,
    },
    Throw {
      pose: bent([0, -12, 15, -18, 1], [31, 54, 54, 38, 30]),
      x: 380,
      y: 60,
      force: 85,
      spin: -55,
    },
    Throw {
      pose: bent([2, 22, 3, -6, 21], [41, 62, 56, 45, 37]),
      x: 111,
      y: 97,
      force: 80,
      spin: -5,
    },
    Throw {
      pose: bent([1, 2, 9, 20, 23], [43, 57, 59, 45, 48]),
      x: 301,
      y: 2,
      force: 35,
      spin: 65,
    },
  ]
}
