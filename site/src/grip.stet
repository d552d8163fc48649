// How hard a foot can hold on, and which foot is having the worst of it. Forces are whole numbers,
// in thousandths of the toy's weight.

pub const toy_weight = 1000
pub const grip_when_clean = 5000

// A foot that holds on carries at least this, which is more than the least grip. Otherwise a spent
// foot could stay the worst off without ever letting go, and no other would get its turn to peel.
pub const least_load = 2

pub type Load = Int where 0 <= it <= 1_000_000
pub type Grip = Int where 1 <= it <= grip_when_clean
pub type Percent = Int where 0 <= it <= 100

// How much of a foot has peeled off the glass, in thousandths.
pub const fully_peeled = 1000
pub type Peel = Int where 0 <= it <= fully_peeled

// Each speck on a foot costs it a hundredth of its stickiness.
pub fn stickiness(specks: Int) -> Percent {
  require specks >= 0
  claim result == if specks < 100 { 100 - specks } else { 0 }

  100 - min(specks, 100)
}

// A foot that has lost half of its stickiness can no longer be trusted through a swing.
pub fn is_filthy(specks: Int) -> Bool { specks >= 50 }

// What's left of a foot's grip. It never quite reaches nothing, so any two feet can be compared.
pub fn remaining_grip(specks: Int, peeled: Peel) -> Grip {
  require specks >= 0

  max(1, grip_when_clean / 100 * stickiness(specks) * (fully_peeled - peeled) / fully_peeled)
}

pub proof fn dirt_never_helps(fewer: Int, more: Int, peeled: Peel) {
  require 0 <= fewer < more
  claim remaining_grip(more, peeled) <= remaining_grip(fewer, peeled)

  // On a foot that has just landed, every one of the first hundred specks tells.
  claim if fewer < 100 { remaining_grip(more, 0) < remaining_grip(fewer, 0) }
}

pub proof fn peeling_never_helps(specks: Int, less: Peel, more: Peel) {
  require specks >= 0 and less < more
  claim remaining_grip(specks, more) <= remaining_grip(specks, less)

  // Rounding can hide a very little peeling, but never a fiftieth of the foot.
  claim if more - less >= 20 and remaining_grip(specks, less) > 1 {
    remaining_grip(specks, more) < remaining_grip(specks, less)
  }

  claim remaining_grip(specks, fully_peeled) == 1
}

pub data Strain { load: Load, grip: Grip }

pub fn Strain.is_overloaded(self) -> Bool { @load > @grip }

// This compares load divided by grip, and multiplies out so that nothing is rounded.
pub fn Strain.is_worse_than(self, other: Strain) -> Bool { @load * other.grip > other.load * @grip }

// The position of the strain that has the most load for its grip. A foot that isn't holding on has
// no strain, and a tie goes to the first.
pub fn worst(strains: [Strain?]) -> Int? {
  claim (result is none) == every strain in strains { strain is none }
  claim if result is some(at) {
    0 <= at < strains.size and strains[at] is some(chosen) and every strain in strains {
      if strain is some(other) { other.load * chosen.grip <= chosen.load * other.grip }
    }
  }

  claim if result is some(at) and strains[at] is some(chosen) {
    every earlier in 0..at {
      if strains[earlier] is some(other) { other.load * chosen.grip < chosen.load * other.grip }
    }
  }

  var found: (Int, Strain)? = none
  for at, strain in strains {
    candidate = strain else continue
    if found is some((_, so_far)) and not candidate.is_worse_than(so_far) { continue }
    found = (at, candidate)
  }

  found.map(((at, _)) => at)
}
