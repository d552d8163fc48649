// The pose that the toy is in, and Mine, which is the one that the player last made by hand.
import ./pose { Pose }

pub type Poses { pub readonly in_use: Pose = Pose {}, pub readonly mine: Pose? = none }
  // Nothing but a change by hand touches Mine.
  claim every method except [reshape] { @mine == old @mine }

pub fn Poses.new() -> Poses { Poses {} }

// Puts the toy in a pose that's ready made, which is a preset or Mine.
pub fn Poses.choose(edit self, pose: Pose) {
  claim @in_use == pose

  @in_use = pose
}

// Takes what a drag or a key has made of the pose in use. Returns whether any limb changed.
pub fn Poses.reshape(edit self, pose: Pose) -> Bool {
  claim result == (pose != old @in_use)
  claim @in_use == pose and @mine == if result { some(pose) } else { old @mine }

  if pose == @in_use { return false }
  @in_use = pose
  @mine = pose
  true
}
