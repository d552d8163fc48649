// The pose that the toy was last put in, and Mine, which is the one that was last made by hand.
import json { Json }
import ./pose { Pose }

pub type Poses { pub readonly latest: Pose = Pose {}, pub readonly mine: Pose? = none }
  // Nothing but a change by hand touches Mine.
  claim every method except [reshape] { @mine == old @mine }

pub Poses is Json

pub fn Poses.new() -> Poses { Poses {} }

// Notes a pose that was ready made, which is a preset or Mine.
pub fn Poses.choose(edit self, pose: Pose) {
  claim @latest == pose

  @latest = pose
}

// Notes a pose that a drag or a key has made.
pub fn Poses.reshape(edit self, pose: Pose) {
  claim @latest == pose and @mine == pose

  @latest = pose
  @mine = pose
}
