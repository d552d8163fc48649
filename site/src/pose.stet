// The shape that the player has bent the toy into.
import json { Json }
import ./dirt { Foot, foot_count }
import ./plane { Vector }

// A limb bends less than halfway to its neighbor, so two limbs never cross.
pub const widest_bend = 28
pub const shortest_reach = 30
pub const longest_reach = 62

// `bend` is in degrees, clockwise from where the limb grows.
pub type Bend = Int where -widest_bend <= it <= widest_bend
pub type Reach = Int where shortest_reach <= it <= longest_reach
pub data Limb { bend: Bend = 0, reach: Reach = 44 }

pub data Pose { limbs: [Limb; foot_count] = [Limb {}; foot_count] }

pub Limb is Json
pub Pose is Json

// The direction in which a limb leaves the body. The first points straight up.
pub fn root_angle(foot: Foot) -> F64 { F64(foot * 360 / foot_count - 90).to_radians() }

pub fn Pose.angle(self, foot: Foot) -> F64 {
  root_angle(foot) + F64(@limbs[foot].bend).to_radians()
}

// Where a foot is, from the middle of an upright toy.
pub fn Pose.tip(self, foot: Foot) -> Vector { plane.polar(@angle(foot), F64(@limbs[foot].reach)) }

pub fn Pose.foot_nearest(self, point: Vector) -> Foot {
  var nearest: Foot = 0
  for foot in 1..foot_count {
    if (@tip(foot) - point).length() < (@tip(nearest) - point).length() { nearest = foot }
  }

  nearest
}

// Bends and lengthens a limb by so much, or as far as it goes.
pub fn Pose.nudge(edit self, foot: Foot, bend: Int, reach: Int) {
  limb = @limbs[foot]
  @limbs[foot] = limb_near(limb.bend + bend, limb.reach + reach)
}

// Brings a foot as close to `point` as its limb allows.
pub fn Pose.pull(edit self, foot: Foot, point: Vector) {
  bend = plane.wrapped(plane.angle_of(point) - root_angle(foot)).to_degrees()
  @limbs[foot] = limb_near(bend.round().to_int_clamped(), point.length().round().to_int_clamped())
}

fn limb_near(bend: Int, reach: Int) -> Limb {
  Limb {
    bend: bend.clamp(-widest_bend, widest_bend),
    reach: reach.clamp(shortest_reach, longest_reach),
  }
}

pub table Preset | label: Str | bends: [Bend; foot_count] | reaches: [Reach; foot_count] {
  star           | "Star"     | [0, 0, 0, 0, 0]           | [44, 44, 44, 44, 44]
  tuck           | "Tuck"     | [0, 0, 0, 0, 0]           | [32, 32, 32, 32, 32]
  stilts         | "Stilts"   | [0, 0, 0, 0, 0]           | [60, 60, 60, 60, 60]
  crab           | "Crab"     | [0, 14, -26, 26, -14]     | [32, 58, 50, 50, 58]
}

pub fn Preset.pose(self) -> Pose {
  var pose = Pose {}
  for foot in 0..foot_count {
    pose.limbs[foot] = Limb { bend: @bends[foot], reach: @reaches[foot] }
  }

  pose
}
