test "a foot follows the pointer as far as its limb allows" {
  var pose = Pose {}
  pose.pull(0, plane.at(10.0, -50.0))
  expect pose.limbs[0] == Limb { bend: 11, reach: 51 }
  pose.pull(0, plane.at(-500.0, 10.0))
  expect pose.limbs[0] == Limb { bend: -28, reach: 62 }
}

test "the limb that points left isn't confused where the angles wrap round" {
  var pose = Pose {}
  pose.pull(4, plane.at(-40.0, 0.0))
  expect pose.limbs[4] == Limb { bend: -18, reach: 40 }
}

test "pulling a foot to where it already is changes nothing" (start: Pose, foot: Foot) {
  var pose = copy start
  pose.pull(foot, start.tip(foot))
  expect pose == start
}

test "limbs never cross" (pose: Pose) {
  for foot in 1..foot_count { expect pose.angle(foot - 1) < pose.angle(foot) }
}

test "a nudge stops at the limb's limits" {
  var pose = Preset.stilts.pose()
  pose.nudge(2, -40, 4)
  expect pose.limbs[2] == Limb { bend: -28, reach: 62 }
}
