import ./pose { Preset }

fn upright() -> Body { Body(Preset.star.pose(), plane.at(0.0, 0.0), 0.0) }

fn pinned(body: Body, feet: [Foot]) -> [Vector?; foot_count] {
  var anchors: [Vector?; foot_count] = [none; foot_count]
  for foot in feet { anchors[foot] = body.legs[foot].tip }
  anchors
}

// Returns the loads at the end.
fn hang(edit body: Body, feet: [Foot], ticks: Int) -> [Load; foot_count] {
  anchors = pinned(body, feet)
  for _ in 1..ticks { _ = body.advance(anchors) }
  body.advance(anchors)
}

test "a toy that nothing holds drops straight down" {
  var body = upright()
  expect hang(edit body, [], 60) == [0, 0, 0, 0, 0]
  expect body.position.x == 0.0 and body.position.y.is_near(105.0, 3.0)
}

test "a foot that holds the toy alone carries its whole weight, and stretches" {
  var body = upright()
  expect (hang(edit body, [0], 600)[0] - grip.toy_weight).abs() < 10
  expect body.legs[0].tip.y.is_near(-44.0, 0.001) and body.position.y > 50.0
}

test "the top foot has more load than those below it" {
  var body = upright()
  loads = hang(edit body, [0, 2, 3], 30)
  expect loads[0] > loads[2] and loads[0] > loads[3]
}

test "a toy that's held by one low foot topples over it" {
  var body = upright()
  _ = hang(edit body, [2], 120)
  expect body.position.y > body.legs[2].tip.y + 30.0 and body.angle < -2.0
}

test "no pose shakes itself apart" (pose: Pose, feet: List<Foot>) {
  var body = Body(pose, plane.at(0.0, 0.0), 0.3, splay: 1.5)
  _ = hang(edit body, feet + [0], 300)
  expect body.position.length() < 250.0 and body.turn_rate.abs() < 10.0
}
