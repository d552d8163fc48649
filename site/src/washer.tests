import ./drafts { corner_of_tower }

const on_glass = Spot { x: 40, y: 40 }
const on_frame = Spot { x: 80, y: 40 }
const in_water = Spot { x: 120, y: 40 }

// A dry pane with fifty specks in one place, beside a wet pane.
fn sample() -> Washer {
  Washer(corner_of_tower(["1~"], 5), List.filled(50, Speck { spot: on_glass, pane: 0 }))
}

test "a foot holds on to glass, but not to a frame" {
  var washer = sample()
  expect not washer.take_hold(0, on_frame)
  expect washer.hold_count() == 0
  expect washer.take_hold(0, on_glass)
  expect washer.hold_count() == 1
}

test "a dirty foot lets go before a clean one that carries more" {
  var washer = sample()
  washer.touch(3, Pad { center: on_glass, radius: 9 })
  expect washer.take_hold(1, on_glass) and washer.take_hold(3, on_glass)
  loads: [Load; foot_count] = [9000, 7000, 0, 4000, 0]
  expect washer.bear(loads, 0) == 3
  expect washer.bear(loads, 0) == 1
  expect washer.bear(loads, 0) is none
  expect washer.dirt.on_feet[3] == 50
}

test "a load that can be held peels the worst foot until it can't" {
  var washer = sample()
  expect washer.take_hold(0, on_glass) and washer.take_hold(1, on_glass)
  loads: [Load; foot_count] = [1000, 1800, 0, 0, 0]
  for _ in 0..7 { expect washer.bear(loads, 100) is none }
  expect (washer.grip_of(0), washer.grip_of(1)) == (5000, 1500)
  expect washer.bear(loads, 100) == 1
}

test "of two feet that are equally badly off, the first peels, and the first lets go" {
  var washer = sample()
  washer.touch(3, Pad { center: on_glass, radius: 9 })
  expect washer.take_hold(3, on_glass) and washer.take_hold(1, on_glass)
  var overloaded = copy washer
  expect overloaded.bear([0, 6000, 0, 3000, 0], 100) == 1
  expect washer.bear([0, 2000, 0, 1000, 0], 100) is none
  expect (washer.grip_of(1), washer.grip_of(3)) == (4500, 2500)
}

test "running water rinses only the foot that's in it" {
  var washer = sample()
  washer.touch(0, Pad { center: on_glass, radius: 9 })
  washer.touch(1, Pad { center: in_water, radius: 9 })
  washer.touch(0, Pad { center: on_frame, radius: 9 })
  expect washer.dirt.on_feet[0] == 50
  washer.touch(0, Pad { center: in_water, radius: 9 })
  expect washer.dirt.on_feet[0] == 0 and washer.dirt.rinsed == 50
}

test "a full foot in running water takes all that it covers, and comes away clean" {
  next_pane = [68, 70, 72].map(x => Speck { spot: Spot { x: i16(x), y: 40 }, pane: 0 })
  var washer = Washer(
    corner_of_tower(["1~"], 5),
    List.filled(100, Speck { spot: on_glass, pane: 0 }) + next_pane,
  )
  washer.touch(0, Pad { center: on_glass, radius: 9 })
  washer.touch(0, Pad { center: on_frame, radius: 20 })
  expect washer.dirt.is_full(0) and washer.dirt.on_glass.size == 3
  washer.touch(0, Pad { center: Spot { x: 86, y: 40 }, radius: 20 })
  expect washer.dirt.on_feet[0] == 0 and washer.dirt.on_glass.is_empty()
  expect washer.dirt.rinsed == 103
}

test "a dunk gives a foot all of its grip back" {
  var washer = sample()
  washer.touch(4, Pad { center: on_glass, radius: 9 })
  expect washer.grip_of(4) == 2500
  washer.dunk()
  expect washer.grip_of(4) == 5000
}
