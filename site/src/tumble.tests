import ./dirt { Speck }
import ./fling { Force, Spin }
import ./pose { Preset }
import ./throws
import ./tower { Spot, Tower }

fn glass_tower(frame: Int = 4) -> Tower { Tower([:glass0; tower.bay_count], frame) }

// A speck every `spacing` units, all over the tower.
fn dust(spacing: Int) -> List<Speck> {
  var specks = List<Speck>()
  for x in 0..tower.width by spacing {
    for y in 0..tower.lobby_top by spacing {
      specks.push(Speck { spot: Spot { x: i16(x), y: i16(y) }, pane: 0 })
    }
  }

  specks
}

fn from_the_top(spin: Spin = 0) -> Fling { Fling { target: plane.at(250.0, 60.0), spin } }

fn ride(edit washer: Washer, fling: Fling, pose: Pose = Pose {}, seconds: Int = 30) -> Tumble {
  var tumble = splat(edit washer, pose, fling)
  for _ in 0..seconds * 120 { tumble.advance(edit washer) }
  expect tumble.stage == :landed
  tumble
}

fn strides(tumble: Tumble) -> Int { tumble.news.count(happening => happening is :stuck(_)) }

test "a clean toy cartwheels all the way down" {
  var washer = Washer(glass_tower(), [])
  tumble = ride(edit washer, from_the_top())
  expect tumble.floors_fallen() == 0
  expect tumble.body.angle.abs() > 2.0 * 6.28
}

test "when a clean toy hangs by two feet, it's the top one that peels away" {
  var washer = Washer(glass_tower(), [])
  var tumble = splat(edit washer, Pose {}, from_the_top())
  var peeled = 0
  while tumble.stage != :landed {
    before = copy washer.holds
    tumble.news.clear()
    tumble.advance(edit washer)
    [:let_go(place), ..] = tumble.news else continue
    heights = before.filter_map(hold => hold?.spot.y)
    if heights.size != 2 { continue }
    expect plane.nearest_spot(place).y == heights.min()
    peeled += 1
  }

  expect peeled >= 5
}

test "a filthy route ends in a long fall" {
  var washer = Washer(glass_tower(), dust(5))
  tumble = ride(edit washer, from_the_top())
  expect tumble.floors_fallen() >= 3
}

test "a toy that hits nothing but wall never sticks" {
  var washer = Washer(Tower([:wall; tower.bay_count], 4), [])
  tumble = ride(edit washer, from_the_top())
  expect strides(tumble) == 0 and tumble.floors_fallen() == 7
}

test "spin curves the route its own way" {
  var washer = Washer(glass_tower(), [])
  expect ride(edit washer, from_the_top(spin: -60)).body.position.x < 170.0
  expect ride(edit washer, from_the_top(spin: 60)).body.position.x > 330.0
}

test "short limbs take more strides than long ones" {
  var washer = Washer(glass_tower(), [])
  tucked = ride(edit washer, from_the_top(), pose: Preset.tuck.pose())
  on_stilts = ride(edit washer, from_the_top(), pose: Preset.stilts.pose())
  expect strides(tucked) >= strides(on_stilts) + 3
}

test "a harder splat picks up more" {
  var gentle = Washer(glass_tower(), dust(10)), hard = Washer(glass_tower(), dust(10))
  _ = splat(edit gentle, Pose {}, Fling { target: plane.at(240.0, 300.0), force: 0 })
  _ = splat(edit hard, Pose {}, Fling { target: plane.at(240.0, 300.0), force: 100 })
  expect hard.dirt.cleaned() > 2 * gentle.dirt.cleaned()
}

type Across = Int where 0 <= it <= tower.width
type Down = Int where 0 <= it <= tower.lobby_top
type Frame = Int where 3 <= it <= 16

test "every fling ends in the street within a minute" (
  pose: Pose,
  x: Across,
  y: Down,
  force: Force,
  spin: Spin,
  frame: Frame,
) {
  var washer = Washer(glass_tower(frame: frame), dust(40))
  fling = Fling { target: plane.at(F64(x), F64(y)), force, spin }
  tumble = ride(edit washer, fling, pose: pose, seconds: 60)
  expect washer.hold_count() == 0
  expect -500.0 < tumble.body.position.x < 1000.0
}

test "a slow fling that a search found takes over half a minute, and still lands" {
  var washer = Washer(glass_tower(frame: 3), dust(40))
  pose = throws.bent([4, 15, 18, 22, -3], [49, 62, 31, 46, 51])
  var tumble = splat(edit washer, pose, Fling { target: plane.at(20.0, 0.0), force: 0, spin: -30 })
  for _ in 0..30 * 120 { tumble.advance(edit washer) }
  expect tumble.stage == :climbing
  for _ in 0..30 * 120 { tumble.advance(edit washer) }
  expect tumble.stage == :landed
}
