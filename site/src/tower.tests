import ./drafts { corner_of_tower, plan_of }

fn sample() -> Tower { corner_of_tower(["3~.", "#09"], 5) }

test "a plan gives each bay its place, and each pane its filth" {
  tower = sample()
  expect tower.bays.size == 5
  expect tower.panes.map(pane => pane.filth) == [3, 0, 0, 9]
  expect tower.panes[3].glass == Area { left: 165, top: 101, right: 235, bottom: 187 }
}

test "the glass stops where the frame begins" {
  tower = sample()
  for x in 70..=90 {
    expect tower.has_glass_at(Spot { x: i16(x), y: 40 }) == (x < 75 or x > 85)
  }

  expect tower.has_glass_at(Spot { x: 120, y: 90 })
  expect not tower.has_glass_at(Spot { x: 120, y: 91 })
}

test "wall and sky aren't glass" {
  expect not sample().has_glass_at(Spot { x: 40, y: 140 })
  expect not sample().has_glass_at(Spot { x: 200, y: 40 })
}

test "only a wet pane has water, and its frame has none" {
  expect sample().has_water_at(Spot { x: 120, y: 40 })
  expect not sample().has_water_at(Spot { x: 83, y: 40 })
  expect not sample().has_water_at(Spot { x: 40, y: 40 })
}

test "a plan reads back as the same bays" (bays: Bays) { expect bays_of(plan_of(bays)) == bays }
