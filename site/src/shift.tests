import ./plane

fn at_column(x: F64) -> Fling { Fling { target: plane.at(x, 150.0) } }

fn play(edit shift: Shift, fling: Fling) {
  expect shift.fling(Pose {}, fling)
  while shift.phase is not :in_hand { _ = shift.advance() }
}

test "a fling is counted once, and another can't begin until it has landed" {
  var shift = Shift(:dewdrop)
  expect shift.fling(Pose {}, at_column(200.0))
  expect not shift.fling(Pose {}, at_column(200.0))
  for _ in 0..200 { _ = shift.advance() }
  expect not shift.fling(Pose {}, at_column(200.0)) and not shift.rinse()
  expect (shift.flings_left, shift.rinses_left) == (4, 3)
}

test "dirt stays on the feet from one fling to the next, until a rinse" {
  var shift = Shift(:dewdrop)
  expect not shift.rinse()
  play(edit shift, at_column(200.0))
  first = shift.report?.specks else 0
  play(edit shift, at_column(280.0))
  second = shift.report?.specks else 0
  expect first > 0 and second > 0 and shift.washer.dirt.on_feet.sum() == first + second
  expect shift.rinse() and not shift.rinse()
  expect shift.washer.dirt.rinsed == first + second and shift.rinses_left == 2
}

test "the shift is over when the last fling lands, and not before" {
  var shift = Shift(:dewdrop)
  for _ in 0..4 { play(edit shift, at_column(200.0)) }
  expect shift.fling(Pose {}, at_column(280.0)) and not shift.is_over()
  while shift.phase is not :in_hand { _ = shift.advance() }
  expect shift.is_over() and not shift.can_fling() and not shift.can_rinse()
}

test "running water rinses feet where there's no bucket" {
  var shift = Shift(:leaky)
  play(edit shift, at_column(120.0))
  expect shift.washer.dirt.rinsed > 0 and not shift.can_rinse()
}

test "the counts by pane start as the plan says, and add up to what's left" {
  var shift = Shift(:dewdrop)
  expect shift.specks_by_pane()[..5] == [16, 24, 24, 16, 24]
  play(edit shift, at_column(200.0))
  expect shift.specks_by_pane().sum() == shift.washer.dirt.on_glass.size
}
