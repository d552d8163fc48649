import random
import ./design { Custom }
import ./drafts
import ./fling { Force, Spin }
import ./landmarks { Landmark }
import ./shift { Shift }
import ./throws { Throw, ticks_in_a_minute }

test "the real fling goes just where the forecast said" (
  landmark: Landmark,
  pose: Pose,
  force: Force,
  spin: Spin,
) {
  fling = Fling { target: plane.at(230.0, 140.0), force, spin }
  var shift = Shift(:landmark(landmark))
  forecast = Forecast(shift.washer, pose, fling)
  expect shift.fling(pose, fling)

  var brushed = List<Pad>()
  var visited: List<Vector> = [fling.target]
  while shift.phase is not :in_hand {
    for happening in shift.advance() {
      if happening is :brushed(pad) { brushed.push(pad) }
    }

    if shift.phase is :tumbling(trip) { visited.push(trip.body.position) }
  }

  expect forecast.brushed.size >= 5 and brushed[..forecast.brushed.size] == forecast.brushed
  expect forecast.route.size > 5 and forecast.route.all(point => visited.has(point))
}

test "a forecast marks the feet that will miss, and warns of a fall" {
  washer = Shift(:landmark(:dewdrop)).washer
  at_the_edge = Forecast(washer, Pose {}, Fling { target: plane.at(100.0, 260.0) })
  expect at_the_edge.splat.map(print => print.sticks) == [true, true, true, false, false]
  expect Forecast(washer, Pose {}, Fling { target: plane.at(0.0, 100.0) }).falls
  expect not Forecast(washer, Pose {}, Fling { target: plane.at(200.0, 150.0) }).falls
}

// Plays a fling to the street, and expects the forecast to have shown just how it began.
fn expect_as_forecast(edit shift: Shift, throw: Throw) {
  forecast = Forecast(shift.washer, throw.pose, throw.fling())
  expect shift.fling(throw.pose, throw.fling())

  var news = List<tumble.Happening>(), route: List<Vector> = [throw.fling().target]
  var falls = false, is_foreseen = true
  for _ in 0..ticks_in_a_minute {
    latest = shift.advance()
    :tumbling(trip) = shift.phase else continue
    if not is_foreseen { continue }
    news.extend(latest)
    position = trip.body.position
    if (position - route[route.size - 1]).length() > 6.0 { route.push(position) }
    falls = trip.stage == :falling
    is_foreseen = not falls and position.y < F64(min(throw.y + 270, 768))
  }

  expect shift.phase is :in_hand and forecast.falls == falls

  // At the very foot of the glass, the forecast is of the splat alone.
  expect forecast.route == route[..if throw.y == 768 { 1 } else { route.size }]
  brushed = news.filter_map(it => if it is :brushed(pad) { some(pad) } else { none })
  expect forecast.brushed == brushed[..if throw.y == 768 { 5 } else { brushed.size }]
  expect forecast.splat.size == 5
  for foot, print in forecast.splat {
    expect plane.nearest_spot(print.center) == brushed[foot].center
    expect print.sticks == news.has(:stuck(print.center))
  }
}

data Turn { rinses_first: Bool, throw: Throw }

test "on every tower, each fling of a shift begins as forecast and lands within a minute" (
  turns: [Turn; 7],
) {
  set_time_limit(2m)
  for landmark in Landmark.all {
    var shift = Shift(:landmark(landmark))
    for turn in turns[..landmark.brief.draft.flings] {
      if turn.rinses_first { _ = shift.rinse() }
      expect_as_forecast(edit shift, turn.throw)
    }
  }
}

// Generated numbers lean to the ends of their ranges, where many flings miss the glass.
test "the same goes for flings that are spread evenly over the towers" (seed: Int) {
  set_time_limit(2m)
  var rng = random.new(seed)
  for landmark in Landmark.all {
    var shift = Shift(:landmark(landmark))
    while shift.can_fling() { expect_as_forecast(edit shift, throws.at_random(edit rng)) }
  }
}

test "the same goes for towers that players build" (seed: Int) {
  set_time_limit(2m)
  var rng = random.new(seed)
  for _ in 0..3 {
    var shift = Shift(:own(Custom("Any", drafts.at_random(edit rng))))
    while shift.can_fling() { expect_as_forecast(edit shift, throws.at_random(edit rng)) }
  }
}

test "a fling that comes to a standstill on the way is forecast like any other" {
  var shift = Shift(:landmark(:pigeon))
  for throw in throws.to_a_standstill() { expect_as_forecast(edit shift, throw) }
}

test "a forecast that runs out of ticks shows the route so far" {
  (washer, fling) = (Shift(:landmark(:dewdrop)).washer, Fling { target: plane.at(200.0, 150.0) })
  whole = Forecast(washer, Pose {}, fling)
  cut_short = Forecast(washer, Pose {}, fling, most_ticks: 240)
  expect 1 < cut_short.route.size < whole.route.size and not cut_short.falls
  expect cut_short.route == whole.route[..cut_short.route.size]
}
