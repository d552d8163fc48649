import ./fling { Force, Spin }
import ./jobs { Job }
import ./shift { Shift }

test "the real fling goes just where the forecast said" (
  job: Job,
  pose: Pose,
  force: Force,
  spin: Spin,
) {
  fling = Fling { target: plane.at(230.0, 140.0), force, spin }
  var shift = Shift(job)
  forecast = Forecast(shift.washer, pose, fling)
  expect shift.fling(pose, fling)

  var brushed = List<Pad>()
  var visited: List<Vector> = [fling.target]
  while shift.phase is not :in_hand {
    for happening in shift.advance() {
      if happening is :brushed(pad) { brushed.push(pad) }
    }

    if shift.phase is :tumbling(trip) { visited.push(trip.body.position) }
  }

  expect forecast.brushed.size >= 5 and brushed[..forecast.brushed.size] == forecast.brushed
  expect forecast.route.size > 5 and forecast.route.all(point => visited.has(point))
}

test "a forecast marks the feet that will miss, and warns of a fall" {
  washer = Shift(:dewdrop).washer
  at_the_edge = Forecast(washer, Pose {}, Fling { target: plane.at(100.0, 260.0) })
  expect at_the_edge.splat.map(print => print.sticks) == [true, true, true, false, false]
  expect Forecast(washer, Pose {}, Fling { target: plane.at(0.0, 100.0) }).falls
  expect not Forecast(washer, Pose {}, Fling { target: plane.at(200.0, 150.0) }).falls
}
