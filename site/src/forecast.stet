// A look at the start of a fling, made by running the real tumble on a copy of the washer. It stops
// after a few strides, and leaves the rest to the player's judgment.
import ./dirt { Pad }
import ./fling { Fling }
import ./plane { Vector }
import ./pose { Pose }
import ./tower
import ./tumble { Tumble }
import ./washer { Washer }

// How far below the target the forecast reaches.
const depth = 270.0

pub data Footprint { center: Vector, sticks: Bool }

pub data Forecast {
  // Where each foot hits.
  splat: List<Footprint>,

  // Where the body goes, and the glass that the feet brush on the way.
  route: List<Vector> = [],
  brushed: List<Pad> = [],
  falls: Bool = false,
}

// The page waits for this while the player aims, so it gives up after `most_ticks` whatever the
// physics does. A minute's worth is more than any fling is known to take.
pub fn Forecast.new(
  washer: Washer,
  pose: Pose,
  fling: Fling,
  most_ticks: Size = 60 * 120,
) -> Forecast {
  claim terminates
  claim Tumble.advance.calls.size <= most_ticks

  // The ghost of the toy is drawn at the start of the route.
  claim result.route.size >= 1 and identical(result.route[0], fling.target)

  var trial = copy washer
  var trip = tumble.splat(edit trial, pose, fling)
  splat = List.filled_by(dirt.foot_count, foot => Footprint {
    center: trip.body.legs[foot].tip,
    sticks: trial.holds[foot] is not none,
  })

  var route: List<Vector> = [fling.target]
  deepest = min(fling.target.y + depth, F64(tower.lobby_top))
  for _ in 0..most_ticks {
    if trip.stage != :climbing or trip.body.position.y >= deepest { break }
    trip.advance(edit trial)
    if (trip.body.position - route[route.size - 1]).length() > 6.0 {
      route.push(trip.body.position)
    }
  }

  brushed =
    trip.news.filter_map(happening => if happening is :brushed(pad) { some(pad) } else { none })
  Forecast { splat, route, brushed, falls: trip.stage == :falling }
}
