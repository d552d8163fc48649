// How the toy looks at this moment, wherever it is: in the street, in the air or on the glass.
import math { pi }
import ./body { Body }
import ./dirt { Foot, foot_count }
import ./grip
import ./plane { Vector, at }
import ./pose { Pose }
import ./shift { Flight, Shift }
import ./tower
import ./tumble { Tumble }
import ./washer { Washer }

// Where the toy waits between flings, and where its bucket stands.
pub const home = at(F64(tower.width) / 2.0, F64(tower.street) - 18.0)
pub const bucket = home + at(108.0, 6.0)

const errand_seconds = 0.8

pub type Mood = cheerful | straining | alarmed

// `peel` runs from 0 to 1 for a foot that's stuck, and is none for one that isn't.
pub data Sole { tip: Vector, specks: Int, peel: F64? = none }

pub data Figure {
  position: Vector,
  angle: F64,
  soles: List<Sole>,
  scale: F64 = 1.0,
  mood: Mood = :cheerful,
  gaze: Vector = at(0.0, 0.0),
}

// What the toy is doing between flings. This is only for show, and never holds up the next fling.
pub type Errand = waiting | hopping_home(from: Vector) | dunking

fn figure_of_body(body: Body, washer: Washer) -> Figure {
  soles = List.filled_by(foot_count, foot => Sole {
    tip: body.legs[foot].tip,
    specks: washer.dirt.on_feet[foot],
  })

  Figure { position: body.position, angle: body.angle, soles }
}

// The toy held still in a pose.
pub fn posed(pose: Pose, washer: Washer, position: Vector, angle: F64 = 0.0) -> Figure {
  figure_of_body(Body(pose, position, angle), washer)
}

// `age` is how many seconds ago the errand began.
pub fn in_street(pose: Pose, washer: Washer, errand: Errand, age: F64, target: Vector) -> Figure {
  progress = min(age / errand_seconds, 1.0)
  match errand {
    :hopping_home(from) if progress < 1.0 => {
      turn = (home.x - from.x).sign() * 2.0 * pi * progress
      posed(pose, washer, hop(from, home, progress, 46.0), angle: turn)
    }
    :dunking if progress < 1.0 => {
      there = min(1.0, 2.5 * min(progress, 1.0 - progress))
      figure =
        posed(pose, washer, hop(home, bucket - at(0.0, 22.0), there, 70.0), angle: there * pi)
      Figure { ..figure, scale: 1.0 - 0.45 * there }
    }
    else => {
      figure = posed(pose, washer, home, angle: 0.05 * (age * 2.2).sin())
      Figure { ..figure, gaze: (target - home).normalize_or_zero() }
    }
  }
}

fn hop(from: Vector, to: Vector, progress: F64, height: F64) -> Vector {
  from.mix(to, progress) - at(0.0, height * 4.0 * progress * (1.0 - progress))
}

// The toy swings out toward the viewer on its way up, so it looks largest halfway.
pub fn in_flight(flight: Flight, washer: Washer) -> Figure {
  progress = F64(flight.ticks) / F64(shift.flight_ticks)
  position = hop(home, flight.fling.target, progress, 190.0)
  angle = flight.fling.tilt() - F64(flight.fling.spin) * 0.1 * (1.0 - progress)
  Figure {
    ..posed(flight.pose, washer, position, angle: angle),
    scale: 1.0 + (progress * pi).sin(),
  }
}

pub fn on_tower(tumble: Tumble, washer: Washer) -> Figure {
  var figure = figure_of_body(tumble.body, washer)
  for foot, hold in washer.holds {
    figure.soles[foot].peel = hold.map(it => F64(it.peeled) / F64(grip.fully_peeled))
  }

  figure.gaze = tumble.body.velocity / max(120.0, tumble.body.velocity.length())
  figure.mood = if washer.hold_count() == 0 {
    :alarmed
  } else if figure.soles.any(sole => (sole.peel else 0.0) > 0.45) {
    :straining
  } else {
    :cheerful
  }

  figure
}
