// Where and how the toy is thrown.
import ./plane { Vector }
import ./tower

pub const most_force = 100
pub type Force = Int where 0 <= it <= most_force

pub const most_spin = 100

// A negative spin curves the toy's route to the left, and a positive one to the right.
pub type Spin = Int where -most_spin <= it <= most_spin

pub data Fling { target: Vector, force: Force = 40, spin: Spin = 0 }

// The nearest point to `point` that can be aimed at.
pub fn within_range(point: Vector) -> Vector {
  plane.at(point.x.clamp(0.0, F64(tower.width)), point.y.clamp(0.0, F64(tower.lobby_top)))
}

// A hard fling spreads the limbs, and squashes each foot over more glass. But the limbs then pull
// back harder, which can tear dirty feet off.
pub fn Fling.splay(self) -> F64 { 1.0 + F64(@force) * 0.006 }
pub fn Fling.pad_radius(self) -> u8 { u8(20 + @force / 7) }

// Spin turns the toy as it lands. With none it's a little off upright, so that its legs aren't
// evenly balanced.
pub fn Fling.tilt(self) -> F64 { (6.0 - F64(@spin) * 0.4).to_radians() }

// How far from straight down the first stride goes. Positive is to the right.
pub fn Fling.lean(self) -> F64 { (F64(@spin) * 0.36).to_radians() }
