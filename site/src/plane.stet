// Points and directions on the face of the tower. Since y points down, angles run clockwise.
import math { pi, tau }
import vectors { Vec2 }
import ./tower { Spot }

pub type Vector = Vec2<F64>

pub fn at(x: F64, y: F64) -> Vector { vectors.vec2(x, y) }
pub fn polar(angle: F64, length: F64) -> Vector { at(angle.cos(), angle.sin()) * length }
pub fn angle_of(direction: Vector) -> F64 { direction.y.atan2(direction.x) }

// The same angle, between half a turn back and half a turn on.
pub fn wrapped(angle: F64) -> F64 { (angle + pi).floor_mod(tau) - pi }

// The rules work in whole units, so that they're exact.
pub fn nearest_spot(point: Vector) -> Spot { Spot { x: whole(point.x), y: whole(point.y) } }
pub fn point_of(spot: Spot) -> Vector { at(F64(spot.x), F64(spot.y)) }

fn whole(value: F64) -> i16 { i16(value.round().to_int_clamped(-30_000, 30_000)) }
