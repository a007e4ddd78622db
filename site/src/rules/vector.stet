import json { Json }
import math { pi, tau }

// A place on the map in meters, or a velocity. The migration runs along y, and x is to its right.
pub data Vector { x: F64 = 0.0, y: F64 = 0.0 }
pub Vector is vector
pub Vector is Json

// A heading is in radians, clockwise from the way of the migration.
pub fn along(heading: F64) -> Vector { Vector { x: heading.sin(), y: heading.cos() } }

pub fn Vector.heading(self) -> F64 { @x.atan2(@y) }
pub fn Vector.dot(self, other: Vector) -> F64 { @x * other.x + @y * other.y }
pub fn Vector.length(self) -> F64 { @dot(self).sqrt() }
pub fn Vector.distance_to(self, other: Vector) -> F64 { (other - self).length() }

// The shorter turn from one heading to another, which is positive to the right.
pub fn turn_between(from: F64, to: F64) -> F64 { (to - from + pi).floor_mod(tau) - pi }

expect along(pi / 2.0).x == 1.0
expect Vector { x: 3.0 }.distance_to(Vector { y: 4.0 }) == 5.0
expect turn_between(0.1, tau - 0.1).is_near(-0.2, 1e-9)
