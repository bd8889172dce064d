// Arithmetic on points for the checkers, so that they needn't use the package's.

import squaring { Point }

pub fn distance(a: Point, b: Point) -> F64 { (a.x - b.x).hypot(a.y - b.y) }

pub fn dot(a: Point, b: Point) -> F64 { a.x * b.x + a.y * b.y }

pub fn cross(a: Point, b: Point) -> F64 { a.x * b.y - a.y * b.x }

pub fn step_at(degrees: F64) -> Point {
  Point { x: degrees.to_radians().cos(), y: degrees.to_radians().sin() }
}
