// Outlines for the tests to share.

import ./core/geometry { Point }

pub fn points(pairs: [(F64, F64)]) -> List<Point> { pairs.map(((x, y)) => Point { x, y }) }

pub fn rectangle() -> List<Point> { points([(0, 0), (10, 0), (10, 6), (0, 6)]) }

// Turns an outline about the origin.
pub fn rotated(outline: [Point], degrees: F64) -> List<Point> {
  cos = degrees.to_radians().cos()
  sin = degrees.to_radians().sin()
  outline.map(point => Point { x: point.x * cos - point.y * sin, y: point.x * sin + point.y * cos })
}
