// Outlines for the tests to share.

import ./core/geometry { Point }

pub fn points(pairs: [(F64, F64)]) -> List<Point> { pairs.map(((x, y)) => Point { x, y }) }

pub fn rectangle() -> List<Point> { points([(0, 0), (10, 0), (10, 6), (0, 6)]) }

// Turns an outline about the origin.
pub fn rotated(outline: [Point], degrees: F64) -> List<Point> {
  cos = degrees.to_radians().cos()
  sin = degrees.to_radians().sin()
  outline.map(point => Point { x: point.x * cos - point.y * sin, y: point.x * sin + point.y * cos })
}

pub fn l_shape() -> List<Point> { points([(0, 0), (14, 0), (14, 5), (6, 5), (6, 11), (0, 11)]) }

// Adds points along each edge, about `spacing` apart. They lie `swing` to its left and right in
// turn.
pub fn densely(outline: [Point], spacing: F64, swing: F64 = 0.0) -> List<Point> {
  var traced = List<Point>()
  for i, corner in outline {
    step = outline[(i + 1) % outline.size] - corner
    parts = (step.length() / spacing).round().to_int() else panic("the spacing is too small")
    traced.push(corner)
    for part in 1..parts {
      aside = step.unit().turned_left() * if part % 2 == 0 { swing } else { -swing }
      traced.push(corner + step * (F64(part) / F64(parts)) + aside)
    }
  }

  traced
}

// Traces an outline from another point, forward if `step` is 1 and backward if it's -1.
pub fn retraced(outline: [Point], start: Int, step: Int) -> List<Point> {
  List.filled_by(outline.size, i => outline[(start + i * step).floor_mod(outline.size)])
}

// Says whether two outlines have the same corners, to within a margin and in any order.
pub fn has_corners(outline: [Point], expected: [Point], margin: F64 = 0.0) -> Bool {
  outline.size == expected.size
    and expected.all(point => outline.any(corner => corner.distance_to(point) <= margin))
}
