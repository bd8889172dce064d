// Outlines for the tests to share.

import ../../core/geometry { Point }

pub fn points(pairs: [(F64, F64)]) -> List<Point> { pairs.map(((x, y)) => Point { x, y }) }

pub fn rectangle() -> List<Point> { points([(0, 0), (10, 0), (10, 6), (0, 6)]) }

// Turns an outline about the origin.
pub fn rotated(outline: [Point], degrees: F64) -> List<Point> {
  cos = degrees.to_radians().cos()
  sin = degrees.to_radians().sin()
  outline.map(point => Point { x: point.x * cos - point.y * sin, y: point.x * sin + point.y * cos })
}

pub fn l_shape() -> List<Point> { points([(0, 0), (14, 0), (14, 5), (6, 5), (6, 11), (0, 11)]) }

// Adds points along each edge, about `spacing` apart. They lie `swing` to its left and right in
// turn.
pub fn densely(outline: [Point], spacing: F64, swing: F64 = 0.0) -> List<Point> {
  var traced = List<Point>()
  for i, corner in outline {
    step = outline[(i + 1) % outline.size] - corner
    parts = (step.length() / spacing).round().to_int() else panic("the spacing is too small")
    traced.push(corner)
    for part in 1..parts {
      aside = step.unit().turned_left() * if part % 2 == 0 { swing } else { -swing }
      traced.push(corner + step * (F64(part) / F64(parts)) + aside)
    }
  }

  traced
}

// Traces an outline from another point, forward if `step` is 1 and backward if it's -1.
pub fn retraced(outline: [Point], start: Int, step: Int) -> List<Point> {
  List.filled_by(outline.size, i => outline[(start + i * step).floor_mod(outline.size)])
}

// Returns where some pins are once an outline of this size is retraced.
pub fn retraced_pins(pinned: [Int], size: Size, start: Int, step: Int) -> List<Int> {
  pinned.map(pin => ((pin - start) * step).floor_mod(size))
}

// Says whether two outlines have the same corners, to within a margin and in any order.
pub fn has_corners(outline: [Point], expected: [Point], margin: F64 = 0.0) -> Bool {
  outline.size == expected.size
    and expected.all(point => outline.any(corner => corner.distance_to(point) <= margin))
}

// Traces around the pixels whose centers are in a plan, with a point at each turn. The plan has to
// run around to the left, and be a few pixels thick at the middle of its first edge.
pub fn around_pixels(plan: [Point], pixel: F64) -> List<Point> {
  inward = (plan[1] - plan[0]).unit().turned_left()
  inner = (plan[0] + plan[1]) / (2.0 * pixel) + inward * 2.0
  var start = Point { x: inner.x.floor(), y: inner.y.floor() }
  while is_inside(plan, (start + Point { x: 0.5, y: -0.5 }) * pixel) { start.y -= 1.0 }

  var traced = List<Point>(), at = start, step = Point { x: 1.0, y: 0.0 }
  loop {
    at += step
    left = step.turned_left()
    has_left = is_inside(plan, (at + (step + left) / 2.0) * pixel)
    has_right = is_inside(plan, (at + (step - left) / 2.0) * pixel)
    if has_right or not has_left {
      traced.push(at * pixel)
      step = if has_left { -left } else { left }
    }

    if at == start and step.x == 1.0 { return traced }
  }
}

fn is_inside(plan: [Point], point: Point) -> Bool {
  var crossings = 0
  for i, a in plan {
    b = plan[(i + 1) % plan.size]
    if (a.y > point.y) == (b.y > point.y) { continue }
    if point.x < a.x + (point.y - a.y) / (b.y - a.y) * (b.x - a.x) { crossings += 1 }
  }

  crossings % 2 == 1
}
