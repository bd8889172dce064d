import ../tests/support/shapes {
  densely, has_corners, l_shape, points, rectangle, retraced, rotated,
}
import ./geometry { Point }
import ./outline { Outline }

// Returns the corners that are found with a wobble of 0.2.
fn corners_of(traced: [Point], fixed: [Point] = []) -> List<Point> {
  trace = Trace(Outline(traced, []))
  is_fixed = List.filled_by(trace.size(), position => fixed.has(trace.point(position)))
  find_corners(trace, is_fixed, 0.2).positions.map(position => trace.point(position))
}

test "the corners of a wobbly plan are found, whichever way it faces" {
  plan = rotated(l_shape(), each(0.0, 30.0, 45.0, 200.0))
  expect has_corners(corners_of(densely(plan, 0.5, each(0.0, 0.08))), plan)
}

test "a wall that swings both ways by nearly the wobble is found whole" {
  plan = rotated(l_shape(), each(0.0, 30.0, 45.0, 200.0))
  expect has_corners(corners_of(densely(plan, 0.25, 0.18)), plan)
}

test "a curve is cut at the same points, wherever its tracing began" {
  circle = List.filled_by(60, i => rotated(points([(5, 0)]), 6.0 * F64(i))[0])
  expect corners_of(retraced(circle, each(0..60), each(1, -1))) == corners_of(circle)
}

test "a point may stray by exactly the wobble, and no more" {
  (depth, count) = each((0.2, 4), (0.2.nextafter(1.0), 5))
  expect corners_of(points([(0, 0), (5, -depth), (10, 0), (10, 6), (0, 6)])).size == count
}

test "a fixed point is kept, even on a straight wall" {
  fixed = points([(5, 0)])
  expect has_corners(corners_of(densely(rectangle(), 0.5), fixed), rectangle() + fixed)
}

test "a sliver keeps its three corners" {
  sliver = points([(0, 0), (10, 0), (4, 0.1)])
  expect has_corners(corners_of(densely(sliver, 0.5)), sliver)
}
