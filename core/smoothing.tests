import ../tests/support/shapes { densely, has_corners, points, rectangle }
import ./geometry { Point }

// Returns the corners that a wobble of 0.2 leaves.
fn smoothed(traced: [Point], pinned: [Int] = []) -> List<Point> {
  smooth(Outline(traced, pinned), 0.2).corners.map(corner => corner.at)
}

test "only an edge that stands for several is a stretch" {
  traced = points([(5, 0.1), (10, 0), (10, 0), (10, 6), (0, 6), (0, 0)])
  corners = smooth(Outline(traced, []), 0.2).corners
  expect corners.map(corner => corner.source) == [2, 3, 4, 5]
  expect corners.map(corner => corner.starts_stretch) == [false, false, false, true]
}

test "a pinned point isn't smoothed away" {
  expect smoothed(densely(rectangle(), 1.0), [3])
    == points([(0, 0), (3, 0), (10, 0), (10, 6), (0, 6)])
}

test "a wall keeps a point where it would cross a notch, touch it or come within rounding of it" {
  front = List.filled_by(21, i => Point { x: F64(i), y: if i == 5 { -0.18 } else { 0.0 } })
  back = points([(20, 6), (6, 6), (5, each(-0.05, 0.0, 1e-14)), (4, 6), (0, 6)])
  expect smoothed(front + back) == points([(0, 0), (5, -0.18), (20, 0)]) + back
}

test "the walls of a narrow passage are smoothed together, though neither fits alone" {
  lower = List.filled_by(21, i => Point { x: F64(i), y: 0.16 * F64(i % 2) })
  upper = lower.reversed().map(point => point + Point { x: 0.0, y: 0.125 })
  expect smoothed(lower + upper, [0, 20, 21, 41])
    == points([(0, 0), (20, 0), (20, 0.125), (0, 0.125)])
}

test "one side of a thin outline doesn't jump over the other" {
  crescent = points([(0, 0), (5, -0.2), (10, 0), (5, -0.1)])
  expect smoothed(crescent, [0, 2, 3]) == crescent
}

test "an outline that's smaller than the wobble keeps three corners" {
  expect smoothed(densely(rectangle(), 1.0).map(point => point * 0.01)).size == 3
}
