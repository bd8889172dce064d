import ../tests/support/shapes { points, rectangle }

test "repeated points are left out, and pass their pins on" {
  traced = points([(0, 0), (4, 0), (4, 0), (4, 3), (0, 3), (0, 0)])
  outline = Outline(traced, [1, 5])
  expect outline.corners.map(corner => corner.source) == [0, 2, 3, 4]
  expect outline.corners.map(corner => corner.is_pinned) == [true, true, false, false]
}

test "an outline needs three different corners" {
  expect Outline([], []) fails :too_few_corners
  expect Outline(points([(1, 1), (1, 1), (1, 1)]), []) fails :too_few_corners
  expect Outline(points([(0, 0), (1, 1), (0, 0)]), []) fails :too_few_corners
}

test "a coordinate has to be a number in range" {
  bad = each(F64.nan(), F64.infinity(), -1e151)
  expect Outline(points([(0, 0), (bad, 0), (1, 1)]), []) fails :bad_coordinate(1)
  expect Outline(points([(0, 0), (1, 0), (1, bad)]), []) fails :bad_coordinate(2)
}

test "a pin has to name a corner" {
  expect Outline(rectangle(), [4]) fails :no_such_corner(4)
  expect Outline(rectangle(), [0, -1]) fails :no_such_corner(-1)
}

test "an outline that crosses, touches or runs back over itself is refused" {
  bow_tie = points([(0, 0), (0, 0), (4, 4), (4, 0), (0, 4)])
  expect Outline(bow_tie, []) fails :crosses_itself(1, 3)
  expect Outline(points([(0, 0), (4, 0), (4, 4), (2, 0), (0, 4)]), []) fails :crosses_itself(0, 2)
  expect Outline(points([(0, 0), (2, 2), (1, 1)]), []) fails :crosses_itself(0, 1)
}
