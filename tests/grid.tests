// Square walls go to the nearest grid line, unless a rule that must always hold is in the way.

import squaring { Options, Point, Stretch, square_up }
import ../shapes { has_corners, points, retraced, rotated }

const plain = Options { tolerance: 10.0, max_move: 0.3, direction: 0.0 }
const tenths = Options { ..plain, grid: 0.1 }

// Traces a room both ways around and from each point, level and turned. Every tracing has to give
// these corners.
fn expect_shape(room: [Point], expected: [Point], options: Options = tenths) {
  for degrees in [0.0, 30.0, 180.0] {
    for start in 0..room.size {
      for step in [1, -1] {
        traced = retraced(rotated(room, degrees), start, step)
        pinned = options.pinned.map(pin => ((pin - start) * step).floor_mod(room.size))
        turned = Options { ..options, pinned, direction: degrees }
        squared = square_up(traced, turned)
        expect has_corners(squared.points(), rotated(expected, degrees), 1e-9)
      }
    }
  }
}

fn box(left: F64, bottom: F64, right: F64, top: F64) -> List<Point> {
  points([(left, bottom), (right, bottom), (right, top), (left, top)])
}

fn sketch() -> List<Point> { box(0.02, -0.03, 4.03, 2.96) }

test "a room of 4.01 by 2.99 becomes 4 by 3" {
  expect_shape(sketch(), box(0, 0, 4, 3))
  expect square_up(sketch(), Options { ..plain, grid: 0.0 }).points() == sketch()
}

test "a grid that's negative or not finite is refused" {
  grid = each(-0.1, F64.infinity(), F64.nan())
  expect square_up(sketch(), Options { ..plain, grid }) fails :bad_grid
}

test "the grid turns with the estimated direction" {
  traced = retraced(rotated(sketch(), 30.0), each(0..4), each(1, -1))
  squared = square_up(traced, Options { ..tenths, direction: none })
  expected = points([(0, 0), (3.464, 2), (1.964, 4.598), (-1.5, 2.598)])
  expect squared.direction.is_near(30.0, 1e-9)
  expect has_corners(squared.points(), expected, 0.001)
}

test "walls are snapped before they go to the grid" {
  room = points([(0, 0.1), (10, -0.04), (10.16, 6), (-0.06, 5.84)])
  expect_shape(room, box(0, 0, 10.1, 5.9))
  expect_shape(room, box(-0.03, 0.03, 10.08, 5.92), plain)
}

test "an edge that isn't snapped stays on its line" {
  room = points([(0.02, 0.03), (8.04, 0.03), (8.04, 2.98), (0.02, 6.99)])
  expect_shape(room, points([(0, 0), (8, 0), (8, 3), (0, 7)]))

  squared = square_up(room, tenths)
  expect squared.edges[2].fate == :outside_tolerance
}

test "a diagonal wall stays on its line" {
  room = points([(0, 0), (3, 0), (6.03, 0), (6.03, 3.01), (4.02, 5.02), (0, 5.02)])
  expect_shape(room, points([(0, 0), (6, 0), (6, 3.04), (4.04, 5), (0, 5)]))

  squared = square_up(room, tenths)
  expect squared.edges[3].fate == :snapped(135)
}

test "a wall that's halfway goes farther along heading 0 or 90" {
  quarters = Options { ..plain, grid: 0.25 }
  expect_shape(box(-0.125, 0.125, 3.875, 3.125), box(0, 0.25, 4, 3.25), quarters)

  // As floats, these are only halfway to within rounding.
  expect_shape(box(-0.45, 0.15, 4.05, 0.35), box(-0.4, 0.2, 4.1, 0.4))
}

test "a stretch that's snapped goes to the grid" {
  room =
    points([(0, 0), (0.5, 0.16), (1, 0), (1.5, 0.16), (2, 0), (2.5, 0.16), (3, 0), (3, 4), (0, 4)])
  wobbly = Options { ..tenths, wobble: 0.2 }
  expect_shape(room, box(0, 0.1, 3, 4), wobbly)
  expect square_up(room, wobbly).stretches
    == [Stretch { first_edge: 0, edge_count: 6, fate: :snapped(0) }]
}

fn courtyard(left_end: F64, right_end: F64) -> List<Point> {
  points([(0, 0), (20, 0), (20, right_end), (14, right_end)])
    + points([(14, 5), (6, 5), (6, left_end), (0, left_end)])
}

test "walls are aligned first, and so go to one line" {
  expect_shape(courtyard(12.14, 11.92), courtyard(12, 12))
}
