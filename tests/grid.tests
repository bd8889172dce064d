// Square walls go to the nearest grid line, unless a rule that must always hold is in the way.

import squaring { Options, Point, Stretch, square_up }
import ./checkers/rules { expect_rules }
import ./support/options { level }
import ./support/shapes { has_corners, points, retraced, rotated }
import ./support/tracings { expect_each_tracing }

const tenths = Options { ..level, grid: 0.1 }

// Checks each tracing of a room as it's given, and with both it and the grid turned.
fn expect_each_turn(room: [Point], options: Options, expected: [Point], off_grid: Size = 0) {
  for direction in [0.0, 30.0, 180.0] {
    (plan, corners) = (rotated(room, direction), rotated(expected, direction))
    expect_each_tracing(plan, Options { ..options, direction }, corners, off_grid: off_grid)
  }
}

fn box(left: F64, bottom: F64, right: F64, top: F64) -> List<Point> {
  points([(left, bottom), (right, bottom), (right, top), (left, top)])
}

fn sketch() -> List<Point> { box(0.02, -0.03, 4.03, 2.96) }

test "a room of 4.01 by 2.99 becomes 4 by 3" {
  expect_each_turn(sketch(), tenths, box(0, 0, 4, 3))
  expect square_up(sketch(), Options { ..level, grid: 0.0 }).points() == sketch()
}

test "it's places that are rounded and not lengths, so that room may become 4.1 by 2.9" {
  expect_each_turn(box(0.045, 0.055, 4.055, 3.045), tenths, box(0, 0.1, 4.1, 3))
}

test "a grid that's negative or not finite is refused" {
  grid = each(-0.1, F64.infinity(), F64.nan())
  expect square_up(sketch(), Options { ..level, grid }) fails :bad_grid
}

test "the grid turns with the estimated direction" {
  traced = retraced(rotated(sketch(), 30.0), each(0..4), each(1, -1))
  squared = square_up(traced, Options { ..tenths, direction: none })
  expected = points([(0, 0), (3.464, 2), (1.964, 4.598), (-1.5, 2.598)])
  expect squared.direction.is_near(30.0, 1e-9)
  expect has_corners(squared.points(), expected, 0.001) and squared.off_grid == []
}

test "walls are snapped before they go to the grid" {
  room = points([(0, 0.1), (10, -0.04), (10.16, 6), (-0.06, 5.84)])
  expect_each_turn(room, tenths, box(0, 0, 10.1, 5.9))
  expect_each_turn(room, level, box(-0.03, 0.03, 10.08, 5.92))
}

test "an edge that isn't snapped stays on its line" {
  room = points([(0.02, 0.03), (8.04, 0.03), (8.04, 2.98), (0.02, 6.99)])
  expect_each_turn(room, tenths, points([(0, 0), (8, 0), (8, 3), (0, 7)]), off_grid: 1)

  squared = square_up(room, tenths)
  expect squared.edges[2].fate == :outside_tolerance and squared.off_grid == [2]
  expect square_up(room, level).off_grid == []
}

test "a diagonal wall stays on its line" {
  room = points([(0, 0), (3, 0), (6.03, 0), (6.03, 3.01), (4.02, 5.02), (0, 5.02)])
  expected = points([(0, 0), (6, 0), (6, 3.04), (4.04, 5), (0, 5)])
  expect_each_turn(room, tenths, expected, off_grid: 1)

  squared = square_up(room, tenths)
  expect squared.edges[3].fate == :snapped(135) and squared.off_grid == [2]
}

test "level walls are diagonal to a direction of 45, and so stay off its grid" {
  room = points([(0, 0), (10, 0.2), (10, 6), (0, 6)])
  options = Options { ..level, direction: 45.0, grid: 0.5 }
  squared = square_up(room, options)
  expect has_corners(squared.points(), box(0, 0.1, 10, 6), 1e-9)
  expect squared.headings() == [315, 45, 135, 225] and squared.off_grid == [0, 1, 2, 3]

  unsnapped = square_up(room, Options { ..options, diagonals: false })
  expect unsnapped.points() == room and unsnapped.edges.all(edge => edge.fate == :outside_tolerance)
}

test "a wall that's halfway goes farther along heading 0 or 90" {
  quarters = Options { ..level, grid: 0.25 }
  expect_each_turn(box(-0.125, 0.125, 3.875, 3.125), quarters, box(0, 0.25, 4, 3.25))

  // As floats, these are only halfway to within rounding.
  expect_each_turn(box(-0.45, 0.15, 4.05, 0.35), tenths, box(-0.4, 0.2, 4.1, 0.4))
}

test "a stretch that's snapped goes to the grid" {
  room =
    points([(0, 0), (0.5, 0.16), (1, 0), (1.5, 0.16), (2, 0), (2.5, 0.16), (3, 0), (3, 4), (0, 4)])
  smoothing = Options { ..tenths, wobble: 0.2 }
  expect_each_turn(room, smoothing, box(0, 0.1, 3, 4))
  expect square_up(room, smoothing).stretches
    == [Stretch { first_edge: 0, edge_count: 6, fate: :snapped(0) }]
}

fn courtyard(left_end: F64, right_end: F64) -> List<Point> {
  points([(0, 0), (20, 0), (20, right_end), (14, right_end)])
    + points([(14, 5), (6, 5), (6, left_end), (0, left_end)])
}

test "walls are aligned first, and so go to one line" {
  expect_each_turn(courtyard(12.14, 11.92), tenths, courtyard(12, 12))
}

test "walls that were in line are parted if one is held back" {
  (room, pinned) = (courtyard(12.03, 12.03), Options { ..tenths, pinned: [2] })
  expect_each_turn(room, pinned, courtyard(12, 12.03), off_grid: 1)
  expect square_up(room, pinned).off_grid == [2]
}

test "a wall whose line is beyond the limit stays where it was" {
  (room, options) = (box(0.1, 0.1, 4.4, 3.1), Options { ..level, grid: 1.0 })
  expect_each_turn(room, options, box(0, 0, 4.4, 3), off_grid: 1)
  expect square_up(room, options).off_grid == [1]
}

test "a wall goes to a line that's right at the limit" {
  // As floats, the first two are a little over 0.3 from 1.
  left = each(0.7, 1.3, 3.7)
  expect_each_turn(box(left, 0, 9, 3), Options { ..level, grid: 1.0 }, box(left.round(), 0, 9, 3))
}

test "if a corner can only follow one of its walls, it follows the longer" {
  options = Options { ..level, grid: 1.0 }
  expect_each_turn(box(0, 0, 4.22, 3.25), options, box(0, 0, 4.22, 3), off_grid: 1)
}

test "a pinned wall stays, and is only listed if it's off the grid" {
  pinned = Options { ..tenths, pinned: [0] }
  expect_each_turn(sketch(), pinned, box(0.02, -0.03, 4, 3), off_grid: 2)
  expect_each_turn(box(0.3, -0.03, 4.03, 2.96), pinned, box(0.3, -0.03, 4, 3), off_grid: 1)
  expect_each_turn(box(0.3, 0.7, 4.03, 2.96), pinned, box(0.3, 0.7, 4, 3))
  expect square_up(sketch(), pinned).off_grid == [0, 3]
}

test "a room that's on the grid already needs no room to move" {
  room = box(0.3, 0.7, 4.1, 2.9)
  expect_each_turn(room, Options { ..tenths, max_move: 0.0 }, room)
}

fn slotted(left: F64, right: F64) -> List<Point> {
  points([(0, 0), (10, 0), (10, 6), (right, 6), (right, 3), (left, 3), (left, 6), (0, 6)])
}

test "a narrow slot isn't shut, and the side that's nearer to the line gets it" {
  expect_each_turn(slotted(4.98, 5.03), tenths, slotted(5, 5.03), off_grid: 1)
  expect_each_turn(slotted(4.97, 5.03), tenths, slotted(4.97, 5), off_grid: 1)
}

test "a wall that's halfway and held back doesn't go to the other line" {
  expect_each_turn(slotted(4.95, 5), tenths, slotted(4.95, 5), off_grid: 1)
}

test "a wall doesn't go to a line where it would touch or cross a corner" {
  room = points([(0, -0.04), (10, -0.04), (10, 9), (5, each(0.0, -0.01)), (0, 9)])
  expect_each_turn(room, tenths, room, off_grid: 3)
}

test "a wall doesn't leave a point that it dropped beyond the limit" {
  room = points([(0, 0.15), (5, 0.35), (10, 0.15), (10, 6), (0, 6)])
  options = Options { ..level, grid: 1.0, wobble: each(0.0, 0.25) }
  expect_each_turn(room, options, box(0, 0.25, 10, 6), off_grid: 1)
}

fn chamfered(right: F64, top: F64, cut: F64) -> List<Point> {
  points([(0, 0), (right, 0), (right, top - cut), (right - cut, top), (0, top)])
}

test "a cut corner may be left a sliver, but doesn't vanish" {
  options = Options { ..tenths, max_jog: 0.0 }
  expect_each_turn(chamfered(4.04, 3.04, 0.09), options, chamfered(4, 3, 0.01), off_grid: 1)
  expect_each_turn(chamfered(4.04, 3.04, 0.08), options, chamfered(4.04, 3, 0.04), off_grid: 2)
}

test "a wall goes once a shorter one has made room, though a third is held back" {
  room = points([(0.4, 0), (7.8, 0), (7.8, 3.1), (7.7, 3.2), (0.4, 3.2)])
  expected = points([(0.4, 0), (8, 0), (8, 2.9), (7.9, 3), (0.4, 3)])
  expect_each_turn(room, Options { ..level, grid: 1.0, max_jog: 0.0 }, expected, off_grid: 2)
}

test "a wall goes once a distant one has made room" {
  // The floor can't rise to 0 until the notch's wall at 5.2 has taken its tip up the slope.
  front = points([(0.4, -0.2), (20, -0.2), (20, 2), (18, 2), (18, 4)])
  back = points([(5.2, 4), (5.2, -0.05), (3, 1.05), (3, 6), (0.4, 6)])
  expected = points([(0.4, 0), (20, 0)]) + front[2..] + points([(5, 4), (5, 0.05)]) + back[2..]
  expect_each_turn(front + back, Options { ..level, grid: 1.0 }, expected, off_grid: 2)
}

test "walls that can only go together do" {
  // Each wall's move uses up more of the limit at one of its ends, and frees some at the other.
  room = points([(0.16, -0.24), (10.24, 0.16), (9.84, 10.24), (-0.24, 9.84)])
  expect_each_turn(room, level, box(-0.04, -0.04, 10.04, 10.04))
  expect_each_turn(room, tenths, box(0, 0, 10, 10))
}

test "the grid may move a wall farther than its jog may drag it" {
  room = points([(0, 0.15), (5, 0.15), (5, 0.25), (10, 0.25), (10, 6), (0, 6)])
  expect_each_turn(room, Options { ..level, grid: 1.0 }, box(0, 0, 10, 6))
}

test "every square wall is on a grid that's as fine as rounding" {
  expect_each_turn(sketch(), Options { ..level, grid: each(5e-324, 1e-13, 2e-13, 1e-12) }, sketch())
}

test "a grid that's far coarser than the room doesn't flatten it" {
  options = Options { ..level, max_move: 100.0, grid: each(50.0, F64.max_value()) }
  expect_each_turn(sketch(), options, box(0, 0, 4.03, 2.96), off_grid: 2)
}

test "a corner may slide a long way, but not to where rounding is coarser than is promised" {
  options = Options { ..level, tolerance: 0.001, max_move: 1e6, max_jog: 0.0, grid: 1.0 }
  wedge = points([(0, 0.4), (10, 0.4), (10, 0.5)])
  expect_each_turn(wedge, options, points([(-40, 0), (10, 0), (10, 0.5)]), off_grid: 1)

  needle = points([(0, 0.4), (10, 0.4), (10, 0.401)])
  expect_each_turn(needle, options, needle, off_grid: 2)
}

test "a wall stays if only rounding keeps its neighbor from being parallel" {
  traced = points([
    (5.316512932674243, -2.394721327567682),
    (1.3918101798979208, -0.25072778691744024),
    (3.3541615562860816, -1.322724557242561),
    (1.1410823929804805, -1.642537966815361),
    (2.8527059824512015, -4.1063449170384025),
  ])

  options = Options {
    tolerance: 22.5,
    max_move: 1e160,
    pinned: [4],
    max_jog: 0.0,
    wobble: 0.05,
    grid: 0.25,
  }

  squared = square_up(traced, options)
  expect_rules(traced, options, squared)
  expect squared.headings()[0] == 180 and squared.off_grid.has(0)
}
