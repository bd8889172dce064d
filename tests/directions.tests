// A direction that's estimated doesn't cost an outline the snaps that its longest edge would allow.

import squaring { GivenUp, Options, square_up }
import ../shapes { points, rotated }
import ./tracings { expect_each_tracing }

const usual = Options { tolerance: 10.0, max_move: 0.3 }

test "a square block with a bent extension comes back as traced" {
  degrees = each(0.0, 30.0)
  block = rotated(points([(0, 0), (30, 0), (40, 1.5), (40, 9.5), (30, 8), (0, 8)]), degrees)
  options = Options { ..usual, wobble: each(0.0, 0.2) }
  expect_each_tracing(block, options, block, degrees)

  squared = square_up(block, options)
  expect squared.headings() == [0, none, 90, none, 180, 270]
  expect squared.given_up().map(snap => (snap.edge, snap.obstacle))
    == [(1, :too_far), (3, :too_far)]
}

test "one bent wall doesn't turn the square ones" {
  room = points([(0, 8), (0, 0), (17, 0), (17, 12), (1, 16)])
  expect_each_tracing(room, usual, room)

  squared = square_up(room, usual)
  expect squared.headings() == [270, 0, 90, none, none]
  expect squared.edges[3].fate == :outside_tolerance
  expect squared.given_up() == [GivenUp { edge: 4, heading: 270, obstacle: :too_far }]
}

test "a diagonal doesn't set the direction, though it's the longest edge" {
  room = points([(0, 0), (10, 0), (10, 2), (2, 10.3), (0, 10.3)])
  expect_each_tracing(room, usual, points([(0, 0), (10, 0), (10, 2.15), (1.85, 10.3), (0, 10.3)]))
}

test "an estimate costs a snap if it leaves an edge outside the tolerance, too" {
  // The leaning sides pull the mean to 0.9, and the cut corner is 9.4 short of 135.
  room = points([(0, 0), (20, 0), (19.65, 5), (18.935, 6), (-0.42, 6)])
  squared = square_up(room, usual)
  expect squared.direction == 0.0 and squared.headings() == [0, 90, 135, 180, 270]
}
