// An estimated direction doesn't cost an outline the snaps and merges that its longest edge or its
// mean would allow.

import squaring { Fate, GivenUp, Options, Point, square_up }
import ./support/options { usual }
import ./support/shapes { has_corners, points, rotated }
import ./support/tracings { expect_each_tracing }

test "a square block with a bent extension comes back as traced" {
  degrees = each(0.0, 30.0)
  block = rotated(points([(0, 0), (30, 0), (40, 1.5), (40, 9.5), (30, 8), (0, 8)]), degrees)
  options = Options { ..usual, wobble: each(0.0, 0.2) }
  expect_each_tracing(block, options, block, estimate: degrees, given_up: 2)

  squared = square_up(block, options)
  expect squared.headings() == [0, none, 90, none, 180, 270]
  expect squared.given_up().map(snap => (snap.edge, snap.obstacle))
    == [(1, :too_far), (3, :too_far)]
}

test "one bent wall doesn't turn the square ones" {
  room = points([(0, 8), (0, 0), (17, 0), (17, 12), (1, 16)])
  expect_each_tracing(room, usual, room, given_up: 1)

  squared = square_up(room, usual)
  expect squared.headings() == [270, 0, 90, none, none]
  expect squared.edges[3].fate == :outside_tolerance
  expect squared.given_up() == [GivenUp { edge: 4, heading: 270, obstacle: :too_far }]
}

test "a diagonal doesn't set the direction, though it's the longest edge" {
  room = points([(0, 0), (10, 0), (10, 2), (2, 10.3), (0, 10.3)])
  expect_each_tracing(room, usual, points([(0, 0), (10, 0), (10, 2.15), (1.85, 10.3), (0, 10.3)]))
}

test "an estimate costs a snap if it leaves an edge outside the tolerance, too" {
  // The leaning sides pull the mean to 0.9, and the cut corner is 9.4 short of 135.
  room = points([(0, 0), (20, 0), (19.65, 5), (18.935, 6), (-0.42, 6)])
  expected = points([(-0.21, 0), (19.825, 0), (19.825, 4.967), (18.792, 6), (-0.21, 6)])
  expect_each_tracing(room, usual, expected, margin: 0.001)

  squared = square_up(room, usual)
  expect squared.direction == 0.0 and squared.headings() == [0, 90, 135, 180, 270]
}

fn slipped_room() -> List<Point> {
  points([(0.1, -0.1), (5, -0.1), (5, 0), (12.2, 0.3), (12.1, 7.9), (0.2, 8.2)])
}

fn fates(traced: [Point]) -> List<Fate> { square_up(traced, usual).edges.map(edge => edge.fate) }

test "a slip is merged, though the longest edge's direction would snap it" {
  upright = points([(0.15, 0.049), (12.15, 0.049), (12.15, 8.05), (0.15, 8.05)])
  turned = points([(0.106, 0.117), (10.498, 6.117), (6.497, 13.047), (-3.895, 7.047)])
  (degrees, expected) = each((0.0, upright), (30.0, turned))

  room = rotated(slipped_room(), degrees)
  expect_each_tracing(room, usual, expected, margin: 0.001, estimate: degrees)
  expect fates(room)
    == [:snapped(0), :merged, :snapped(0), :snapped(90), :snapped(180), :snapped(270)]
}

test "a slip is snapped if merging is turned off" {
  expected =
    points([(0.15, -0.1), (5, -0.1), (5, 0.15), (12.15, 0.15), (12.15, 8.05), (0.15, 8.05)])
  expect_each_tracing(slipped_room(), Options { ..usual, max_jog: 0.0 }, expected, margin: 0.001)
}

test "two slips are both merged, wherever the tracing began" {
  room = points([(0, 0), (6, 0), (6, 0.2), (13, 0.2), (13, 0.4), (20, 0.4), (20, 9.8), (0, 10)])
  expected = points([(-0.016, 0.243), (19.984, 0.177), (20.016, 9.867), (0.016, 9.933)])
  mean = (-0.2).atan2(59.8).to_degrees()  // About -0.192.
  expect_each_tracing(room, usual, expected, margin: 0.001, estimate: mean)
  expect fates(room)[..5] == [:snapped(0), :merged, :snapped(0), :merged, :snapped(0)]
}

test "a slanted slip isn't left outside the tolerance so that a square one can be snapped" {
  room =
    points([(0, -0.1), (6, 0), (6, 0.1), (13, 0.2), (13.1, 0.4), (20, 0.4), (19.9, 9.8), (0, 10.2)])
  expected = points([(-0.008, 0.193), (19.942, 0.16), (19.958, 9.983), (0.008, 10.017)])
  mean = (-0.1).atan2(59.6).to_degrees()  // About -0.096.
  expect_each_tracing(room, usual, expected, margin: 0.001, estimate: mean)
  expect fates(room)[..5] == [:snapped(0), :merged, :snapped(0), :merged, :snapped(0)]
}

test "the longest edge's direction wins if all that it gains is a merge" {
  // The leaning sides pull the mean to -0.87, where the front has no room to take in its slip.
  room = points([(-0.1, 0.2), (4.8, -0.2), (4.9, 0), (11.9, 0.3), (12.1, 8), (0.2, 8)])
  merged = points([(0.05, 0.088), (12, 0.088), (12, 8), (0.05, 8)])
  expect_each_tracing(room, usual, merged, margin: 0.001)

  // This one's mean of -0.43 merges the slip in some other tracings, and then has to stay.
  tight = points([(-0.1, -0.1), (5, 0.1), (5.1, 0.3), (11.9, 0.4), (12.2, 8), (0.2, 8)])
  expected = points([(-0.089, 0.2), (12.05, 0.2), (12.05, 8), (-0.089, 8)])
  squared = square_up(tight, usual)
  expect squared.direction == 0.0 and has_corners(squared.points(), expected, 0.001)
}
