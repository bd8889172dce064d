// A thin wing or slot keeps its blunt end.

import squaring { Options, Point, square_up }
import ../shapes { around_pixels, densely, has_corners, points, retraced, rotated }
import ./tracings { expect_each_tracing }

const wobbly = Options { tolerance: 10.0, max_move: 0.3, wobble: 0.2 }

// A room with these points in the middle of its back wall.
fn room_with(wing: [(F64, F64)]) -> List<Point> {
  points([(0, 0), (10, 0), (10, 6)]) + points(wing) + points([(0, 6)])
}

// The wing is a slot if its length is negative.
fn winged(width: F64, length: F64) -> List<Point> {
  room_with([(5.0 + width, 6), (5.0 + width, 6.0 + length), (5, 6.0 + length), (5, 6)])
}

test "a thin wing or slot comes back as traced" {
  room = retraced(winged(0.1, each(3.0, -3.0, 0.81)), each(0..8), each(1, -1))
  squared = square_up(room, Options { ..wobbly, direction: 0.0 })
  expect squared.points() == room and squared.stretches == []
  expect squared.edges.all(edge => edge.fate is :snapped(_))
}

test "a wing that isn't over four wobbles long is smoothed" {
  squared = square_up(winged(0.1, each(1.0, -1.0)), Options { ..wobbly, wobble: 0.25 })
  expect squared.stretches.size == 1
}

test "a densely traced wing or slot keeps its end" {
  plan = rotated(winged(each(0.05, 0.2, 0.39), each(3.0, -3.0, 0.85)), each(0.0, 30.0, 45.0))
  squared = square_up(densely(plan, 0.04, each(0.0, 0.01)), wobbly)
  expect has_corners(squared.points(), plan, 0.02)
}

test "a wing that's traced around its pixels keeps its end" {
  plan = rotated(winged(each(0.15, 0.3), 3.0), 5.0 * F64(each(0..18)))
  expect has_corners(square_up(around_pixels(plan, 0.1), wobbly).points(), plan, 0.2)
}

test "an end may be slanted, and a wing may taper" {
  room = each(
    room_with([(5.1, 6), (5.1, 9), (5, 9.2), (5, 6)]),
    room_with([(5.5, 6), (5.05, 9), (4.95, 9), (4.5, 6)]),
  )

  expect square_up(room, wobbly).stretches == []
}

test "a point on its side doesn't cost a wing or a slot its slanted end" {
  (extra, shoulder, tip) = each((8.6, 9.0, 9.4), (3.4, 3.0, 2.6))
  traced = room_with([(5.2, 6), (5.2, extra), (5.2, shoulder), (5, tip), (5, 6)])
  expect_each_tracing(traced, wobbly, room_with([(5.2, 6), (5.2, shoulder), (5, tip), (5, 6)]))
}

test "a short wing keeps an end that's only just blunt" {
  room = room_with([(5.15, 6), (5.15, 7), (5, 7.4), (5, 6)])
  expect_each_tracing(room, wobbly, room)
  expect square_up(room, wobbly).stretches == []
}

test "a pin on a wing's side or end doesn't cost it a corner" {
  room = room_with([(5.1, 6), (5.1, 8.5), (5.1, 9), (5.05, 9), (5, 9), (5, 6)])
  tidied = square_up(room, Options { ..wobbly, pinned: [each(4, 6)], direction: 0.0 }).points()
  expect tidied.size == 9 and tidied.has(room[5]) and tidied.has(room[7])
}

test "an outline that's all one thin wing keeps both ends" {
  strip = rotated(points([(0, 0), (10, 0), (10, 0.1), (0, 0.1)]), each(0.0, 30.0))
  traced = each(strip, densely(strip, 0.025))
  expect has_corners(square_up(traced, wobbly).points(), strip, 1e-9)
}

test "a spike that was traced to a point isn't given an end" {
  plan = rotated(room_with([(5.2, 6), (5, 9), (4.8, 6)]), each(0.0, 30.0))
  expect square_up(densely(plan, 0.05), wobbly).stretches.size == 7
}

test "a nick in a corner that's too wide to be a wing is smoothed" {
  room = room_with([(6, 6), (5.05, 9), (4.95, 9), (4, 6)])
  expect square_up(room, wobbly).stretches.size == 1
}

test "nor is a corner a wing if its sides only run close at the very tip" {
  room = room_with([(6, 6), (5.18, 8.2), (5.05, 9), (4.95, 9), (4.82, 8.2), (4, 6)])
  expect square_up(room, wobbly).corners.size == 7
}
