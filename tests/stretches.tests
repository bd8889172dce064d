// Edges that only wobble are squared as one, and reported in the caller's numbering.

import squaring { Fate, GivenUp, Options, Point, Stretch, square_up }
import ./checkers/rules { expect_rules }
import ./support/options { level, level_wobbly, wobbly }
import ./support/shapes { densely, has_corners, points, rectangle, retraced, rotated }
import ./support/tracings { expect_each_tracing }

fn stretch(first_edge: Size, edge_count: Size, fate: Fate) -> Stretch {
  Stretch { first_edge, edge_count, fate }
}

fn zigzag_room() -> List<Point> {
  points([(0, 0), (0.5, 0.16), (1, 0), (1.5, 0.16), (2, 0), (2.5, 0.16), (3, 0), (3, 4), (0, 4)])
}

test "a zigzag becomes one wall, which keeps the area of the whole trace" {
  expect_each_tracing(zigzag_room(), level_wobbly, points([(0, 0.08), (3, 0.08), (3, 4), (0, 4)]))

  squared = square_up(zigzag_room(), level_wobbly)
  expect squared.edges[..6].all(edge => edge.fate == :smoothed)
  expect squared.stretches == [stretch(0, 6, :snapped(0))]
  expect squared.headings() == [0, 0, 0, 0, 0, 0, 90, 180, 270]
}

test "a zigzag that's wider than the wobble comes back as traced" {
  squared = square_up(zigzag_room(), Options { ..level, wobble: each(0.0, 0.05) })
  expect squared.points() == zigzag_room() and squared.stretches == []
  expect squared.edges[..6].all(edge => edge.fate == :outside_tolerance)
}

test "a wobble of 0 smooths nothing, even where the trace is exactly straight" {
  expect square_up(densely(rectangle(), 1.0), level).stretches == []
}

test "a pinned point ends a stretch" {
  pinned = Options { ..level_wobbly, pinned: [3] }
  expected = points([(0, 0.16), (1.5, 0.16), (3, 0.16), (3, 4), (0, 4)])
  expect_each_tracing(zigzag_room(), pinned, expected)
  expect square_up(zigzag_room(), pinned).stretches
    == [stretch(0, 3, :snapped(0)), stretch(3, 3, :snapped(0))]
}

test "a stretch that's outside the tolerance becomes one straight edge" {
  room = points([(0, 0), (8, 0), (8, 3), (6, 4.1), (4, 4.9), (2, 6.1), (0, 7)])
  expect_each_tracing(room, level_wobbly, points([(0, 0), (8, 0), (8, 3), (0, 7)]))

  squared = square_up(room, Options { ..level, wobble: each(0.2, 0.3) })
  expect squared.stretches == [stretch(2, 4, :outside_tolerance)]
  expect squared.edges[2..6].all(edge => edge.fate == :smoothed and edge.tidied_edge == 2)
  expect squared.headings() == [0, 90, none, none, none, none, 270]
}

test "a stretch that's given up becomes one straight edge, and is listed once" {
  room = points([(0, 0), (2.5, 0.35), (5, 0.4), (7.5, 0.85), (10, 1), (10, 6), (0, 6)])
  expect_each_tracing(room, level_wobbly, points([(0, 0), (10, 1), (10, 6), (0, 6)]), given_up: 1)

  squared = square_up(room, level_wobbly)
  expect squared.edges[..4].all(edge => edge.fate == :smoothed)
  expect squared.given_up() == [GivenUp { edge: 0, heading: 0, obstacle: :too_far }]
}

test "edges and stretches that are given up are listed in one order" {
  room = points([(0, 0), (5, 0.4), (10, 1), (10, 6), (0, 7)])
  expect square_up(room, level_wobbly).given_up().map(snap => snap.edge) == [0, 3]
}

test "a wall that would cross a notch stays, and the rest is still smoothed" {
  front = points([(0, 0), (5, -0.18), (10, 0)])
  back = points([(10, 6), (6, 6), (5, -0.05), (4, 6), (0, 6)])
  room = front + points([(10.1, 2), (9.9, 4)]) + back
  strict = Options { ..level_wobbly, tolerance: 1.0 }
  expect_each_tracing(room, strict, front + back)

  squared = square_up(room, strict)
  expect squared.edges[..2].all(edge => edge.fate == :outside_tolerance)
  expect squared.stretches == [stretch(2, 3, :snapped(90))]
}

test "a stretch may run past the last point, and its repeated points are still merged" {
  room = points([(5, 0.1), (10, 0), (10, 6), (5, 6.1), (0, 6), (0, 6), (0, 0), (5, 0.1)])
  squared = square_up(room, level_wobbly)
  expect squared.stretches == [stretch(2, 3, :snapped(180)), stretch(6, 3, :snapped(0))]
  expect squared.headings() == [0, 90, 180, 180, none, 270, 0, none]
  expect squared.edges[4].fate == :merged and squared.edges[7].fate == :merged
}

test "repeating a point doesn't make a stretch" {
  room = points([(0, 0), (0, 0), (10, 0), (10, 6), (0, 6), (0, 0)])
  expect square_up(room, level_wobbly) == square_up(room, level)
}

test "a stretch that's a tiny jog is merged" {
  room = points([(0, 0), (5, 0), (5.01, 0.1), (5, 0.25), (10, 0.25), (10, 6), (0, 6)])
  squared = square_up(room, Options { ..level, wobble: 0.05 })
  expect squared.stretches == [stretch(1, 2, :merged)]
  expect squared.headings() == [0, none, none, 0, 90, 180, 270]
}

test "a tiny stretch that doubles back is merged, though one of its edges is longer than max_jog" {
  room = points([(0, 0), (5, 0), (5, 0.32), (5.02, 0.25), (10, 0.25), (10, 6), (0, 6)])
  squared = square_up(room, Options { ..level, wobble: 0.1 })
  expect has_corners(squared.points(), points([(0, 0.125), (10, 0.125), (10, 6), (0, 6)]), 0.001)
  expect squared.edges[1..3].all(edge => edge.fate == :smoothed)
  expect squared.stretches == [stretch(1, 2, :merged)]
}

test "a short wall whose real step is smoothed away is left slanted" {
  room = points([(0, 0), (5.3, 0), (5.3, 1.5), (0.3, 1.5), (0.3, 0.5), (0, 0.5)])
  expect_each_tracing(room, level_wobbly, room[..4])
  expect square_up(room, level_wobbly).stretches == [stretch(3, 3, :outside_tolerance)]
}

test "a trace that crosses itself is refused, though smoothing would hide that" {
  room = points([(0, 0), (2, 0), (5.1, 0), (5, 0.1), (5, -0.1), (10, 0), (10, 6), (0, 6)])
  expect square_up(room, level_wobbly) fails :crosses_itself(1, 3)
}

test "a wall stops short of keeping the area if a dropped point would be out of reach" {
  front = points([(0, 0), (1, 0.19), (8, 0.19), (9, -0.19), (10, 0)])
  back = points([(10, 6), (0, 6)])
  tight = Options { ..level_wobbly, max_move: 0.2 }
  expect_each_tracing(front + back, tight, points([(0, 0.01), (10, 0.01)]) + back)
}

test "a jog is merged if its wall keeps the area with the dropped points counted" {
  // Measured from the two chords alone, this wall would be dragged by 0.144.
  left = points([(0, 0), (1, -0.18), (4, -0.18), (5, 0)])
  right = left.map(point => point + Point { x: 5.0, y: -0.5 })
  back = points([(10, 6), (0, 6)])
  generous = Options { ..level_wobbly, max_move: 0.5 }
  expect_each_tracing(left + right + back, generous, points([(0, -0.394), (10, -0.394)]) + back)
}

test "a point that strays by the wobble to within rounding has one fate, whichever way it's traced" {
  room = rotated(points([(0, 0), (3, -0.2), (10, 0), (10, 6), (0, 6)]), F64(each(0..45)))
  expect square_up(room, level_wobbly).stretches.size
    == square_up(room.reversed(), level_wobbly).stretches.size
}

test "a step of just over twice the wobble keeps both of its corners" {
  room = points([(0, 0), (6, 0), (6, 0.41), (10, 0.41), (10, 6), (0, 6)])
  plan = rotated(room, 5.0 * F64(each(0..18)))
  squared = square_up(densely(plan, each(0.05, 0.2)), wobbly)
  expect has_corners(squared.points(), plan, 1e-9)
}
