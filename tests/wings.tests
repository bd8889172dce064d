// A thin wing or slot keeps its blunt end.

import random { Rng }
import squaring { Options, Point, square_up }
import ./checkers/pieces { pieces_of }
import ./checkers/plane { step_at }
import ./support/draws { pick }
import ./support/options { level_wobbly, usual, wobbly }
import ./support/shapes { around_pixels, densely, has_corners, points, retraced, rotated }
import ./support/tracings { expect_each_tracing }

// A room with these points in the middle of its back wall.
fn room_with(wing: [(F64, F64)]) -> List<Point> {
  points([(0, 0), (10, 0), (10, 6)]) + points(wing) + points([(0, 6)])
}

// The wing is a slot if its length is negative.
fn winged(width: F64, length: F64) -> List<Point> {
  room_with([(5.0 + width, 6), (5.0 + width, 6.0 + length), (5, 6.0 + length), (5, 6)])
}

test "a thin wing or slot comes back as traced" {
  room = retraced(winged(0.1, each(3.0, -3.0, 0.81)), each(0..8), each(1, -1))
  squared = square_up(room, level_wobbly)
  expect squared.points() == room and squared.stretches == []
  expect squared.edges.all(edge => edge.fate is :snapped(_))
}

test "a wing that isn't over four wobbles long is smoothed" {
  squared = square_up(winged(0.1, each(1.0, -1.0)), Options { ..usual, wobble: 0.25 })
  expect squared.stretches.size == 1
}

test "a densely traced wing or slot keeps its end" {
  plan = rotated(winged(each(0.05, 0.2, 0.39), each(3.0, -3.0, 0.85)), each(0.0, 30.0, 45.0))
  squared = square_up(densely(plan, 0.04, each(0.0, 0.01)), wobbly)
  expect has_corners(squared.points(), plan, 0.02)
}

test "a wing that's traced around its pixels keeps its end" {
  plan = rotated(winged(each(0.15, 0.3), 3.0), 5.0 * F64(each(0..18)))
  expect has_corners(square_up(around_pixels(plan, 0.1), wobbly).points(), plan, 0.2)
}

test "an end may be slanted, and a wing may taper" {
  room = each(
    room_with([(5.1, 6), (5.1, 9), (5, 9.2), (5, 6)]),
    room_with([(5.5, 6), (5.05, 9), (4.95, 9), (4.5, 6)]),
  )

  expect square_up(room, wobbly).stretches == []
}

test "a point on its side doesn't cost a wing or a slot its slanted end" {
  (extra, shoulder, tip) = each((8.6, 9.0, 9.4), (3.4, 3.0, 2.6))
  traced = room_with([(5.2, 6), (5.2, extra), (5.2, shoulder), (5, tip), (5, 6)])
  expect_each_tracing(traced, wobbly, room_with([(5.2, 6), (5.2, shoulder), (5, tip), (5, 6)]))
}

test "a short wing keeps an end that's only just blunt" {
  room = room_with([(5.15, 6), (5.15, 7), (5, 7.4), (5, 6)])
  expect_each_tracing(room, wobbly, room)
  expect square_up(room, wobbly).stretches == []
}

test "a step between pixels isn't taken for the whole of a slanted end" {
  plan = rotated(room_with([(5.2, 6), (5.2, 9), (5, 9.3), (5, 6)]), 10.0 * F64(each(0..9)))
  expect has_corners(square_up(around_pixels(plan, 0.02), wobbly).points(), plan, 0.2)
}

test "points on the wall at its base don't cost a tapering wing its end" {
  plan = room_with([(5.51, 6), (5, 8.32), (4.8, 8.32), (4.29, 6)])
  expect square_up(densely(plan, 0.01 * F64(each(5..30))), wobbly).corners.size == 8
}

test "a pin on a wing's side or end doesn't cost it a corner" {
  room = room_with([(5.1, 6), (5.1, 8.5), (5.1, 9), (5.05, 9), (5, 9), (5, 6)])
  tidied = square_up(room, Options { ..level_wobbly, pinned: [each(4, 6)] }).points()
  expect tidied.size == 9 and tidied.has(room[5]) and tidied.has(room[7])
}

test "an outline that's all one thin wing keeps both ends" {
  strip = rotated(points([(0, 0), (10, 0), (10, 0.1), (0, 0.1)]), each(0.0, 30.0))
  traced = each(strip, densely(strip, 0.025))
  expect has_corners(square_up(traced, wobbly).points(), strip, 1e-9)
}

test "a spike that was traced to a point isn't given an end" {
  plan = rotated(room_with([(5.2, 6), (5, 9), (4.8, 6)]), each(0.0, 30.0))
  expect square_up(densely(plan, 0.05), wobbly).stretches.size == 7
}

test "a nick in a corner that's too wide to be a wing is smoothed" {
  room = room_with([(6, 6), (5.05, 9), (4.95, 9), (4, 6)])
  expect square_up(room, wobbly).stretches.size == 1
}

test "nor is a corner a wing if its sides only run close at the very tip" {
  room = room_with([(6, 6), (5.18, 8.2), (5.05, 9), (4.95, 9), (4.82, 8.2), (4, 6)])
  expect square_up(room, wobbly).corners.size == 7
}

// Unlike `between`, this often gives an end of the range, or a number just above the low end.
fn often_extreme(edit rng: Rng, low: F64, high: F64) -> F64 {
  shares = [0.0, 1.0, rng.float(), rng.float().powi(4)]
  low + (high - low) * pick(edit rng, shares)
}

// Returns the four corners of any wing or slot that's thin and blunt by NOTES.md.
fn any_wing(edit rng: Rng) -> List<Point> {
  degrees = if rng.chance(0.2) {
    10.0 * F64(rng.between(2, 9))
  } else {
    often_extreme(edit rng, 20.0, 90.0)
  }

  end = step_at(90.0 + degrees) * often_extreme(edit rng, 0.01, 0.4999)
  shoulder = Point { x: 5.0, y: often_extreme(edit rng, 0.8001, 5.0) }
  tip = shoulder + end

  // The sides may close in toward the base too, so long as they don't meet.
  most = 12.499.to_radians().tan()
  least = max(-most, 0.9 * end.x / (shoulder.y + tip.y))
  flare = if rng.chance(0.3) { 0.0 } else { often_extreme(edit rng, least, most) }
  right = Point { x: shoulder.x + flare * shoulder.y, y: 0.0 }
  left = Point { x: tip.x - flare * tip.y, y: 0.0 }

  outward = pick(edit rng, [1.0, -1.0])
  [right, shoulder, tip, left].map(point => Point { ..point, y: 6.0 + outward * point.y })
}

// Adds points along each edge, which may be none, a few or many, and evenly spaced or not.
fn with_any_points(edit rng: Rng, plan: [Point]) -> List<Point> {
  var traced = List<Point>()
  for i, corner in plan {
    (count, is_even) = (pick(edit rng, [0, 0, 1, 2, 5, 12, 60]), rng.chance(0.5))
    traced.push(corner)
    for part in 0..count {
      share =
        (F64(part) + if is_even { 0.5 } else { often_extreme(edit rng, 0.01, 0.99) }) / F64(count)
      traced.push(corner + (plan[(i + 1) % plan.size] - corner) * share)
    }
  }

  traced
}

test "smoothing keeps any blunt end, however many points its sides have" (seed: Int) {
  var rng = random.new(seed)
  for _ in 0..10 {
    mirror = pick(edit rng, [1.0, -1.0])
    room = room_with(any_wing(edit rng).map(point => (point.x, point.y)))
      .map(point => Point { ..point, x: mirror * point.x })
    plan = rotated(room, often_extreme(edit rng, 0.0, 360.0))
    traced = with_any_points(edit rng, plan)

    kept = pieces_of(square_up(traced, wobbly)).map(piece => traced[piece.first_edge])
    expect kept.has(plan[4]) and kept.has(plan[5])
  }
}
