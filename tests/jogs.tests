// A tiny jog is merged if there's room, whatever happens elsewhere on its wall.

import random
import squaring { GivenUp, Options, Point, square_up }
import ./checkers/rules { expect_rules }
import ./support/draws { any_angle, between, pick }
import ./support/options { level }
import ./support/shapes { points, rotated }
import ./support/tracings { expect_each_tracing }

// Returns the positions of the corners that survive.
fn survivors(corners: [(F64, F64)]) -> List<Size> {
  square_up(points(corners), level).corners.map(corner => corner.source)
}

test "a jog is merged though its wall bends too far at the other end" {
  room: List<(F64, F64)> = [(0, 0), (5, 0), (5, 0.02), (10, 0.02), (20, 1.5), (20, 9), (0, 9)]
  expect survivors(room) == [0, 3, 4, 5, 6]
}

test "a nick is merged though its wall bends too far at the other end" {
  expect survivors([(0, 0.05), (0.03, 0), (10, 0), (20, 1.5), (20, 9), (0, 9)]) == [0, 2, 3, 4, 5]
}

test "a nick is merged into the shorter wall if the longer can't be snapped" {
  expect survivors([(0, 0), (20, 2), (20.03, 2.05), (20.03, 9), (0, 9)]) == [0, 1, 3, 4]
}

test "a jog that's tiny beside a wall of several short runs is merged" {
  // The first run is the longest, but the jog after it is more than a quarter of its length.
  front = points([(0, 0), (1, 0), (1, 0.28), (1.9, 0.28), (1.9, 0.25), (2.8, 0.25)])
  expect square_up(front + points([(2.8, 9), (0, 9)]), level).corners.size == 4
}

test "a jog beside an edge that's given up is merged as a nick" {
  expect survivors([(0, 0), (10, 0), (10, 0.02), (20, 1.52), (20, 9), (0, 9)]) == [0, 2, 3, 4, 5]
}

test "a jog is merged though the ones beyond it can't be" {
  bend: List<(F64, F64)> = [(-10, -1.5), (0, 0)]
  steps: List<(F64, F64)> = [(9, 0), (9, 0.1), (14, 0.1), (14, 0.39), (19, 0.39), (19, 0.66)]
  rest: List<(F64, F64)> = [(24, 0.66), (24, 0.93), (29, 0.93), (29, 9), (-10, 9)]
  expect survivors(bend + steps + rest) == [0, 1, 4, 5, 10, 11, 12]
}

test "jogs that only fit together are merged together" {
  steps: List<(F64, F64)> = [(5, 0), (5, -0.05), (5.21, -0.05), (5.21, 0.23), (5.48, 0.23)]
  rest: List<(F64, F64)> = [(5.48, 0.35), (5.69, 0.35), (5.69, 9), (0, 9), (0, 0)]
  expected = points([(0, 0), (5.69, 0), (5.69, 9), (0, 9)])
  expect_each_tracing(points(steps + rest), level, expected, margin: 0.03)
}

test "a wall that can't take in all of its jogs takes in the nearer ones" {
  steps: List<(F64, F64)> = [(0.1, 0), (0.1, 0.28), (1.1, 0.28), (1.1, 0.56), (1.3, 0.56)]
  rest: List<(F64, F64)> = [(1.3, 0.76), (2.3, 0.76), (2.3, 9), (0, 9), (0, 0)]
  expected = points([(0, 0), (0.1, 0), (0.1, 0.5236), (2.3, 0.5236), (2.3, 9), (0, 9)])
  expect_each_tracing(points(steps + rest), level, expected, margin: 0.001)
}

test "a bump near a corner goes, and the room keeps its width" {
  bump: List<(F64, F64)> = [(0, 0), (0.1, 0), (0.1, -0.02), (0.3, -0.02), (0.3, 0)]
  rest: List<(F64, F64)> = [(4.3, 0), (4.3, 9), (0, 9)]
  expected = points([(0, 0), (4.3, 0), (4.3, 9), (0, 9)])
  expect_each_tracing(points(bump + rest), level, expected, margin: 0.01)
}

test "a flight of tiny steps that would drag one wall goes to the wall on its other side" {
  steps: List<(F64, F64)> = [(4, 0), (4, 0.05), (4.28, 0.05), (4.28, 0.1), (4.56, 0.1)]
  rest: List<(F64, F64)> = [(4.56, 9), (0, 9), (0, 0)]
  expected = points([(0, 0), (4.56, 0), (4.56, 9), (0, 9)])
  expect_each_tracing(points(steps + rest), level, expected, margin: 0.02)
}

// A room that's 10 wide, whose front steps up at x.
fn stepped_room(x: F64, step: F64) -> List<Point> {
  points([(0, 0), (x, 0), (x, step), (10, step), (10, 9), (0, 9)])
}

fn plain_room(front: F64) -> List<Point> { points([(0, front), (10, front), (10, 9), (0, 9)]) }

test "the halves of a wall may move far, onto the line that keeps the area" {
  expect_each_tracing(stepped_room(5.0, 0.28), level, plain_room(0.14))
}

test "a step stays if the limit would hold its wall too far from the line that keeps the area" {
  options = Options { ..level, max_jog: 0.6 }
  expect_each_tracing(stepped_room(9.0, 0.4), options, plain_room(0.1))
  expect_each_tracing(stepped_room(9.0, 0.42), options, stepped_room(9.0, 0.42))
  expect square_up(stepped_room(9.0, 0.42), options).headings() == [0, 90, 0, 90, 180, 270]
}

test "a wall may be exactly a quarter of the limit from that line, and no farther" {
  // The area would be kept at 0.125, and the limit holds the front at 0.25.
  options = Options { ..level, max_move: 0.5, max_jog: 1.0 }
  x = 10.0 * 5.0 / 6.0
  expect_each_tracing(stepped_room(x, 0.75), options, plain_room(0.25))
  expect_each_tracing(stepped_room(x, 0.75 + 1e-9), options, stepped_room(x, 0.75 + 1e-9))
}

test "the area that slanted jogs cut off counts too" {
  // The level edges are all at 0, but the six teeth between them cut off a strip 0.081 deep.
  teeth = List
    .filled_by(6, i => 4.4 + 0.92 * F64(i))
    .flat_map(x => [(x, 0.0), (x + 0.45, 0.3), (x + 0.9, 0.0)])
  rest: List<(F64, F64)> = [(10, 0), (10, 3), (0, 3), (0, 0)]
  options = Options { ..level, max_jog: 1.1 }
  expected = points([(0, 0.081), (10, 0.081), (10, 3), (0, 3)])
  expect_each_tracing(points(teeth + rest), options, expected)
}

test "a jog stays if a bend would hold its wall too far from the line that keeps the area" {
  (step, expected) = each((0.1, 5), (0.2, 7))
  room: List<(F64, F64)> = [(0, 0), (9, 0), (9, step), (10, step), (20, 1.7), (20, 9), (0, 9)]
  expect survivors(room).size == expected
}

test "a wall isn't dragged to keep it clear of the outline" {
  // The tip at (5, 0.02) leaves room for a merged front at 0, where it could turn about its end.
  (step, has_jog) = each((0.14, false), (0.16, true))
  front: List<(F64, F64)> = [(0, 0), (10, 0), (10, step), (20, step)]
  rest: List<(F64, F64)> = [(20, 9), (9, 9), (5, 0.02), (0, 9)]
  expect survivors(front + rest).has(1) == has_jog
}

test "a wall that has no jog is snapped, however far that is from the line that keeps the area" {
  expect_each_tracing(points([(0, 0), (7, 0), (10, 0.5), (10, 9), (0, 9)]), level, plain_room(0.2))
}

test "a jog at one end of a wall doesn't cost a snap at the other, however densely it's traced" {
  count = each(1, 60, 70, 130)
  front = List.filled_by(count + 1, i => (2.0 + 44.0 * F64(i) / F64(count), 0.0))
  var traced = points(front) + points([(50, 0.45), (50, 9), (0, 9), (0, 0.28), (2, 0.28)])
  if each(false, true) { traced.reverse() }

  squared = square_up(traced, level)
  expect_rules(traced, level, squared)
  expect squared.given_up() == [] and squared.corners.size == 6
}

test "steps that would drag a bent wall go to its neighbor, and don't cost it its snap" (
  seed: Int,
) {
  var rng = random.new(seed)
  x = between(edit rng, 0.01, 0.1)
  y = between(edit rng, 0.02, 0.1) * pick(edit rng, [1.0, -1.0])
  steps: List<(F64, F64)> = if rng.chance(0.5) {
    [(0, y), (x, 0)]
  } else {
    [(0, y), (x, y), (x, 0)]
  }

  // A side wall that leans may not be snapped yet when the steps are offered to it.
  lean = if rng.chance(0.5) { 0.0 } else { between(edit rng, -0.2, 0.2) }
  var traced = points(steps) + points([(9, 0), (12, 0.48), (12, 6), (lean, 6)])
  if rng.chance(0.5) { traced.reverse() }

  squared = square_up(traced, level)
  expect_rules(traced, level, squared)
  expect squared.given_up() == []

  // The steps go, unless that would drop a corner that's beyond the limit of where the walls meet.
  meeting = Point { x: lean / 2.0, y: 0.18 }
  if points(steps).all(corner => corner.distance_to(meeting) < 0.3) {
    expect squared.corners.size == 4
  }
}

test "a nick is handed to a neighbor that's only snapped in part" {
  room = points([(0, 0.05), (0.03, 0), (3, 0.5), (12, 0.41), (12, 9), (-0.81, 9), (0.06, 4)])
  expect square_up(room, level).headings() == [none, 0, 0, 90, 180, none, 270]
}

test "an edge's obstacle is the step that stayed, and not the merge that was held back" {
  room = points([(0, 0), (8, 0), (8, -0.05), (12, 0.46), (12, 9), (0, 9)])
  expect square_up(room, level).given_up()
    == [GivenUp { edge: 2, heading: 0, obstacle: :would_distort }]
}

test "a step that no wall can take stays, even if it's then in the way of a snap" {
  // Merging the step would put the front at 0.3, and the area would be kept at 0.44.
  room = points([(0, 0), (5, 0.59), (10, 0.59), (10, 0.58), (10.5, 0.58), (10.5, 9), (0, 9)])
  squared = square_up(room, level)
  expect squared.given_up() == [GivenUp { edge: 0, heading: 0, obstacle: :too_far }]
  expect squared.points()[1].y.is_near(0.59, 0.001)
}

test "a wall goes through its pin, whatever that does to the area" {
  expect_each_tracing(stepped_room(9.0, 0.2), Options { ..level, pinned: [3] }, plain_room(0.2))
}

// Returns the level at which a straight front would keep the area of one with these corners.
fn mean_level(front: [(F64, F64)]) -> F64 {
  var area = 0.0
  for i in 1..front.size {
    area += (front[i].0 - front[i - 1].0) * (front[i].1 + front[i - 1].1) / 2.0
  }

  area / (front[front.size - 1].0 - front[0].0)
}

test "a front that fits on one line becomes one edge, unless a bend would drag it" (seed: Int) {
  var rng = random.new(seed), x = 0.0, y = 0.0
  var corners: List<(F64, F64)> = if rng.chance(0.5) { [(0, 0.05), (0.03, 0)] } else { [(0, 0)] }

  // Four runs in a row have only slight jogs, and together make any of the others tiny.
  count = rng.between(4, 12)
  smooth = rng.below(count - 3)
  for run in 0..count {
    if run > 0 {
      step = between(edit rng, 0.1, 1.0) * if smooth < run < smooth + 4 { 0.05 } else { 0.2 }
      y += if y > 0.05 or (y > -0.05 and rng.chance(0.5)) { -step } else { step }
      x += if rng.chance(0.5) { 0.0 } else { step / 3.0 }
      corners.push((x, y))
    }

    x += between(edit rng, 0.3, 0.6)
    corners.push((x, y))
  }

  // The front may go on in an edge that's within the tolerance, but too steep for the limit.
  has_bend = rng.chance(0.5)
  front_size = corners.size
  if has_bend { corners.push((x + 10.0, y + 1.5)) }
  corners.extend([(corners[corners.size - 1].0, 9.0), (0.0, 9.0)])

  degrees = any_angle(edit rng)
  var traced = rotated(points(corners), degrees)
  first = traced[0]
  if rng.chance(0.5) { traced.reverse() }

  // Each step is a jog, and no run is.
  options = Options { tolerance: 10.0, max_move: 0.5, max_jog: 0.25, direction: degrees }
  squared = square_up(traced, options)
  expect_rules(traced, options, squared)

  // The front is measured with any nick that it took in. Its far corner can only slide along the
  // bend, which holds it within this reach of that corner's level.
  start = if squared.corners.any(corner => traced[corner.source] == first) { 0 } else { 1 }
  reach = 0.5 * 1.5 / 1.5.hypot(10.0)
  if has_bend and (mean_level(corners[start..front_size]) - y).abs() - reach > 0.5 / 4.0 {
    expect squared.corners.size > 5 and squared.given_up().size == 1
  } else {
    expect squared.corners.size == if has_bend { 5 } else { 4 }
  }
}
