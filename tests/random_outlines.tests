// The rules hold for outlines of many kinds, whatever the options are.

import random { Rng }
import squaring { Options, Point, Squared, square_up }
import ./checkers/plane { step_at }
import ./checkers/rules { expect_no_pinch, expect_rules, is_simple }
import ./support/draws { any_angle, between, pick, shaken }
import ./support/shapes {
  around_pixels, densely, l_shape, points, retraced, retraced_pins, rotated,
}

const outlines_per_seed = 20
const dense_outlines_per_seed = 3

// A row of rooms of different depths, with steps, slots and slanted walls.
fn building(edit rng: Rng) -> List<Point> {
  var front = List<Point>(), back = List<Point>(), x = 0.0
  for _ in 0..rng.between(1, 6) {
    width = pick(edit rng, [0.15, 1.0, 3.0, 8.0])
    near = pick(edit rng, [0.0, 0.0, 0.1, 0.25, 2.0])
    far = pick(edit rng, [2.2, 5.0, 5.0, 5.2, 9.0])
    slant = pick(edit rng, [0.0, 0.0, 0.0, 0.5, 1.0]) * min(width, 2.0)
    front.extend([Point { x, y: near }, Point { x: x + width, y: near }])
    back.extend([Point { x, y: far + slant }, Point { x: x + width, y: far }])
    x += width
  }

  var corners = front + back.reversed()
  corners.dedup()
  roughly_traced(edit rng, corners)
}

// Adds points along the edges and near the corners, and moves every point a little.
fn roughly_traced(edit rng: Rng, corners: [Point]) -> List<Point> {
  noise = pick(edit rng, [0.0, 0.01, 0.05, 0.2])
  var traced = List<Point>()
  for i, corner in corners {
    step = corners[(i + 1) % corners.size] - corner
    parts = if step.length() < 1.0 { 1 } else { rng.between(1, 4) }
    for part in 0..parts { traced.push(corner + step * (F64(part) / F64(parts))) }
    if step.length() > 1.0 and rng.chance(0.2) { traced.push(corner + step * 0.96) }
  }

  traced.map(point => shaken(edit rng, point, -noise / 2.0, noise / 2.0))
}

// A plain plan whose corners are so far out that many of its walls only just fit, or just don't.
fn crooked(edit rng: Rng) -> List<Point> {
  plans = [
    l_shape(),
    points([(0, 0), (20, 0), (20, 4), (3, 4)]),
    points([(0, 0), (30, 0), (40, 1), (40, 9), (30, 8), (0, 8)]),
    points([(0, 0), (9, 0), (9, 3), (6, 6), (4, 6), (4, 9), (3.7, 9), (3.7, 6), (0, 6)]),
  ]

  noise = pick(edit rng, [0.3, 0.6, 0.9])
  pick(edit rng, plans).map(point => shaken(edit rng, point, -noise / 2.0, noise / 2.0))
}

// Spikes around a center, which may be squashed until the whole outline is a sliver.
fn star(edit rng: Rng) -> List<Point> {
  count = rng.between(3, 24)
  spikiness = pick(edit rng, [0.0, 0.05, 0.95])
  squash = pick(edit rng, [1.0, 0.1, 0.02])
  List.filled_by(count, i => {
    angle = (360.0 * (F64(i) + between(edit rng, 0.0, 0.9)) / F64(count)).to_radians()
    Point { x: angle.cos(), y: angle.sin() * squash }
      * between(edit rng, 8.0 - 8.0 * spikiness, 8.0)
  })
}

// Points on a small grid, which are often repeated, collinear or exactly at the tolerance.
fn scribble(edit rng: Rng) -> List<Point> {
  List.filled_by(rng.between(3, 7), _ => Point { x: F64(rng.below(6)), y: F64(rng.below(4)) })
}

// A front that wanders in steps of all sizes, most of them tiny, and a plain back.
fn ragged(edit rng: Rng) -> List<Point> {
  var front: List<Point> = [Point { x: 0.0, y: 0.0 }]
  for _ in 0..rng.between(2, 30) {
    degrees = pick(edit rng, [0.0, 0.0, 0.0, 45.0, -45.0, 90.0, -90.0, 25.0, 180.0])
    skew = pick(edit rng, [0.0, 9.0]) * between(edit rng, -1.0, 1.0)
    length = pick(edit rng, if degrees == 0.0 { [0.1, 0.5, 5.0] } else { [0.01, 0.05, 0.25] })
    front.push(front[front.size - 1] + step_at(degrees + skew) * length)
  }

  front + [Point { x: front[front.size - 1].x, y: 9.0 }, Point { x: 0.0, y: 9.0 }]
}

// A square room whose front has tiny steps. Its short runs are jogs to the walls at its ends.
fn stepped(edit rng: Rng) -> List<Point> {
  var front = List<Point>(), x = 0.0, y = 0.0
  for _ in 0..rng.between(2, 7) {
    width = pick(edit rng, [0.1, 0.2, 0.28, 1.0, 4.0])
    front.extend([Point { x, y }, Point { x: x + width, y }])
    x += width
    y += pick(edit rng, [-1.0, 1.0]) * pick(edit rng, [0.02, 0.05, 0.2, 0.28, 0.42])
  }

  front + [Point { x, y: 9.0 }, Point { x: 0.0, y: 9.0 }]
}

// A winding tour of points that are crowded together, so that many stretches would cross something.
fn maze(edit rng: Rng) -> List<Point> {
  var tour = points([(0, 0), (3, 0), (1, 1)])
  for _ in 0..60 {
    at = rng.below(tour.size)
    tour.insert(at, tour[at] + step_at(any_angle(edit rng)) * rng.float())
    if not is_simple(tour) { _ = tour.remove(at) }
  }

  tour
}

fn try_outline(edit rng: Rng, shape: [Point]) {
  scale = pick(edit rng, [1.0, 1.0, 1.0, 1e-170, 1e140])
  origin = Point { x: 0.1, y: 1.0 } * pick(edit rng, [0.0, 0.0, 5e6])
  degrees = if rng.chance(0.3) { 0.0 } else { any_angle(edit rng) }
  var traced = rotated(shape, degrees).map(point => (point + origin) * scale)
  if rng.chance(0.5) { traced.reverse() }
  if rng.chance(0.2) { traced.push(traced[0]) }

  options = Options {
    tolerance: pick(edit rng, [0.0, 3.0, 10.0, 10.0, 22.5, 45.0]),
    max_move: pick(edit rng, [0.0, 0.05, 0.3, 0.3, 1.0, 1e160]) * scale,
    pinned: List.filled_by(max(0, rng.between(-3, 4)), _ => rng.below(traced.size)),
    diagonals: rng.chance(0.7),
    max_jog: if rng.chance(0.3) { pick(edit rng, [0.0, 0.2, 2.0]) * scale } else { none },
    direction: if rng.chance(0.2) { degrees } else { none },
  }

  var distinct = copy traced
  distinct.dedup()
  if distinct.size > 1 and distinct.last() == distinct.first() { _ = distinct.pop() }

  if distinct.size < 3 {
    expect square_up(traced, options) fails :too_few_corners
  } else if not is_simple(distinct) {
    expect square_up(traced, options) fails :crosses_itself(_, _)
  } else {
    expect_rules(traced, options, square_up(traced, options))

    wobble = min(pick(edit rng, [0.01, 0.05, 0.2, 0.2, 1.0, 1e160]) * scale, options.max_move)
    try_smoothing(edit rng, traced, Options { ..options, wobble })

    grid = pick(edit rng, [1e-13, 0.01, 0.1, 0.1, 0.25, 0.5, 1.0, 2.0, 100.0]) * scale
    gridded = Options { ..options, wobble: pick(edit rng, [0.0, wobble]), grid }
    expect_rules(traced, gridded, square_up(traced, gridded))
  }
}

// The rules hold, and the stretches have the same ends if the outline is traced another way.
fn try_smoothing(edit rng: Rng, traced: [Point], options: Options) {
  squared = square_up(traced, options)
  expect_rules(traced, options, squared)

  (start, step) = (rng.below(traced.size), pick(edit rng, [1, -1]))
  again = retraced(traced, start, step)
  pinned = retraced_pins(options.pinned, traced.size, start, step)
  expect ends_of_stretches(again, square_up(again, Options { ..options, pinned }))
    == ends_of_stretches(traced, squared)
}

fn ends_of_stretches(traced: [Point], squared: Squared) -> List<Point> {
  squared.stretches
    .flat_map(stretch => [Int(stretch.first_edge), stretch.first_edge + stretch.edge_count])
    .map(end => traced[end % traced.size])
    .sorted_by(point => (point.x, point.y))
}

test "densely traced buildings keep the rules" (seed: Int) {
  var rng = random.new(seed)
  for _ in 0..dense_outlines_per_seed {
    swing = pick(edit rng, [0.0, 0.02, 0.07, 0.15])
    try_outline(edit rng, densely(building(edit rng), pick(edit rng, [0.2, 0.5]), swing))
  }
}

test "mazes keep the rules" (seed: Int) {
  var rng = random.new(seed)
  for _ in 0..dense_outlines_per_seed { try_outline(edit rng, maze(edit rng)) }
}

test "buildings keep the rules" (seed: Int) {
  var rng = random.new(seed)
  for _ in 0..outlines_per_seed { try_outline(edit rng, building(edit rng)) }
}

test "crooked plans keep the rules" (seed: Int) {
  var rng = random.new(seed)
  for _ in 0..outlines_per_seed { try_outline(edit rng, crooked(edit rng)) }
}

test "ragged fronts keep the rules" (seed: Int) {
  var rng = random.new(seed)
  for _ in 0..outlines_per_seed { try_outline(edit rng, ragged(edit rng)) }
}

test "stepped fronts keep the rules" (seed: Int) {
  var rng = random.new(seed)
  for _ in 0..outlines_per_seed { try_outline(edit rng, stepped(edit rng)) }
}

test "stars, curves and slivers keep the rules" (seed: Int) {
  var rng = random.new(seed)
  for _ in 0..outlines_per_seed { try_outline(edit rng, star(edit rng)) }
}

test "scribbles keep the rules, or are refused for the right reason" (seed: Int) {
  var rng = random.new(seed)
  for _ in 0..outlines_per_seed { try_outline(edit rng, scribble(edit rng)) }
}

// On a grid, a wall often lands right on a corner. Turning the grid hides that from an exact test.
test "scribbles on a turned grid aren't pinched shut" (seed: Int) {
  var rng = random.new(seed)
  for _ in 0..10 * outlines_per_seed {
    degrees = any_angle(edit rng)
    traced = rotated(scribble(edit rng), degrees)
    options = Options {
      tolerance: 20.0,
      max_move: pick(edit rng, [0.5, 1.0, 2.0]),
      pinned: List.filled_by(rng.below(2), _ => rng.below(traced.size)),
      direction: if rng.chance(0.5) { degrees } else { none },
    }

    squared = square_up(traced, options) catch :crosses_itself(_, _) | :too_few_corners { continue }
    expect_no_pinch(traced, squared)
  }
}

// Rounding swamps the shape here, so only the rules that are exact are checked.
test "outlines at the ends of the range of floats stay simple" (seed: Int) {
  var rng = random.new(seed)
  for _ in 0..outlines_per_seed {
    sizes = [5e-324, 1e-320, 1e-160, 1.0, 1e149]
    size = pick(edit rng, sizes)
    traced = star(edit rng)
      .map(point => point * if rng.chance(0.1) { pick(edit rng, sizes) } else { size })
    options = Options {
      tolerance: pick(edit rng, [10.0, 45.0]),
      max_move: pick(edit rng, [size, F64.max_value()]),
    }

    squared = square_up(traced, options) catch e {
      expect e is :crosses_itself(_, _) | :too_few_corners
      continue
    }

    expect is_simple(squared.points())
    expect is_simple(square_up(traced, Options { ..options, wobble: options.max_move }).points())

    grid = pick(edit rng, [size, size, 5e-324, F64.max_value()])
    expect is_simple(square_up(traced, Options { ..options, grid }).points())
  }
}
