import random
import ../tests/support/options { level_compass }
import ../tests/support/shapes { points }
import ./geometry { Point }

// Returns each wall's first edge, count and heading.
fn walls_of(traced: [Point], pinned: [Int] = []) -> List<(Int, Int, Int)> {
  Survey(Outline(traced, pinned), level_compass, 0.3)
    .walls()
    .map(wall => { (Int(wall.first), Int(wall.count), Int(wall.heading)) })
}

test "edges with one heading make one wall, even across the start of the list" {
  traced = points([(4, 0.1), (10, 0), (10, 3), (0, 7), (0, 0)])
  expect walls_of(traced) == [(4, 2, 0), (3, 1, 270), (1, 1, 90)]
}

test "a pinned corner ends a wall" {
  traced = points([(4, 0.1), (10, 0), (10, 3), (0, 7), (0, 0)])
  expect walls_of(traced, [0]) == [(3, 1, 270), (0, 1, 0), (4, 1, 0), (1, 1, 90)]
}

test "a wall takes in a tiny step, and the edges after it" {
  stepped = points([(0, 0), (4, 0), (4, 0.2), (10, 0.2), (10, 3), (0, 7)])
  expect walls_of(stepped) == [(5, 1, 270), (0, 3, 0), (3, 1, 90)]
  expect walls_of(stepped, [1]).has((1, 2, 0))
}

test "the longer wall takes a nick in a corner" {
  nicked = points([(0, 0), (9.9, 0), (10, 0.2), (10, 3), (0, 7)])
  expect walls_of(nicked) == [(0, 2, 0), (4, 1, 270), (2, 1, 90)]
}

test "the end of something narrow isn't a nick" {
  expect walls_of(points([(0, 0), (10, 0), (10, 0.2), (0, 0.2)])).all(wall => wall.1 == 1)
}

test "a nick has to be tiny beside the whole of its shorter wall too" {
  // The nick is 0.224 long, and the wall after it has two edges.
  (height, count) = each((1.1, 2), (1.09, 1))
  nicked = points([(0, 0), (9.9, 0), (10, 0.2), (10, 0.6), (10, height), (0, 7)])
  expect walls_of(nicked)[0] == (0, count, 0)
}

// Counts the edges in a wall, in its pieces, in theirs and so on. Each costs a step when it's
// tried.
fn edges_tried(survey: Survey, wall: Wall) -> Int {
  var total = 0, waiting: List<Wall> = [wall]
  while waiting.pop() is some(next) {
    total += next.count
    waiting.extend(survey.pieces(next))
  }

  total
}

test "a wall is cut up in few rounds, whatever order its jogs come in" (seed: Int) {
  var rng = random.new(seed), front = List<Point>(), y = 0.0
  trend = F64(rng.between(-1, 1))
  noise = 0.1 * rng.float().powi(8)
  for i in 0..500 {
    front.extend([Point { x: 2.0 * F64(i), y }, Point { x: 2.0 * F64(i + 1), y }])
    y += 0.1 + trend * F64(i) / 10_000.0 + noise * rng.float()
  }

  survey = Survey(Outline(front + points([(1000, 900), (0, 900)]), []), level_compass, 0.3)
  wall = survey.walls().max_by(found => found.count) else panic("there are walls")
  expect wall.count == 999 and edges_tried(survey, wall) <= 30 * wall.count
}

test "a wall of any length is cut at a jog, wherever its jogs are" (seed: Int) {
  var rng = random.new(seed), front = List<Point>(), y = 0.0
  count = rng.between(2, 300)
  jogs = List.filled_by(rng.between(1, 3), _ => rng.between(1, count - 1))
  for i in 0..=count {
    front.push(Point { x: F64(i), y })
    if jogs.has(i) {
      y += 0.1
      front.push(Point { x: F64(i), y })
    }
  }

  survey = Survey(Outline(front + points([(F64(count), 9), (0, 9)]), []), level_compass, 0.3)
  wall = Wall { first: 0, count: front.size - 1, heading: 0 }
  [before, after, _] = survey.pieces(wall) else panic("there's a piece for the jog")
  expect before.end() + 1 == after.first
}
