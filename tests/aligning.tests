import random
import squaring { Options, Point, square_up }
import ./support/draws { between }
import ./support/options { level, usual }
import ./support/shapes { points, rotated }
import ./support/tracings { expect_each_tracing }

// A front that's 6 long at y = 0 and 2 long at y = step, with a porch between.
fn house(step: F64) -> List<Point> {
  points([(0, 0), (6, 0), (6, -2), (8, -2), (8, step), (10, step), (10, 6), (0, 6)])
}

// Returns the levels of the two parts of the front.
fn fronts(traced: [Point], options: Options) -> (F64, F64) {
  corners = square_up(traced, options).points()
  (corners[0].y, corners[4].y)
}

test "walls on each side of a porch are aligned, and the longer moves less" {
  expect fronts(house(0.25), level) == (0.0625, 0.0625)
}

test "walls are aligned whichever way the house faces" {
  degrees = each(30.0, 45.0, 90.0, 200.0)
  squared = square_up(rotated(house(0.25), degrees), usual)
  corners = rotated(squared.points(), -degrees)
  expect corners[0].y.is_near(0.0625, 1e-9) and corners[4].y.is_near(0.0625, 1e-9)
}

test "walls are aligned at every heading, square or diagonal" {
  heading = 45 * each(0..8)
  squared = square_up(rotated(house(0.25), F64(heading)), level)
  expect squared.headings()[0] == heading

  corners = rotated(squared.points(), -F64(heading))
  expect corners[0].y.is_near(0.0625, 1e-9) and corners[4].y.is_near(0.0625, 1e-9)
}

test "walls that are too far out of line are left" {
  expect fronts(house(0.35), level) == (0.0, 0.35)
  expect fronts(house(-0.35), level) == (0.0, -0.35)
  expect fronts(house(0.25), Options { ..level, max_jog: 0.2 }) == (0.0, 0.25)
  expect fronts(house(0.7), Options { ..level, max_jog: 1.0 }) == (0.0, 0.7)
}

test "a wall is aligned to a pinned one, and two pinned ones are left" {
  expect fronts(house(0.25), Options { ..level, pinned: [5] }) == (0.25, 0.25)
  expect fronts(house(0.25), Options { ..level, pinned: [0, 5] }) == (0.0, 0.25)
}

test "walls that face opposite ways are aligned" {
  z = points([(0, 0), (4, 0), (4, -4), (10, -4), (10, 0.25), (6, 0.25), (6, 4), (0, 4)])
  expect fronts(z, level) == (0.125, 0.125)
}

test "a narrow neck isn't pinched shut" {
  z = points([(0, 0), (5, 0), (5, -4), (10, -4), (10, 0.25), (5.01, 0.25), (5.01, 4), (0, 4)])
  expect fronts(z, level) == (0.0, 0.25)
}

test "walls are only aligned if they're farther apart along their line than across it" {
  (x, expected) = each((5.25, (0.0, 0.25)), (5.26, (0.125, 0.125)))
  z = points([(0, 0), (5, 0), (5, -4), (x + 5.0, -4), (x + 5.0, 0.25), (x, 0.25), (x, 4), (0, 4)])
  expect fronts(z, level) == expected
}

test "neither wall moves if one would cross the outline" {
  // The tip at (9, -0.2) is just behind the shorter wall.
  traced = points([
    (0, 0),
    (6, 0),
    (6, -2),
    (8, -2),
    (8, -0.25),
    (10, -0.25),
    (10, 6),
    (9.5, 6),
    (9, -0.2),
    (3, 9),
    (0, 9),
  ])
  expect fronts(traced, Options { ..level, tolerance: 1.0 }) == (0.0, -0.25)
}

test "walls that were right stay put, unless the wall that they'd move toward joins them" {
  porches = points([(0, 0), (6, 0), (6, -2), (8, -2), (8, 0), (14, 0), (14, -2), (16, -2)])
  front = porches + points([(16, -0.25), (28, -0.25)])
  options = each(level, usual)

  with_garden_wall = front + points([(28, -0.15), (17, -0.15), (17, 6), (0, 6)])
  expect_each_tracing(with_garden_wall, options, with_garden_wall)
  expect square_up(with_garden_wall, options).edges.all(edge => edge.fate is :snapped(_))

  back = points([(28, 6), (0, 6)])
  aligned = front.map(point => if point.y == -2.0 { point } else { Point { ..point, y: -0.125 } })
  expect_each_tracing(front + back, options, aligned + back)
}

// Tidies a row of fronts with porches between them, and returns their new levels. Each is given as
// a length and a level, and front i starts at corner 4i.
fn terrace(parts: [(F64, F64)], options: Options) -> List<F64> {
  var corners = List<(F64, F64)>(), x = 0.0
  for (length, y) in parts {
    corners.extend([(x, y), (x + length, y), (x + length, -3.0), (x + length + 2.0, -3.0)])
    x += length + 2.0
  }

  tidied = square_up(points(corners + [(x, 6.0), (0.0, 6.0)]), options).points()
  List.filled_by(parts.size, i => tidied[4 * i].y)
}

test "a wall that could join either of two others joins the longer" {
  expect terrace([(4, 0.5), (2, 0.25), (6, 0)], level) == [0.5, 0.0625, 0.0625]
}

test "a long wall between two pinned ones joins the nearer" {
  options = Options { ..level, pinned: [0, 8] }
  expect terrace([(2, -0.25), (6, 0), (2, 0.125)], options) == [-0.25, 0.125, 0.125]
}

test "a gap is only closed if it's at most a quarter of the longer wall" {
  generous = Options { ..level, max_move: 1.0 }
  expect terrace([(2, 0), (2, 0.5)], generous) == [0.25, 0.25]
  expect terrace([(2, 0), (2, 0.51)], generous) == [0.0, 0.51]
}

test "only one side of a narrow slot joins a row, whichever way it faces" {
  degrees = each(0.0, 180.0)
  front = points([(0, 0), (6, 0), (6, -2), (10, -2)])
  slot = points([(10, 0.125), (8, 0.125), (8, 0.25), (10, 0.25)])
  traced = rotated(front + slot + points([(10, 6), (0, 6)]), degrees)

  corners = rotated(square_up(traced, level).points(), -degrees)
  expect corners[0].y.is_near(0.03125, 1e-9) and corners[4].y.is_near(0.03125, 1e-9)
  expect corners[6].y.is_near(0.25, 1e-9)
}

test "walls that are more than max_jog apart aren't aligned by way of one between them" {
  levels = terrace([(2, -0.25), (6, 0), (2, 0.125)], level)
  expect levels == [-0.25, 0.03125, 0.03125]
}

test "any two walls that end up in line were at most max_jog apart" (seed: Int) {
  var rng = random.new(seed)
  parts = List.filled_by(rng.between(2, 8), _ => (between(edit rng, 1.0, 10.0), rng.float()))
  max_jog = between(edit rng, 0.0, 0.5)
  levels = terrace(parts, Options { ..level, max_move: between(edit rng, 0.1, 1.1), max_jog })

  for i in 0..parts.size {
    for j in 0..i {
      if levels[i] == levels[j] { expect (parts[i].1 - parts[j].1).abs() <= max_jog }
    }
  }
}
