// Outlines that the random ones would never come near.

import squaring { Options, square_up }
import ./checkers/rules { expect_rules }
import ./support/options { level, usual }
import ./support/shapes { points }

test "a wall whose jogs lead all the way around to its own start keeps the rules" {
  // The roof is a saw, whose level teeth all point the same way as the floor.
  var corners: List<(F64, F64)> = [(0, 0), (10, 0)]
  for i in 1..130 {
    (x, y) = (10.0 - 0.1 * F64(i), 0.1 * F64(min(i, 130 - i)))
    corners.push((x, y))
    if i != 65 { corners.push((x + 0.02, y)) }
  }

  traced = points(corners + [(-3.0, 0.0)])
  options = Options { ..level, max_move: each(0.5, 99.0), pinned: [0] }
  squared = square_up(traced, options)
  expect_rules(traced, options, squared)
  expect squared.headings()[0] == 0
}

test "a pinned point that's repeated with the other zero, across the start, keeps the rules" {
  traced = points([(-0.0, 0), (0, -0.0), (10, 0.2), (10, 6), (3, 6), (0, 0), (-0.0, -0.0)])
  options = Options { ..usual, pinned: [each(0, 1, 5, 6)] }
  squared = square_up(traced, options)
  expect_rules(traced, options, squared)
  expect squared.headings() == [none, 0, 90, 180, none, none, none]
}
