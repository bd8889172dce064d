// An outline's answer shouldn't depend on where its tracing began, or which way around it went.

import squaring { Options, Point, square_up }
import ../checkers/rules { expect_rules }
import ./shapes { has_corners, retraced, retraced_pins }

// Traces a plan from each of its points, both ways around. Every answer has to keep the rules, and
// have the expected corners to within `margin`. It also has to have the direction in the options or
// else `estimate`, this many snaps given up and this many edges off the grid.
pub fn expect_each_tracing(
  plan: [Point],
  options: Options,
  expected: [Point],
  margin: F64 = 1e-9,
  estimate: F64 = 0.0,
  given_up: Size = 0,
  off_grid: Size = 0,
) {
  for start in 0..plan.size {
    for step in [1, -1] {
      traced = retraced(plan, start, step)
      own = Options { ..options, pinned: retraced_pins(options.pinned, plan.size, start, step) }
      squared = square_up(traced, own)
      expect_rules(traced, own, squared)
      expect has_corners(squared.points(), expected, margin)
      expect squared.direction.is_near(options.direction else estimate, 1e-9)
      expect squared.given_up().size == given_up
      expect squared.off_grid.size == off_grid
    }
  }
}
