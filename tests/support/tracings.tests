import squaring { Options, Point, square_up }
import ../checkers/rules { expect_rules }
import ./shapes { has_corners, retraced }

// Traces an outline that has no pins both ways around and from each point. Every tracing has to get
// this direction, and these corners to within 0.001.
pub fn expect_each_tracing(
  plan: [Point],
  options: Options,
  expected: [Point],
  direction: F64 = 0.0,
) {
  for start in 0..plan.size {
    for step in [1, -1] {
      traced = retraced(plan, start, step)
      squared = square_up(traced, options)
      expect_rules(traced, options, squared)
      expect squared.direction.is_near(direction, 1e-9)
      expect has_corners(squared.points(), expected, 0.001)
    }
  }
}
