// The choice of a direction doesn't cost a sketched room the merge of a slip in its front.

import random { Rng }
import squaring { Options, Point, square_up }
import ./checkers/direction_rules { expect_no_better_direction }
import ./support/draws { any_angle, between, pick }
import ./support/options { usual }
import ./support/shapes { points, retraced, rotated }

const rooms_per_seed = 20

// A room at any angle, traced any way. Its front rises by `front` besides its slip, and its back,
// which is its longest edge, rises by `back`. Both of its sides lean by `lean`.
fn room(edit rng: Rng, slip: Point, front: F64, back: F64 = 0.0, lean: F64 = 0.0) -> List<Point> {
  width = between(edit rng, 10.0, 30.0)
  foot = Point { x: width, y: front } * between(edit rng, 0.4, 0.6)
  plan = [foot, foot + slip]
    + points([(width, front + slip.y), (width + lean, 8.0 + back), (lean, 8), (0, 0)])
  step = pick(edit rng, [1, -1])
  retraced(rotated(plan, any_angle(edit rng)), rng.below(plan.size), step)
}

test "a tapered room with a slip in its front becomes a rectangle" (seed: Int) {
  var rng = random.new(seed)
  for _ in 0..rooms_per_seed {
    slip = Point { x: 0.0, y: between(edit rng, 0.02, 0.2) }
    taper = between(edit rng, -0.3, 0.3)
    squared = square_up(room(edit rng, slip, taper, back: -taper), usual)
    expect squared.corners.size == 4
    expect squared.edges.count(edge => edge.fate == :merged) == 1
    expect squared.edges.count(edge => edge.fate is :snapped(_)) == 5
  }
}

// These fronts only just fit, so the pull of the sides on the mean may decide whether a slip is
// merged. Many of the slips are near no heading, and so can't be snapped instead.
test "a slip that the longest edge's direction would merge isn't left for nothing" (seed: Int) {
  var rng = random.new(seed)
  for _ in 0..rooms_per_seed {
    slip = Point { x: between(edit rng, -0.15, 0.15), y: between(edit rng, 0.1, 0.25) }
    traced = room(edit rng, slip, between(edit rng, 0.2, 0.5), lean: between(edit rng, -0.4, 0.4))
    expect_no_better_direction(traced, usual, square_up(traced, usual))
  }
}
