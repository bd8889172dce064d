// Giving up every snap would keep all the rules, so this checks that the work gets done.

import random
import squaring { Options, Point, square_up }
import ./support/draws { any_angle, shaken }
import ./support/options { usual }
import ./support/shapes { points, rotated }

// It has a porch, a cut corner and a wing.
fn house() -> List<Point> {
  points([
    (0, 0),
    (5, 0),
    (5, -2),
    (8, -2),
    (8, 0),
    (14, 0),
    (14, 6),
    (11, 9),
    (6, 9),
    (6, 5),
    (0, 5),
  ])
}

test "a shakily traced house is recovered" (seed: Int) {
  var rng = random.new(seed), traced = List<Point>()
  plan = rotated(house(), any_angle(edit rng))
  for i, corner in plan {
    step = plan[(i + 1) % plan.size] - corner
    parts = rng.between(1, max(1, (step.length() / 1.5).to_int_clamped()))
    for part in 0..parts {
      traced.push(shaken(edit rng, corner + step * (F64(part) / F64(parts)), -0.07, 0.07))
    }
  }

  squared = square_up(traced, usual)
  expect squared.headings().all(heading => heading is not none)

  tidied = squared.points()
  expect tidied.size == plan.size
  for i, corner in tidied { expect corner.distance_to(plan[i]) < 0.3 }

  // The front is in line on each side of the porch.
  expect (tidied[1] - tidied[0]).turned_left().dot(tidied[5] - tidied[0]).abs() < 1e-9
}
