// A plan that's traced around its pixels comes back as the plan.

import squaring { Options, square_up }
import ./checkers/rules { expect_rules }
import ./support/options { wobbly }
import ./support/shapes { around_pixels, has_corners, l_shape, rotated }

// The wobble in `wobbly` is two of these.
const pixel = 0.1

test "the steps between pixels don't pull the direction toward the page" {
  plan = rotated(l_shape(), 30.0)
  traced = around_pixels(plan, pixel)
  expect traced.size == 498

  squared = square_up(traced, wobbly)
  expect_rules(traced, wobbly, squared)
  expect has_corners(squared.points(), plan, 0.2)
  expect squared.stretches.map(stretch => stretch.fate is :snapped(_)) == [true; 6]
  expect squared.direction.is_near(30.0, 1.0)
}

test "an L gets its six corners and square walls, at every whole angle" {
  plan = rotated(l_shape(), F64(each(0..90)))
  squared = square_up(around_pixels(plan, pixel), wobbly)
  expect has_corners(squared.points(), plan, 0.2)

  var is_square = [false; 6]
  for i, heading in squared.headings() {
    if heading is some(0 | 90 | 180 | 270) { is_square[squared.edges[i].tidied_edge] = true }
  }

  expect is_square == [true; 6]
}
