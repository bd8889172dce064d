import ../shapes { points, rectangle, rotated }

fn direction_of(traced: [Point], tolerance: F64 = 10.0) -> F64 {
  mean_direction(Outline(traced, []), tolerance, true)
}

test "a rectangle's direction is found at any angle and tolerance" {
  degrees = each(-44.0, -10.0, 0.0, 30.0, 44.0)
  traced = rotated(rectangle(), degrees + each(0.0, 90.0, 180.0))
  expect direction_of(traced, each(0.0, 10.0, 45.0)).is_near(degrees, 1e-9)
}

test "edges on both sides of 45 degrees count together" {
  steps = points([(3, 2.9), (2.9, 3), (6, 1)])
  expect busiest_angle(steps, 5.0).abs().is_near(44.0, 0.1)
}

test "a long slanted edge doesn't pull the direction" {
  expect direction_of(points([(0, 0), (10, 0), (10, 3), (0, 8)])) == 0.0
}

test "the wobbles in a wall cancel" {
  traced = points([(0, 0), (2, 0.3), (10, 0), (10, 6), (0, 6)])
  expect direction_of(traced).is_near(0.0, 1e-12)
}
