import ../tests/support/options { level_compass }
import ../tests/support/shapes { points, rectangle, rotated }

fn direction_of(traced: [Point], tolerance: F64 = 10.0) -> F64 {
  mean_direction(Outline(traced, []), tolerance, true)
}

test "a rectangle's direction is found at any angle and tolerance" {
  degrees = each(-44.0, -10.0, 0.0, 30.0, 44.0)
  traced = rotated(rectangle(), degrees + each(0.0, 90.0, 180.0))
  expect direction_of(traced, each(0.0, 10.0, 45.0)).is_near(degrees, 1e-9)
}

test "edges on both sides of 45 degrees count together" {
  steps = points([(3, 2.9), (2.9, 3), (6, 1)])
  expect busiest_angle(steps, 5.0).abs().is_near(44.0, 0.1)
}

test "a long slanted edge doesn't pull the direction" {
  expect direction_of(points([(0, 0), (10, 0), (10, 3), (0, 8)])) == 0.0
}

test "the wobbles in a wall cancel" {
  traced = points([(0, 0), (2, 0.3), (10, 0), (10, 6), (0, 6)])
  expect direction_of(traced).is_near(0.0, 1e-12)
}

test "a cut corner doesn't pull the direction" {
  expect direction_of(points([(0, 0), (10, 0), (10, 3.5), (7, 6), (0, 6)])) == 0.0
}

test "an edge that comes within the tolerance as the estimate turns is counted" {
  // The estimate starts at 0. The second edge is 18 degrees from square, and the third is 23.
  traced = points([(0, 0), (20, 0), (17, 9), (10, 6), (0, 15)])
  expect direction_of(traced, 20.0).is_near(6.0.atan2(51.0).to_degrees(), 1e-9)
}

test "the other directions are the median square wall's and the longest held wall's" {
  // The long diagonal would be the median if it counted.
  outline = Outline(points([(0, 0), (4, 0.1), (24, 22), (23.9, 25), (-5, 12)]), [0, 1, 2, 3])
  survey = Survey(outline, level_compass, 0.0)
  directions = other_directions(survey)
  expect directions[0].is_near(0.1.atan2(4.0).to_degrees(), 1e-9)
  expect directions[1].is_near(21.9.atan2(20.0).to_degrees() - 45.0, 1e-9)
}
