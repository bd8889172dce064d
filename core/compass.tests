fn step_at(degrees: F64) -> Point {
  Point { x: degrees.to_radians().cos(), y: degrees.to_radians().sin() }
}

fn heading_at(degrees: F64, tolerance: F64, has_diagonals: Bool) -> Heading? {
  Compass { direction: 20.0, tolerance, has_diagonals }.heading_of(step_at(degrees))
}

test heading_at {
  29.9, 10.0, true   => 0
  30.1, 10.0, true   => none
  10.1, 10.0, true   => 0
  9.9, 10.0, true    => none
  108.0, 10.0, true  => 90
  -165.0, 10.0, true => 180
  -20.0, 10.0, true  => 315
  -20.0, 10.0, false => none
  43.0, 45.0, true   => 45
  43.0, 45.0, false  => 0
}

test "a heading's step points along it" {
  direction = each(-360.0, -135.0, -45.0, 0.0, 20.0, 45.0, 100.0)
  heading = 45 * each(0..8)
  step = Compass { direction, tolerance: 1.0, has_diagonals: true }.along(heading)
  expect step.distance_to(step_at(direction + F64(heading))) < 1e-14
}

test "a right angle is exact" {
  compass = Compass { direction: 90.0, tolerance: 1.0, has_diagonals: true }
  expect compass.along(0) == Point { x: 0.0, y: 1.0 }
  expect compass.along(90) == Point { x: -1.0, y: 0.0 }
}
