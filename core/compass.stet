// The headings that edges are snapped to. All angles are in degrees, from the x axis toward y.

import ./geometry { Point }

// An angle from the main direction. Multiples of 90 are square, and the rest are diagonal.
pub type Heading = Int where 0 <= it < 360 and it % 45 == 0

pub fn is_square(heading: Heading) -> Bool { heading % 90 == 0 }

// `direction` is the outline's main direction, which is heading 0.
pub data Compass { direction: F64, tolerance: F64, has_diagonals: Bool }

// Adding 0 turns a -0 into 0, so that equal steps have equal angles.
pub fn angle_of(step: Point) -> F64 { (step.y + 0.0).atan2(step.x + 0.0).to_degrees() }

// Adds or takes away whole periods, to bring an angle within half a period of 0.
pub fn nearest_zero(angle: F64, period: F64) -> F64 { angle - period * (angle / period).round() }

// Returns the angle from a heading to a step, from -180 to 180.
pub fn Compass.deviation(self, step: Point, heading: Heading) -> F64 {
  nearest_zero(angle_of(step) - @direction - F64(heading), 360.0)
}

// Returns the heading that's nearest to a step, or none if even that is outside the tolerance.
pub fn Compass.heading_of(self, step: Point) -> Heading? {
  spacing = if @has_diagonals { 45 } else { 90 }
  heading = (whole_periods(angle_of(step) - @direction, spacing) * spacing).floor_mod(360)
  if @deviation(step, heading).abs() <= @tolerance { heading } else { none }
}

// Returns the step of length 1 along a heading. Right angles are turned by swapping coordinates, so
// that an outline whose direction is 0 gets edges that are exactly level and upright.
pub fn Compass.along(self, heading: Heading) -> Point {
  radians = nearest_zero(@direction, 90.0).to_radians()
  var step = Point { x: radians.cos(), y: radians.sin() }
  if not is_square(heading) { step = (step + step.turned_left()).unit() }

  right_angles = (whole_periods(@direction, 90) + heading / 90).floor_mod(4)
  for _ in 0..right_angles { step = step.turned_left() }
  step
}

fn whole_periods(angle: F64, period: Int) -> Int {
  (angle / F64(period)).round().to_int(-360, 360) else panic("angles are within a few turns of 0")
}
