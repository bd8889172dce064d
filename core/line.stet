// The lines that snapped edges lie on, and where they meet their neighbors.

import ./compass { Compass, Heading, is_square }
import ./geometry { Point }

// `along` is the heading's step of length 1, and `offset` is the distance to the left of the
// origin.
pub data Line { heading: Heading, along: Point, offset: F64 }

pub fn Line.new(compass: Compass, heading: Heading, offset: F64) -> Line {
  Line { heading, along: compass.along(heading), offset }
}

pub fn Line.across(self) -> Point { @along.turned_left() }

// Returns how far the line is to the left of a point.
pub fn Line.gap_from(self, point: Point) -> F64 { @offset - @across().dot(point) }

pub fn Line.is_opposite(self, other: Line) -> Bool { (@heading - other.heading).abs() == 180 }

// Returns where two lines meet, which isn't finite if they're parallel.
pub fn Line.meet(self, other: Line) -> Point {
  // The answer is placed on a square line if there is one, since that can be done exactly.
  (base, cut) = if is_square(@heading) { (self, other) } else { (other, self) }
  shortfall = cut.offset - base.offset * base.across().dot(cut.across())
  base.point_at(shortfall / base.along.dot(cut.across()))
}

// Returns where a point reaches the line if it slides along `course`, forward or back.
pub fn Line.reached_from(self, point: Point, course: Point) -> Point {
  slide = @gap_from(point) / @across().dot(course)
  @point_at(@along.dot(point) + slide * @along.dot(course))
}

// Adding 0 turns a -0 into 0.
fn Line.point_at(self, distance: F64) -> Point { @across() * @offset + @along * distance + 0.0 }
