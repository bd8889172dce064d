// Points and segments. The tests for turning and touching are exact for all finite coordinates,
// because squared outlines are full of the collinear points that rounded arithmetic gets wrong.

import big { Integer }

// A position, or the step from one position to another.
pub data Point { x: F64, y: F64 }

pub Point is vector

pub fn Point.dot(self, other: Point) -> F64 { @x * other.x + @y * other.y }

pub fn Point.length(self) -> F64 { @x.hypot(@y) }

pub fn Point.distance_to(self, other: Point) -> F64 { (other - self).length() }

// Scales a step that isn't zero to a length of 1.
pub fn Point.unit(self) -> Point { self / @length() }

pub fn Point.turned_left(self) -> Point { Point { x: -@y, y: @x } }

pub data Segment { from: Point, to: Point }

pub fn Segment.step(self) -> Point { @to - @from }

pub fn Segment.length(self) -> F64 { @step().length() }

// Returns the distance from a point to the nearest part of a segment, which must have a length.
pub fn Segment.distance_to(self, point: Point) -> F64 {
  along = @step().unit()
  if (point - @from).dot(along) <= 0.0 { return point.distance_to(@from) }
  if (point - @to).dot(along) >= 0.0 { return point.distance_to(@to) }
  (point - @from).dot(along.turned_left()).abs()
}

// Says whether a point is within a margin of a segment. The margin must be larger than rounding.
pub fn Segment.is_near(self, point: Point, margin: F64) -> Bool {
  // Most points are far from the segment's whole line, which shows without a square root.
  step = @step()
  doubt = 2.0 * margin * (step.x.abs() + step.y.abs()) + F64.smallest_normal()
  if (point - @from).dot(step.turned_left()).abs() > doubt { return false }
  @distance_to(point) <= margin
}

// Returns how much of a move is across a segment, which must have a length. Adding 0 turns a -0
// into 0, so that equal points give identical answers.
pub fn Segment.sideways(self, move: Point) -> F64 {
  (move + 0.0).dot((@step() + 0.0).unit().turned_left()).abs()
}

// Left is the turn from the x axis toward the y axis.
pub type Turn = left | straight | right

// Says which way a path from a to b turns to reach c.
pub fn turn(a: Point, b: Point, c: Point) -> Turn {
  // This is how points on a level or an upright line avoid the slow path.
  if (a.x == b.x or a.y == c.y) and (a.y == b.y or a.x == c.x) { return :straight }

  leftward = (b.x - a.x) * (c.y - a.y)
  rightward = (b.y - a.y) * (c.x - a.x)

  // Rounding can't cause a difference this large. The last term covers underflow, and after an
  // overflow neither comparison holds.
  doubt = 4.0 * F64.epsilon() * (leftward.abs() + rightward.abs()) + F64.smallest_normal()
  if leftward - rightward > doubt { return :left }
  if rightward - leftward > doubt { return :right }
  exact_turn(a, b, c)
}

fn exact_turn(a: Point, b: Point, c: Point) -> Turn {
  [ax, ay, bx, by, cx, cy] = scale_to_integers([a.x, a.y, b.x, b.y, c.x, c.y]) else {
    panic("each number is scaled")
  }

  order = bx.sub(ax).mul(cy.sub(ay)).compare(by.sub(ay).mul(cx.sub(ax)))
  if order > 0 { :left } else if order < 0 { :right } else { :straight }
}

// Multiplies the numbers by one power of two, which makes all of them whole.
fn scale_to_integers(numbers: [F64]) -> List<Integer> {
  lowest = numbers.map(number => number.frexp().1).min() else 0
  numbers.map(number => {
    (fraction, exponent) = number.frexp()
    digits = fraction.ldexp(53).to_int() else panic("coordinates are finite")
    Integer.from_int(digits).shl(exponent - lowest)
  })
}

// Says whether the path a, b, c runs back over itself at b.
pub fn doubles_back(a: Point, b: Point, c: Point) -> Bool {
  (a.x - b.x).sign() == (c.x - b.x).sign()
    and (a.y - b.y).sign() == (c.y - b.y).sign()
    and turn(a, b, c) == :straight
}

// Says whether the segments share a point, even if it's only an end.
pub fn Segment.touches(self, other: Segment) -> Bool {
  @bounds().overlaps(other.bounds()) and @reaches_line_of(other) and other.reaches_line_of(self)
}

pub proof fn touching_is_mutual(a: Segment, b: Segment) {
  claim if a.touches(b) returns forth and b.touches(a) returns back { forth == back }
}

fn Segment.reaches_line_of(self, other: Segment) -> Bool {
  start = turn(other.from, other.to, @from)
  start == :straight or start != turn(other.from, other.to, @to)
}

// A rectangle whose sides are parallel to the axes.
pub data Bounds { low: Point, high: Point }

pub fn Segment.bounds(self) -> Bounds {
  Bounds { low: @from, high: @from }.including(Bounds { low: @to, high: @to })
}

pub fn Bounds.including(self, other: Bounds) -> Bounds {
  Bounds {
    low: Point { x: min(@low.x, other.low.x), y: min(@low.y, other.low.y) },
    high: Point { x: max(@high.x, other.high.x), y: max(@high.y, other.high.y) },
  }
}

pub fn Bounds.widened(self, margin: F64) -> Bounds {
  outward = Point { x: margin, y: margin }
  Bounds { low: @low - outward, high: @high + outward }
}

// Bounds that aren't numbers overlap everything, so that they can't hide anything from a search.
pub fn Bounds.overlaps(self, other: Bounds) -> Bool {
  not (@low.x > other.high.x
    or other.low.x > @high.x
    or @low.y > other.high.y
    or other.low.y > @high.y)
}

// Equal points may differ in the sign of a zero, which changes neither a length nor a heading.
pub proof fn same_step(segment: Segment, to: Point) {
  require segment.to == to, segment.from.x.is_finite(), segment.from.y.is_finite()
  claim identical(segment.length(), segment.from.distance_to(to))
  claim identical(segment.step() + 0.0, to - segment.from + 0.0)
}
