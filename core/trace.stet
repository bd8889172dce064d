// An outline's points in a standard order, so that the search for its corners doesn't depend on
// where the tracing began or which way it went.

import ./geometry { Point, Segment, turn }
import ./outline { Outline }
import ./way { Way }

// The points start at the leftmost, which is the outline's corner `origin`, and run around to the
// left. The methods take any position, and count on around the trace.
pub type Trace { points: List<Point>, origin: Size, way: Way }

// The edges from one position in a trace to a later one.
pub data Span { start: Int, end: Int }

pub fn Span.count(self) -> Int { @end - @start }

pub fn Trace.new(outline: Outline) -> Trace {
  origin = outline.corners.find_min_by(corner => (corner.at.x, corner.at.y)) else {
    panic("an outline has corners")
  }

  winding = turn(outline.point(origin - 1), outline.point(origin), outline.point(origin + 1))
  way = if winding == :left { Way.forward } else { Way.backward }
  points = List.filled_by(outline.edge_count(), i => outline.point(origin + i * way.step))
  Trace { points, origin, way }
}

pub fn Trace.size(self) -> Size { @points.size }

pub fn Trace.wrap(self, position: Int) -> Size { position.floor_mod(@points.size) }

pub fn Trace.point(self, position: Int) -> Point { @points[@wrap(position)] }

// Returns the outline's number for the corner at a position.
pub fn Trace.corner(self, position: Int) -> Size { @wrap(@origin + position * @way.step) }

// Returns the edge of a span that comes first in the outline's own order.
pub fn Trace.first_edge(self, span: Span) -> Size {
  @corner(if @way == :forward { span.start } else { span.end })
}

pub fn Trace.chord(self, span: Span) -> Segment {
  Segment { from: @point(span.start), to: @point(span.end) }
}

// Returns the position in a span, with its ends, whose point has the highest score.
pub fn Trace.best(self, span: Span, score: fn(Point) -> F64) -> Int {
  var best = span.start, highest = score(@point(span.start))
  for position in span.start + 1..=span.end {
    own = score(@point(position))
    if own > highest {
      best = position
      highest = own
    }
  }

  best
}

// Returns the position that's farthest from a span's chord, and `margin` or more from its ends.
pub fn Trace.farthest(self, span: Span, margin: Int = 1) -> Int {
  chord = @chord(span)
  @best(Span { start: span.start + margin, end: span.end - margin }, at => chord.distance_to(at))
}

// Returns how far a span strays from its chord.
pub fn Trace.stray(self, span: Span) -> F64 {
  if span.count() == 1 { 0.0 } else { @chord(span).distance_to(@point(@farthest(span))) }
}

// A line through a point. `along` has a length of 1.
pub data Course { through: Point, along: Point }

// Returns where two courses meet, which isn't finite if they're parallel.
pub fn Course.meet(self, other: Course) -> Point {
  across = other.along.turned_left()
  @through + @along * ((other.through - @through).dot(across) / @along.dot(across))
}

// Returns the line that fits a span's edges by least squares, pointing the way that the span runs.
// Unlike the chord, it hardly depends on just where the span ends.
pub fn Trace.course(self, span: Span) -> Course {
  edges = List.filled_by(span.count(), i => @chord(Span {
    start: span.start + i,
    end: span.start + i + 1,
  }))

  length = edges.sum(edge => edge.length())
  start = @point(span.start)

  var mean = Point { x: 0.0, y: 0.0 }, spread = Point { x: 0.0, y: 0.0 }
  for edge in edges {
    // Lengths are shares of the whole, so that their products stay in range.
    step = edge.step() / length
    middle = (edge.from - start) / length + step / 2.0
    mean += middle * step.length()
    spread += (doubled(middle) + doubled(step) / 12.0) * step.length()
  }

  spread -= doubled(mean)
  radians = spread.y.atan2(spread.x) / 2.0
  along = Point { x: radians.cos(), y: radians.sin() }
  is_forward = along.dot(@chord(span).step()) >= 0.0
  Course { through: start + mean * length, along: if is_forward { along } else { -along } }
}

// Doubles a step's angle and squares its length, so that opposite steps add up and don't cancel.
fn doubled(step: Point) -> Point {
  Point { x: step.x * step.x - step.y * step.y, y: 2.0 * step.x * step.y }
}
