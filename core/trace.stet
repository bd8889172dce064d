// An outline's points in a standard order, so that the search for its corners doesn't depend on
// where the tracing began or which way it went.

import ./geometry { Point, Segment, turn }
import ./outline { Outline }
import ./walls { Way }

// The points start at the leftmost, which is the outline's corner `origin`, and run around to the
// left. The methods take any position, and count on around the trace.
pub type Trace { points: List<Point>, origin: Size, way: Way }

// The edges from one position in a trace to a later one.
pub data Span { start: Int, end: Int }

pub fn Span.count(self) -> Int { @end - @start }

pub fn Trace.new(outline: Outline) -> Trace {
  origin = outline.corners.find_min_by(corner => (corner.at.x, corner.at.y)) else {
    panic("an outline has corners")
  }

  winding = turn(outline.point(origin - 1), outline.point(origin), outline.point(origin + 1))
  way = if winding == :left { Way.forward } else { Way.backward }
  points = List.filled_by(outline.edge_count(), i => outline.point(origin + i * way.step))
  Trace { points, origin, way }
}

pub fn Trace.size(self) -> Size { @points.size }

pub fn Trace.wrap(self, position: Int) -> Size { position.floor_mod(@points.size) }

pub fn Trace.point(self, position: Int) -> Point { @points[@wrap(position)] }

// Returns the outline's number for the corner at a position.
pub fn Trace.corner(self, position: Int) -> Size { @wrap(@origin + position * @way.step) }

// Returns the edge of a span that comes first in the outline's own order.
pub fn Trace.first_edge(self, span: Span) -> Size {
  @corner(if @way == :forward { span.start } else { span.end })
}

pub fn Trace.chord(self, span: Span) -> Segment {
  Segment { from: @point(span.start), to: @point(span.end) }
}

// Returns the position in a span, with its ends, whose point has the highest score.
pub fn Trace.best(self, span: Span, score: fn(Point) -> F64) -> Int {
  var best = span.start, highest = score(@point(span.start))
  for position in span.start + 1..=span.end {
    own = score(@point(position))
    if own > highest {
      best = position
      highest = own
    }
  }

  best
}

// Returns the position that's farthest from a span's chord, and `margin` or more from its ends.
pub fn Trace.farthest(self, span: Span, margin: Int = 1) -> Int {
  chord = @chord(span)
  @best(Span { start: span.start + margin, end: span.end - margin }, at => chord.distance_to(at))
}

// Returns how far a span strays from its chord.
pub fn Trace.stray(self, span: Span) -> F64 {
  if span.count() == 1 { 0.0 } else { @chord(span).distance_to(@point(@farthest(span))) }
}
