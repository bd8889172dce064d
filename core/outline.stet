// The caller's outline, once it's known to be a simple polygon.

part proofs/stretches

import ./geometry { Point, Segment }
import ./problem { Problem }
import ./ring { Ring, is_simple }

// Beyond this, the product of two lengths could overflow.
const max_coordinate = 1e150

// `source` is the caller's number for this corner, and for the edge that starts at it.
pub data TracedCorner { at: Point, source: Size, is_pinned: Bool, starts_stretch: Bool = false }

// Repeated points are left out, so every edge has a length. Edge i runs from corner i to the next.
// Once it's smoothed, an edge may stand for a stretch of the caller's. The methods take positions
// past the end, and count on around the outline.
pub type Outline {
  pub readonly corners: List<TracedCorner>,
  pub readonly traced: List<Point>,  // All of the caller's points.
} where corners.size >= 3
  claim every j in 0..@corners.size {
    every i in 0..j { @corners[i].source < @corners[j].source }
  }

pub fn Outline.new(points: [Point], pinned: [Int]) -> Outline fails Problem {
  claim if succeeds { result.is_taken_from(points) }
  claim if succeeds { result.is_simple() and result.has_no_stretch() }
  claim if succeeds { result.drops_only_repeats_of(points) }
  claim if succeeds {
    every pin in pinned {
      0 <= pin < points.size and is_pinned_at(result.corners, points[pin])
    }
  }

  if points.find_where(point => not is_in_range(point)) is some(i) { fail :bad_coordinate(i) }
  if pinned.first_where(pin => not (0 <= pin < points.size)) is some(pin) {
    fail :no_such_corner(pin)
  }

  // The last of several equal points is kept, since that's where the next real edge starts.
  var corners = List<TracedCorner>()
  for source, at in points {
    invariant every corner in corners { corner.source < source }
    invariant stand_for_repeats(corners, points)
    invariant every i in first_repeat(corners, corners.size)..source {
      points[i] == points[source % points.size]
    }

    if at != points[(source + 1) % points.size] {
      corners.push(TracedCorner { at, source, is_pinned: false })
    }
  }

  if corners.size < 3 { fail :too_few_corners }
  if Ring(corners.map(corner => corner.at)).find_any_clash() is some((first, second)) {
    fail :crosses_itself(corners[first].source, corners[second].source)
  }

  for pin in pinned {
    kept = corners.partition_point(corner => corner.source < pin) % corners.size
    corners[kept].is_pinned = true
    prove corners[kept].at == points[pin]
  }

  outline = Outline { corners, traced: points }
  proof repeats_have_no_length(outline, points)
  outline
}

// Says whether the edges between two corners have no pin among them, and stay near their chord.
// That's measured from both ends, so that rounding is the same whichever way they were traced.
pub fn Outline.can_smooth(self, start: Int, end: Int, wobble: F64) -> Bool {
  claim if result and @is_taken_from(@traced) { @is_smooth(start, end, wobble) }

  chord = Segment { from: @point(start), to: @point(end) }
  reversed = Segment { from: chord.to, to: chord.from }
  (every corner in start + 1..end { not @is_pinned(corner) })
    and @traced_between(start, end)
      .all(point => chord.distance_to(point) <= wobble and reversed.distance_to(point) <= wobble)
}

// Returns the outline through just these corners, with a stretch wherever some are left out.
pub fn Outline.keeping(self, kept: [Size]) -> Outline {
  proved require @can_keep(kept)
  claim result.is_kept_from(self, kept)

  corners = List.filled_by(kept.size, k => {
    starts_stretch = kept[(k + 1) % kept.size] != @wrap(kept[k] + 1)
    TracedCorner { ..@corners[kept[k]], starts_stretch }
  })

  Outline { corners, traced: @traced }
}

fn is_in_range(point: Point) -> Bool {
  point.x.abs() <= max_coordinate and point.y.abs() <= max_coordinate
}

pub spec fn Outline.is_simple(self) -> Bool { is_simple(@corners.map(corner => corner.at)) }

pub spec fn Outline.is_taken_from(self, points: [Point]) -> Bool {
  identical(@traced, points) and every corner in @corners {
    corner.source < points.size
      and identical(corner.at, points[corner.source])
      and is_in_range(corner.at)
  }
}

// Says that each edge ends where the caller's did, and that the edges left out had no length, apart
// from those in stretches.
pub spec fn Outline.drops_only_repeats_of(self, points: [Point]) -> Bool {
  every source in 0..points.size { @is_in_stretch(source) or @follows_edge(points, source) }
}

spec fn Outline.follows_edge(self, points: [Point], source: Size) -> Bool {
  require source < points.size

  to = points[(source + 1) % points.size]
  if @find_edge(source) is some(edge) { @point(edge + 1) == to } else { points[source] == to }
}

pub spec fn is_pinned_at(corners: [TracedCorner], point: Point) -> Bool {
  any corner in corners { corner.is_pinned and corner.at == point }
}

// Says that each corner equals all the points between it and the corner before.
spec fn stand_for_repeats(corners: [TracedCorner], points: [Point]) -> Bool {
  every k, corner in corners {
    every i, point in points {
      if first_repeat(corners, k) <= i <= corner.source { point == corner.at }
    }
  }
}

// This is much quicker to prove away from the loops that make an outline.
proof fn repeats_have_no_length(outline: Outline, points: [Point]) {
  spec corners = outline.corners

  require stand_for_repeats(corners, points),
    every corner in corners { corner.source < points.size }
  require every i in first_repeat(corners, corners.size)..points.size { points[i] == points[0] }

  claim every source in 0..points.size { outline.follows_edge(points, source) }
}

spec fn first_repeat(corners: [TracedCorner], k: Int) -> Int {
  if corners.get(k - 1) is some(before) { before.source + 1 } else { 0 }
}

// Finds the edge that starts with this one of the caller's. Returns none if the caller's edge had
// no length, or is in a stretch and isn't its first.
pub fn Outline.find_edge(self, source: Size) -> Size? {
  edge = @corners.partition_point(corner => corner.source < source)
  if @corners.get(edge)?.source == source { edge } else { none }
}

pub fn Outline.edge_count(self) -> Size { @corners.size }

pub fn Outline.wrap(self, position: Int) -> Size { position.floor_mod(@corners.size) }

pub fn Outline.point(self, corner: Int) -> Point { @corners[@wrap(corner)].at }

pub fn Outline.is_pinned(self, corner: Int) -> Bool { @corners[@wrap(corner)].is_pinned }

pub fn Outline.edge(self, edge: Int) -> Segment {
  Segment { from: @point(edge), to: @point(edge + 1) }
}

// Counts the caller's edges that an edge stands for.
pub fn Outline.source_count(self, edge: Int) -> Size {
  if @is_stretch(edge) { (@source(edge + 1) - @source(edge)).floor_mod(@traced.size) } else { 1 }
}

// Returns the points that smoothing dropped from an edge, in order.
pub fn Outline.dropped(self, edge: Int) -> List<Point> {
  if @is_stretch(edge) { @traced_between(edge, edge + 1) } else { [] }
}

pub fn Outline.is_stretch(self, edge: Int) -> Bool { @corners[@wrap(edge)].starts_stretch }

pub fn Outline.source(self, corner: Int) -> Size { @corners[@wrap(corner)].source }

// Returns the caller's points that come after one corner and before another.
fn Outline.traced_between(self, start: Int, end: Int) -> List<Point> {
  (first, last) = (@source(start), @source(end))
  if first < last { @traced[first + 1..last] } else { @traced[first + 1..] + @traced[..last] }
}
