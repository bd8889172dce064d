// Checks the obstacle that's given for each snap. An answer doesn't say where an edge's neighbors
// lay when it was tried, so this asks that the obstacle fits one of the places where they could
// have.

import squaring { GivenUp, Heading, Options, Point, Squared }
import ./pieces { piece_at, pieces_of }
import ./plane { cross, distance, dot, step_at }

data Case { traced: [Point], options: Options, squared: Squared, rounding: F64 }

// The levels, measured across an edge's heading, that one of its ends could reach.
data Reach { low: F64, high: F64 }

// One end of an edge that was given up, and the tidied edge that it meets there.
data End { at: Point, neighbor: Size }

pub fn expect_obstacles(traced: [Point], options: Options, squared: Squared, rounding: F64) {
  case = Case { traced, options, squared, rounding }
  for snap in squared.given_up() { case.expect_obstacle(snap) }
}

fn Case.expect_obstacle(self, snap: GivenUp) {
  own = @squared.edges[snap.edge].tidied_edge
  ends = [
    End { at: @point(snap.edge), neighbor: @wrap(own - 1) },
    End {
      at: @point(snap.edge + piece_at(@squared, snap.edge).edge_count),
      neighbor: @wrap(own + 1),
    },
  ]

  // Whatever rounding leaves in doubt is allowed.
  generous = ends.map(end => @reaches(end, snap.heading, 1.0))
  strict = ends.map(end => @reaches(end, snap.heading, -1.0))
  with_pins = List.filled_by(2, i => {
    level = cross(@along(snap.heading), ends[i].at)
    if @is_pinned(ends[i].at) { [around(level, @rounding)] } else { generous[i] }
  })

  match snap.obstacle {
    :pinned => {
      wall = @corners_of_wall(snap)
      rise = cross(@along(snap.heading), ends[1].at - ends[0].at).abs()
      could_fit = if wall.size == 2 {
        overlaps(generous).has(true)
      } else {
        rise <= 2.0 * @options.max_move + @rounding
      }

      expect wall.count(corner => @is_pinned(corner)) >= if could_fit { 1 } else { 2 }
    }
    :too_far => {
      // The points that smoothing dropped have to stay in reach too, which isn't worked out here.
      is_by_stretch = @squared.edges.any(edge => {
        edge.fate == :smoothed and [own, ends[0].neighbor, ends[1].neighbor].has(edge.tidied_edge)
      })

      expect overlaps(strict).has(false) or is_by_stretch
      expect not ends.all(end => @is_pinned(end.at))
    }
    :would_cross | :would_distort => expect overlaps(with_pins).has(true)
  }
}

// Returns the corners of the longest wall that an edge could have been tried in.
fn Case.corners_of_wall(self, snap: GivenUp) -> List<Point> {
  var start = Int(snap.edge), end = snap.edge + 1
  while end - start < @traced.size and @suits(start - 1, snap.heading) { start -= 1 }
  while end - start < @traced.size and @suits(end, snap.heading) { end += 1 }
  List.filled_by(end - start + 1, i => @point(start + i))
}

// Says whether a traced edge or its stretch is near this heading, or is short enough to be a jog.
fn Case.suits(self, edge: Int, heading: Heading) -> Bool {
  piece = piece_at(@squared, edge.floor_mod(@traced.size))
  if distance(@point(piece.first_edge), @point(piece.first_edge + piece.edge_count))
      <= (@options.max_jog else @options.max_move) {
    return true
  }

  match piece.fate {
    :snapped(own) | :given_up(own, _) => own == heading
    :merged | :smoothed | :outside_tolerance => false
  }
}

// Says, for each pair of the two ends' reaches, whether they have a level in common.
fn overlaps(reaches: [List<Reach>]) -> List<Bool> {
  reaches[0].flat_map(a => reaches[1].map(b => max(a.low, b.low) <= min(a.high, b.high)))
}

fn around(level: F64, radius: F64) -> Reach { Reach { low: level - radius, high: level + radius } }

// Returns what an end could reach without a pin, for each place where its neighbor may have been.
// Rounding is added to each reach if `doubt` is 1, and taken away if it's -1.
fn Case.reaches(self, end: End, heading: Heading, doubt: F64) -> List<Reach> {
  along = @along(heading)
  limit = @options.max_move + doubt * @rounding
  steps = @traced_steps(end.neighbor)
  var lines: List<(Point, Point)> = [(end.at, steps[0] / distance(steps[0], steps[0] * 0.0))]

  if @heading(end.neighbor) is some(snapped) {
    // A neighbor that was joined or aligned has had other places, which may have left any room.
    if steps.size > 1
        or snapped % 180 == heading % 180
        or is_aligned(@squared, end.neighbor, snapped, @rounding) {
      return [around(cross(along, end.at), limit), Reach { low: 1.0, high: -1.0 }]
    }

    lines.push((@corner(end.neighbor), @along(snapped)))
  }

  lines.map(((through, course)) => {
    foot = through + course * dot(end.at - through, course)
    gap = distance(foot, end.at)
    slide = if gap < limit { limit * (gap / limit).acos().sin() } else { 0.0 }
    rise = cross(along, course).abs() + doubt * 1e-12
    around(cross(along, foot), slide * rise + doubt * @rounding)
  })
}

// Returns the steps of the edges and stretches that are part of a tidied one, and have a length.
fn Case.traced_steps(self, tidied_edge: Size) -> List<Point> {
  pieces_of(@squared)
    .filter(piece => @squared.edges[piece.first_edge].tidied_edge == tidied_edge)
    .map(piece => @point(piece.first_edge + piece.edge_count) - @point(piece.first_edge))
    .filter(step => step != step * 0.0)
}

fn Case.heading(self, tidied_edge: Size) -> Heading? {
  for i, heading in @squared.headings() {
    if @squared.edges[i].tidied_edge == tidied_edge and heading is not none { return heading }
  }

  none
}

// Says whether a snapped wall shares its line with another.
pub fn is_aligned(squared: Squared, tidied_edge: Size, heading: Heading, rounding: F64) -> Bool {
  along = step_at(squared.direction + F64(heading))
  start = squared.corners[tidied_edge].at
  pieces_of(squared).any(piece => {
    edge = squared.edges[piece.first_edge]
    edge.tidied_edge != tidied_edge
      and piece.fate is :snapped(other)
      and other % 180 == heading % 180
      and cross(along, squared.corners[edge.tidied_edge].at - start).abs() <= rounding
  })
}

fn Case.is_pinned(self, point: Point) -> Bool { @options.pinned.any(pin => @traced[pin] == point) }

fn Case.along(self, heading: Heading) -> Point { step_at(@squared.direction + F64(heading)) }

fn Case.point(self, i: Int) -> Point { @traced[i.floor_mod(@traced.size)] }

fn Case.corner(self, i: Int) -> Point { @squared.corners[@wrap(i)].at }

fn Case.wrap(self, i: Int) -> Size { i.floor_mod(@squared.corners.size) }
