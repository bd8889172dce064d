// Works out where each corner is, from the two sides that meet there.

part of draft

type Meeting = at(Point) | blocked(Obstacle)

// Returns where a corner between two sides is now. One that's blocked stays where it was traced.
pub fn Draft.corner(self, corner: Int) -> Point {
  if @meeting(corner) is :at(point) { point } else { @outline.point(corner) }
}

pub fn Draft.segment(self, side: Side) -> Segment {
  Segment { from: @corner(side.first), to: @corner(side.end()) }
}

fn Draft.meeting(self, corner: Int) -> Meeting {
  traced = @outline.point(corner)
  before = @side_at(corner - 1).line
  after = @side_at(corner).line
  if before is some(a) and after is some(b) and a.is_opposite(b) { return :blocked(:would_cross) }

  point = match (before, after) {
    _ if @passes_through(before, traced) and @passes_through(after, traced) => return :at(traced)
    _ if @outline.is_pinned(corner) => return :blocked(:pinned)
    (some(a), some(b)) => a.meet(b)
    (some(a), none) => a.reached_from(traced, @outline.edge(corner).step().unit())
    (none, some(b)) => b.reached_from(traced, @outline.edge(corner - 1).step().unit())
    (none, none) => traced
  }

  if not (traced.distance_to(point) <= @max_move) { return :blocked(:too_far) }

  // The point was placed on the snapped line, and rounding could have taken it off the other.
  if @keeps_line(corner - 1, point - traced) and @keeps_line(corner, point - traced) {
    :at(point)
  } else {
    :blocked(:would_distort)
  }
}

// Says whether an edge is snapped, or else stays on its line when one of its ends makes this move.
fn Draft.keeps_line(self, edge: Int, move: Point) -> Bool {
  if @side_at(edge).line is not none { return true }

  sideways = @outline.edge(edge).sideways(move)
  sideways <= @slack or sideways <= rounding * (move + 0.0).length()
}

fn Draft.passes_through(self, line: Line?, traced: Point) -> Bool {
  if line is some(snapped) { snapped.gap_from(traced).abs() <= @slack } else { true }
}
