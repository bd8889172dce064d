// An outline that's being tidied. It's a ring of sides, and each of its corners is worked out from
// the two sides that meet there.

import ./geometry { Point, Segment, Turn, turn }
import ./line { Line }
import ./outline { Outline }
import ./ring { Link, Ring }

// A side has to keep this much of its traced length, or snapping would leave slivers.
const min_share_kept = 0.25

// What stands in the way of a snap.
pub type Obstacle =
  | too_far        // A corner would move farther than the limit.
  | pinned         // A pinned corner would move.
  | would_cross    // The outline would cross or touch itself.
  | would_distort  // An edge would be reversed, squeezed to a sliver or drawn out to a spike.

// An edge of the tidied outline, which stands for `count` traced edges. One that has no line is a
// single edge that isn't snapped. It stays on the line where it was traced.
pub data Side { first: Size, count: Size, line: Line? }

pub fn Side.end(self) -> Int { @first + @count }

type Meeting = at(Point) | blocked(Obstacle)

pub type Draft {
  pub readonly outline: Outline,
  pub readonly max_move: F64,
  pub readonly slack: F64,  // A point this near to a line is on it, as far as rounding can tell.
  winding: Turn,            // Which way around the traced outline runs.
  sides: List<Side>,        // The side that each traced edge belongs to.
  ring: Ring,               // Each side's segment, in the slot of its first edge.
}
  claim @sides.size == @outline.corners.size

pub fn Draft.new(outline: Outline, max_move: F64) -> Draft {
  points = outline.corners.map(corner => corner.at)
  largest = points.map(point => point.length()).max() else 0.0
  sides = List.filled_by(points.size, traced_side)

  ring = Ring(points)
  leftmost = ring.leftmost_slot()
  winding = turn(outline.point(leftmost - 1), outline.point(leftmost), outline.point(leftmost + 1))
  Draft { outline, max_move, slack: 32.0 * F64.epsilon() * largest, winding, sides, ring }
}

fn traced_side(edge: Size) -> Side { Side { first: edge, count: 1, line: none } }

pub fn Draft.side_at(self, edge: Int) -> Side { @sides[@outline.wrap(edge)] }

// Returns the sides in order of their first edges.
pub fn Draft.all_sides(self) -> List<Side> {
  claim every side in result {
    side.first < @sides.size and identical(@sides[side.first], side)
  }

  claim every j in 0..result.size {
    every i in 0..j { result[i].first < result[j].first }
  }

  var all = List<Side>()
  for edge, side in @sides {
    if side.first == edge { all.push(side) }
  }

  all
}

// Returns where a corner between two sides is now. One that's blocked stays where it was traced.
pub fn Draft.corner(self, corner: Int) -> Point {
  if @meeting(corner) is :at(point) { point } else { @outline.point(corner) }
}

pub fn Draft.segment(self, side: Side) -> Segment {
  Segment { from: @corner(side.first), to: @corner(side.end()) }
}

pub fn Draft.traced_segment(self, side: Side) -> Segment {
  Segment { from: @outline.point(side.first), to: @outline.point(side.end()) }
}

fn Draft.meeting(self, corner: Int) -> Meeting {
  traced = @outline.point(corner)
  before = @side_at(corner - 1).line
  after = @side_at(corner).line
  if before is some(a) and after is some(b) and a.is_opposite(b) { return :blocked(:would_cross) }

  point = match (before, after) {
    _ if @passes_through(before, traced) and @passes_through(after, traced) => return :at(traced)
    _ if @outline.is_pinned(corner) => return :blocked(:pinned)
    (some(a), some(b)) => a.meet(b)
    (some(a), none) => a.reached_from(traced, @outline.edge(corner).step().unit())
    (none, some(b)) => b.reached_from(traced, @outline.edge(corner - 1).step().unit())
    (none, none) => traced
  }

  if traced.distance_to(point) <= @max_move { :at(point) } else { :blocked(:too_far) }
}

fn Draft.passes_through(self, line: Line?, traced: Point) -> Bool {
  if line is some(snapped) { snapped.gap_from(traced).abs() <= @slack } else { true }
}

// Puts a side in place of the whole sides that it covers. If that breaks a rule, it leaves the
// draft as it was and returns the obstacle.
pub fn Draft.try_side(edit self, side: Side) -> Obstacle? {
  replaced = @sides_under(side)
  @put([side])

  obstacle = try @obstacle_around(side)
  @put(replaced)
  obstacle
}

// Puts in sides that don't overlap all at once, and then takes some out again until the rules hold.
// This gets past obstacles that stop each side by itself, as with the two walls of a narrow
// passage. No side may have been snapped yet.
pub fn Draft.try_together(edit self, sides: [Side]) {
  for side in sides { @put([side]) }

  var unchecked = @all_sides().map(side => Int(side.first))
  while unchecked.pop() is some(edge) {
    side = @side_at(edge)
    if @obstacle_to(side) is none { continue }

    culprit = @suspects(side).min_by(suspect => @traced_segment(suspect).length()) else {
      panic("sides that are as they were traced keep the rules")
    }

    @release(culprit)
    for changed in culprit.first - 1..=culprit.end() { unchecked.push(changed) }
    unchecked.push(edge)
  }

  if @is_inside_out() {
    for side in sides { @release(side) }
  }
}

// Returns the snapped sides that are most likely to be why this one breaks a rule.
fn Draft.suspects(self, side: Side) -> List<Side> {
  for corner in [Int(side.first), side.end()] {
    if @meeting(corner) is :blocked(_) {
      return only_snapped([@side_at(corner - 1), @side_at(corner)])
    }
  }

  other = @ring.find_clash(side.first) else return only_snapped(@with_neighbors(side))
  @movers_of(side) + @movers_of(@side_at(other))
}

// A side that isn't snapped only moves when its neighbors drag its ends along.
fn Draft.movers_of(self, side: Side) -> List<Side> {
  if side.line is none { only_snapped(@with_neighbors(side)) } else { [side] }
}

fn only_snapped(sides: [Side]) -> List<Side> { sides.filter(side => side.line is not none) }

// Puts a side's edges back as they were traced.
fn Draft.release(edit self, side: Side) {
  @put(List.filled_by(side.count, i => traced_side(@outline.wrap(side.first + i))))
}

fn Draft.obstacle_around(self, side: Side) -> Obstacle? {
  for affected in @with_neighbors(side) {
    if @obstacle_to(affected) is some(obstacle) { return obstacle }
  }

  if @is_inside_out() { :would_cross } else { none }
}

fn Draft.with_neighbors(self, side: Side) -> [Side; 3] {
  [side, @side_at(side.first - 1), @side_at(side.end())]
}

fn Draft.sides_under(self, side: Side) -> List<Side> {
  var under = List<Side>(), covered = 0
  while covered < side.count {
    next = @side_at(side.first + covered)
    under.push(next)
    covered += next.count
  }

  under
}

// Sets a run of consecutive sides, without asking whether they keep the rules.
fn Draft.put(edit self, run: [Side]) {
  require run.size > 0

  for side in run {
    for edge in side.first..side.end() {
      @sides[@outline.wrap(edge)] = side
      if edge > side.first { @ring.set(@outline.wrap(edge), none) }
    }
  }

  for side in run { @redraw(side) }
  @redraw(@side_at(run[0].first - 1))
  @redraw(@side_at(run[run.size - 1].end()))
}

fn Draft.redraw(edit self, side: Side) {
  link = Link { segment: @segment(side), next: @outline.wrap(side.end()) }
  @ring.set(side.first, link)
}

fn Draft.obstacle_to(self, side: Side) -> Obstacle? {
  if @meeting(side.first) is :blocked(obstacle) { return obstacle }
  if @meeting(side.end()) is :blocked(obstacle) { return obstacle }
  if @is_squeezed(side) { return :would_distort }
  if @is_drawn_out(side.first) or @is_drawn_out(side.end()) { return :would_distort }
  if @strands_a_corner(side) { return :too_far }
  if @ring.find_clash(side.first) is not none { return :would_cross }
  none
}

fn Draft.is_squeezed(self, side: Side) -> Bool {
  traced = @traced_segment(side).step()
  along = side.line?.along else traced.unit()
  length = @segment(side).step().dot(along)
  not (length > 0.0 and length >= min_share_kept * traced.dot(along))
}

// Sides that are nearly parallel can meet a long way off, and a generous limit wouldn't stop that.
fn Draft.is_drawn_out(self, corner: Int) -> Bool {
  before = @traced_segment(@side_at(corner - 1))
  after = @traced_segment(@side_at(corner))
  @corner(corner).distance_to(@outline.point(corner)) > max(before.length(), after.length())
}

// Says whether a corner that this side drops is too far from it.
fn Draft.strands_a_corner(self, side: Side) -> Bool {
  segment = @segment(side)
  for corner in side.first + 1..side.end() {
    if not (segment.distance_to(@outline.point(corner)) <= @max_move) { return true }
  }

  false
}

// Says whether the outline now runs the other way around. One side of a thin outline can jump right
// over the other, and leave no crossing to show for it.
fn Draft.is_inside_out(self) -> Bool {
  // A simple polygon is convex at its leftmost corner.
  side = @side_at(@ring.leftmost_slot())
  before = @side_at(side.first - 1)
  turn(@corner(before.first), @corner(side.first), @corner(side.end())) != @winding
}
