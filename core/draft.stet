// An outline that's being tidied. It's a ring of sides, and each of its corners is worked out from
// the two sides that meet there.

part proofs/tiling, proofs/drawing

import ./geometry { Point, Segment, Turn, turn }
import ./line { Line }
import ./outline { Outline }
import ./ring {
  Link, Ring, clash_in, clashing_bounds_overlap, edge_of, edges_clash, is_clear, is_clear_at,
  is_simple, stays_clear,
}

// A side has to keep this much of its traced length, or snapping would leave slivers.
const min_share_kept = 0.25

// An error up to this share of a length is put down to rounding.
const rounding = 32.0 * F64.epsilon()

// A corner this many slacks from an edge is as good as on it, since each of them may have drifted.
const slacks_to_touch = 4.0

// What stands in the way of a snap.
pub type Obstacle =
  | too_far        // A corner would move farther than the limit.
  | pinned         // A pinned corner would move, or leaves no room within the limit.
  | would_cross    // The outline would cross or touch itself.
  | would_distort  // An edge would be reversed, squeezed to a sliver or drawn out to a spike.

// An edge of the tidied outline, which stands for `count` traced edges. One that has no line isn't
// snapped, and stays on the line through its traced ends. It's a single edge, except in smoothing.
pub data Side { first: Size, count: Size, line: Line? }

pub fn Side.end(self) -> Int { @first + @count }

fn Side.is_changed(self) -> Bool { @count > 1 or @line is not none }

type Meeting = at(Point) | blocked(Obstacle)

pub type Draft {
  pub readonly outline: Outline,
  pub readonly max_move: F64,
  pub readonly slack: F64,  // A point this near to a line is on it, as far as rounding can tell.
  winding: Turn,  // Which way around the traced outline runs.
  pub readonly sides: List<Side>,  // The side that each traced edge belongs to.
  ring: Ring,  // Each side's segment, in the slot of its first edge.
}
  claim @sides.size == @outline.corners.size and @ring.links.size == @sides.size
  claim any far in @outline.corners { identical(@slack, rounding * far.at.length()) }

// This holds between calls of the public methods.
pub spec fn Draft.is_valid(self) -> Bool { @is_drawn() and is_clear(@ring.links) }

spec fn Draft.has_terms_of(self, other: Draft) -> Bool {
  identical(@outline, other.outline)
    and identical(@max_move, other.max_move)
    and identical(@slack, other.slack)
}

pub fn Draft.new(outline: Outline, max_move: F64) -> Draft {
  claim if outline.is_simple() { result.is_valid() }
  claim every side in result.sides { side.is_traced() }

  points = outline.corners.map(corner => corner.at)
  largest = points.map(point => point.length()).max() else 0.0
  sides = List.filled_by(points.size, traced_side)

  ring = Ring(points)
  leftmost = ring.leftmost_slot()
  winding = turn(outline.point(leftmost - 1), outline.point(leftmost), outline.point(leftmost + 1))
  Draft { outline, max_move, slack: rounding * largest, winding, sides, ring }
}

// How far rounding may leave a line or a corner from where it was wanted. It may have been placed a
// slack away, and then rounded by another.
pub fn Draft.drift(self) -> F64 { 2.0 * @slack }

pub fn traced_side(edge: Size) -> Side { Side { first: edge, count: 1, line: none } }

pub spec fn Side.is_traced(self) -> Bool { @count == 1 and @line is none }

pub fn Draft.side_at(self, edge: Int) -> Side { @sides[@outline.wrap(edge)] }

// Returns the sides in order of their first edges.
pub fn Draft.all_sides(self) -> List<Side> {
  claim @is_listed_by(result)

  var all = List<Side>()
  for edge, side in @sides {
    if side.first == edge { all.push(side) }
  }

  all
}

pub spec fn Draft.is_listed_by(self, all: [Side]) -> Bool {
  (every side in all {
    side.first < @sides.size and identical(@sides[side.first], side)
  })
    and (every edge, side in @sides {
      side.first != edge or any found in all { found.first == edge }
    })
    and every j in 0..all.size {
      every i in 0..j { all[i].first < all[j].first }
    }
}

// Returns where a corner between two sides is now. One that's blocked stays where it was traced.
pub fn Draft.corner(self, corner: Int) -> Point {
  if @meeting(corner) is :at(point) { point } else { @outline.point(corner) }
}

pub fn Draft.segment(self, side: Side) -> Segment {
  Segment { from: @corner(side.first), to: @corner(side.end()) }
}

pub fn Draft.traced_segment(self, side: Side) -> Segment {
  Segment { from: @outline.point(side.first), to: @outline.point(side.end()) }
}

fn Draft.meeting(self, corner: Int) -> Meeting {
  traced = @outline.point(corner)
  before = @side_at(corner - 1).line
  after = @side_at(corner).line
  if before is some(a) and after is some(b) and a.is_opposite(b) { return :blocked(:would_cross) }

  point = match (before, after) {
    _ if @passes_through(before, traced) and @passes_through(after, traced) => return :at(traced)
    _ if @outline.is_pinned(corner) => return :blocked(:pinned)
    (some(a), some(b)) => a.meet(b)
    (some(a), none) => a.reached_from(traced, @outline.edge(corner).step().unit())
    (none, some(b)) => b.reached_from(traced, @outline.edge(corner - 1).step().unit())
    (none, none) => traced
  }

  if not (traced.distance_to(point) <= @max_move) { return :blocked(:too_far) }

  // The point was placed on the snapped line, and rounding could have taken it off the other.
  if @keeps_line(corner - 1, point - traced) and @keeps_line(corner, point - traced) {
    :at(point)
  } else {
    :blocked(:would_distort)
  }
}

// Says whether an edge is snapped, or else stays on its line when one of its ends makes this move.
fn Draft.keeps_line(self, edge: Int, move: Point) -> Bool {
  if @side_at(edge).line is not none { return true }

  sideways = @outline.edge(edge).sideways(move)
  sideways <= @slack or sideways <= rounding * (move + 0.0).length()
}

fn Draft.passes_through(self, line: Line?, traced: Point) -> Bool {
  if line is some(snapped) { snapped.gap_from(traced).abs() <= @slack } else { true }
}

// Puts a side in place of the whole sides that it covers. If that breaks a rule, it leaves the
// draft as it was and returns the obstacle.
pub fn Draft.try_side(edit self, side: Side) -> Obstacle? {
  proved require @is_valid()
  claim @is_valid() and @has_terms_of(old self)
  claim every edge, now in @sides { identical(now, side) or identical(now, (old @sides)[edge]) }

  replaced = List.filled_by(side.count, i => @side_at(side.first + i))
  spec before = self
  @cover(side)
  proof clashes_are_near(before, self, side)

  obstacle = try @obstacle_around(side)
  @put(side.first, replaced)
  proof same_sides_same_ring(before, self)
  obstacle
}

// Like `try_side`, but takes out sides that give way until the rules hold, and returns those. If
// that isn't enough, it leaves the draft as it was.
pub fn Draft.try_displacing(
  edit self,
  side: Side,
  gives_way: pure fn(Side) -> Bool,
) -> List<Side>? {
  proved require @is_valid()
  claim @is_valid() and @has_terms_of(old self)
  claim every edge, now in @sides {
    identical(now, side) or identical(now, (old @sides)[edge]) or now.is_traced()
  }

  claim if result is some(displaced) {
    every other in displaced { (old self).has_side(other) }
  }

  replaced = List.filled_by(side.count, i => @side_at(side.first + i))
  @cover(side)
  spec covered = self

  moved = @with_neighbors(side).map(near => near.first)
  proof clashes_start_near(old self, self, side, moved)
  var displaced = List<Side>()
  if @make_room(side, moved, gives_way, edit displaced) { return displaced }

  while displaced.pop() is some(other) {
    invariant @is_drawn() and @has_released(covered, displaced)

    @cover(other)
  }

  @put(side.first, replaced)
  proof same_sides_same_ring(old self, self)
  none
}

// Takes out other sides until those in the unchecked slots keep the rules. Returns false if it
// can't.
fn Draft.make_room(
  edit self,
  side: Side,
  take unchecked: List<Size>,
  gives_way: pure fn(Side) -> Bool,
  edit displaced: List<Side>,
) -> Bool {
  proved require @is_drawn(), @clashes_only_at(unchecked), displaced.is_empty()
  claim @is_drawn() and @has_released(old self, displaced)
  claim every other in displaced { other.first != side.first }
  claim if result { @is_valid() }

  while unchecked.pop() is some(edge) {
    invariant @is_drawn() and @has_released(old self, displaced)
    invariant every other in displaced { other.first != side.first }
    invariant @clashes_only_at(unchecked)

    near = @side_at(edge)
    if @obstacle_to(near) is none { continue }

    culprit =
      @culprit(near, other => other.first != side.first and gives_way(other)) else return false
    @release(culprit, edit unchecked)
    displaced.push(culprit)
    unchecked.push(edge)
  }

  not @is_inside_out()
}

// Of the sides that may go, finds the one that's most likely to be why this one breaks a rule.
fn Draft.culprit(self, side: Side, may_go: pure fn(Side) -> Bool) -> Side? {
  proved require is_tiled(@sides), @has_side(side)
  claim if result is some(found) { @has_side(found) and found.is_changed() and may_go(found) }

  if @shortest(@suspects(side).filter(may_go)) is some(suspect) { return suspect }

  // Two sides that have to stay may only touch because a neighbor has dragged an end along.
  other = @side_at(try @find_touching(side))
  neighbors = [side.first - 1, side.end(), other.first - 1, other.end()].map(edge => @side_at(edge))
  prove every neighbor in neighbors { @has_side(neighbor) }
  @shortest(neighbors.filter(neighbor => neighbor.is_changed() and may_go(neighbor)))
}

pub spec fn Draft.has_side(self, side: Side) -> Bool {
  side.first < @sides.size and identical(@sides[side.first], side)
}

// Says whether any side that gives way is near enough to be in the way of a snap from one corner to
// another. Such a snap moves its two neighbors too.
pub fn Draft.has_rival(self, start: Int, end: Int, gives_way: pure fn(Side) -> Bool) -> Bool {
  (before, after) = (@drawn(@side_at(start - 1)), @drawn(@side_at(end)))

  // A corner may go from one end of its limit to the other.
  reach = 2.0 * @max_move + slacks_to_touch * @slack
  bounds = before.bounds().including(after.bounds()).widened(reach)

  // A huge limit makes the bounds infinite, and they then overlap even the ring's spare slots.
  @ring.find_near(bounds, slot => slot < @sides.size and gives_way(@sides[slot])) is not none
}

fn Draft.shortest(self, sides: [Side]) -> Side? {
  claim if result is some(found) {
    any side in sides { identical(side, found) }
  }

  sides.min_by(side => @traced_segment(side).length())
}

// Puts in sides that don't overlap all at once, and then takes some out again until the rules hold.
// This gets past obstacles that stop each side by itself, as with the two walls of a narrow
// passage. No side may have been snapped yet.
pub fn Draft.try_together(edit self, sides: [Side]) {
  proved require @is_valid()
  proved require every side in @sides { side.is_traced() }
  claim @is_valid() and @has_terms_of(old self)
  claim @has_only(sides)

  for side in sides { @cover(side) }

  var unchecked = @all_sides().map(side => side.first)
  while unchecked.pop() is some(edge) {
    invariant @is_drawn() and @has_terms_of(old self) and @has_only(sides)
    invariant @clashes_only_at(unchecked)

    side = @side_at(edge)
    if @obstacle_to(side) is none { continue }

    culprit = @shortest(@suspects(side)) else {
      panic("sides that are as they were traced keep the rules")
    }

    @release(@side_at(culprit.first), edit unchecked)
    unchecked.push(edge)
  }

  if @is_inside_out() {
    @put(0, List.filled_by(@sides.size, traced_side))
    proof same_sides_same_ring(old self, self)
  }
}

pub spec fn Draft.has_only(self, offered: [Side]) -> Bool {
  every side in @sides {
    side.is_traced() or any offer in offered { identical(offer, side) }
  }
}

// Moves snapped sides to other lines, all or none, and says whether it did. Unlike a snap, this may
// leave a sliver or a spike.
pub fn Draft.try_moving(edit self, moved: [Side]) -> Bool {
  proved require @is_valid(), @can_move_to(moved)
  claim @is_valid() and @is_moved_from(old self)

  unmoved = moved.map(side => @sides[side.first])
  @move(moved)
  proof moved_clashes_are_near(old self, self, moved)
  if moved.all(side => @fits_around(side)) and not @is_inside_out() { return true }

  @move(unmoved)
  proof same_sides_same_ring(old self, self)
  false
}

// Says that two sides are the same, or are one square wall on two lines.
pub spec fn Side.is_moved_from(self, other: Side) -> Bool {
  line = @line else return identical(self, other)
  if line.heading % 90 != 0 { return identical(self, other) }
  @first == other.first and @count == other.count and other.line?.heading == line.heading
}

pub spec fn Draft.is_moved_from(self, other: Draft) -> Bool {
  @has_terms_of(other) and every edge, side in @sides { side.is_moved_from(other.sides[edge]) }
}

pub spec fn Draft.can_move_to(self, moved: [Side]) -> Bool {
  every side in moved {
    side.first < @sides.size and side.is_moved_from(@sides[side.first])
  }
}

fn Draft.move(edit self, moved: [Side]) {
  proved require @is_drawn(), @can_move_to(moved)
  claim @is_drawn() and @has_moved(old self, moved)

  for done, side in moved {
    invariant @is_drawn() and @has_moved(old self, moved[..done])

    proof ends_at_corners(@sides, side.first)
    @cover(side)
  }
}

fn Draft.fits_around(self, side: Side) -> Bool {
  claim if result { @is_clear_around(side) }

  @with_neighbors(side).all(affected => @fits(affected))
}

// Says whether a side keeps the rules that must always hold. `obstacle_to` asks more of a snap.
fn Draft.fits(self, side: Side) -> Bool {
  claim if result { is_clear_at(@ring.links, side.first) }

  @meeting(side.first) is :at(_)
    and @meeting(side.end()) is :at(_)
    and @is_precise(side.first)
    and @is_precise(side.end())
    and @keeps_length(side, 0.0)
    and not @strands_a_corner(side)
    and @find_touching(side) is none
}

// A generous limit could let a corner slide so far that rounding takes it off its sides' lines.
fn Draft.is_precise(self, corner: Int) -> Bool {
  F64.epsilon() * @corner(corner).length() <= @slack
}

// Returns the changed sides that are most likely to be why this one breaks a rule.
fn Draft.suspects(self, side: Side) -> List<Side> {
  claim if is_tiled(@sides) and @has_side(side) {
    every suspect in result { @has_side(suspect) and suspect.is_changed() }
  }

  for corner in [Int(side.first), side.end()] {
    if @meeting(corner) is :blocked(_) {
      return only_changed([@side_at(corner - 1), @side_at(corner)])
    }
  }

  other = @find_touching(side) else return only_changed(@with_neighbors(side))
  @movers_of(side) + @movers_of(@side_at(other))
}

// A side that's as it was traced only moves when its neighbors drag its ends along.
fn Draft.movers_of(self, side: Side) -> List<Side> {
  if side.is_changed() { [side] } else { only_changed(@with_neighbors(side)) }
}

fn only_changed(sides: [Side]) -> List<Side> { sides.filter(side => side.is_changed()) }

// Puts a side in place of the whole sides that it covers, without asking whether it keeps the
// rules.
fn Draft.cover(edit self, side: Side) {
  require side.first < @sides.size, 1 <= side.count <= @sides.size
  require @has_corner(side.first), @has_corner(side.end())
  proved require @is_drawn()
  claim @is_drawn() and @has_terms_of(old self)
  claim every edge, now in @sides {
    identical(now, if side.covers(edge, @sides.size) { side } else { (old @sides)[edge] })
  }

  claim @redrew_only(old self, side.first, side.count)

  spec before = @sides
  @put(side.first, List.filled(side.count, side))
  proof stays_tiled(before, @sides, side)
}

// Says whether a traced corner is between two sides, and hasn't been dropped.
pub fn Draft.has_corner(self, corner: Int) -> Bool {
  @side_at(corner).first == @outline.wrap(corner)
}

// Puts a side's edges back as they were traced, and lists the sides that this moves.
fn Draft.release(edit self, side: Side, edit moved: List<Size>) {
  proved require @is_drawn(), any own in @sides { identical(own, side) }
  claim @is_drawn() and @has_terms_of(old self)
  claim every edge, now in @sides {
    identical(
      now,
      if side.covers(edge, @sides.size) { traced_side(edge) } else { (old @sides)[edge] },
    )
  }

  claim every slot in old moved { moved.has(slot) }
  claim every slot, link in @ring.links {
    moved.has(slot) or identical(link, (old @ring.links)[slot])
  }

  spec before = @sides
  proof ends_at_corners(@sides, side.first)
  @put(side.first, List.filled_by(side.count, i => traced_side(@outline.wrap(side.first + i))))
  proof stays_tiled(before, @sides, side)

  moved.push(@side_at(side.first - 1).first)
  for passed in 0..side.count + 1 {
    invariant moved.has(@side_at(side.first - 1).first)
    invariant every slot in 0..@sides.size {
      if steps(side.first, slot, @sides.size) < passed { moved.has(slot) }
    }

    moved.push(@outline.wrap(side.first + passed))
  }
}

fn Draft.obstacle_around(self, side: Side) -> Obstacle? {
  claim if result is none { @is_clear_around(side) }

  for affected in @with_neighbors(side) {
    if @obstacle_to(affected) is some(obstacle) { return obstacle }
  }

  if @is_inside_out() { :would_cross } else { none }
}

fn Draft.with_neighbors(self, side: Side) -> [Side; 3] {
  [side, @side_at(side.first - 1), @side_at(side.end())]
}

// Gives a side to each edge from `first` on, and redraws all that this moves.
fn Draft.put(edit self, first: Size, run: [Side]) {
  proved require first < @sides.size, 1 <= run.size <= @sides.size
  proved require @is_drawn(), @has_corner(first) or run.size == @sides.size
  claim @has_terms_of(old self) and @ring_matches_sides()
  claim @redrew_only(old self, first, run.size)
  claim every edge, now in @sides {
    identical(now, run.get(steps(first, edge, @sides.size)) else (old @sides)[edge])
  }

  for i, side in run {
    invariant every edge, now in @sides {
      identical(now, run[..i].get(steps(first, edge, @sides.size)) else (old @sides)[edge])
    }

    @sides[@outline.wrap(first + i)] = side
  }

  @redraw(first, run.size)
  prove every slot in 0..@sides.size {
    @is_moved_by(first, run.size, slot) or identical(@link(slot), (old self).link(slot))
  } by {
    far_link_stays(old self, self, first, run.size, slot)
  }
}

// Brings the ring up to date for a run of edges, and for the side at each end of it.
fn Draft.redraw(edit self, first: Size, count: Size) {
  proved require first < @sides.size, count <= @sides.size
  claim identical(self, Draft { ..old self, ring: @ring })
  claim every slot, link in @ring.links {
    identical(
      link,
      if @is_moved_by(first, count, slot) { @link(slot) } else { (old @ring.links)[slot] },
    )
  }

  for passed in 0..count + 1 {
    invariant every slot, link in @ring.links {
      is_done = steps(first, slot, @sides.size) < passed
      identical(link, if is_done { (old self).link(slot) } else { (old @ring.links)[slot] })
    }

    slot = @outline.wrap(first + passed)
    proof same_link(old self, self, slot)
    @ring.set(slot, @link(slot))
  }

  before = @side_at(first - 1).first
  @ring.set(before, @link(before))
}

fn Draft.link(self, slot: Size) -> Link? {
  side = @side_at(slot)
  if side.first != slot { return none }
  Link { segment: @segment(side), next: @outline.wrap(side.end()) }
}

fn Draft.obstacle_to(self, side: Side) -> Obstacle? {
  claim if result is none { is_clear_at(@ring.links, side.first) }

  if @meeting(side.first) is :blocked(obstacle) { return obstacle }
  if @meeting(side.end()) is :blocked(obstacle) { return obstacle }
  if not @keeps_length(side, min_share_kept) { return :would_distort }
  if @is_drawn_out(side.first) or @is_drawn_out(side.end()) { return :would_distort }
  if @strands_a_corner(side) { return :too_far }
  if @find_touching(side) is not none { return :would_cross }
  none
}

// Finds a side that this one crosses or touches, or that only rounding keeps it apart from.
fn Draft.find_touching(self, side: Side) -> Size? {
  claim if result is none { is_clear_at(@ring.links, side.first) }

  if @ring.find_clash(side.first) is some(other) { return other }

  margin = slacks_to_touch * @slack
  @ring.find_near(@drawn(side).bounds().widened(margin), slot => {
    @lands_on(side, @sides[slot], margin) or @lands_on(@sides[slot], side, margin)
  })
}

// Says whether an end of a side is now within a margin of another, and wasn't when it was traced.
fn Draft.lands_on(self, side: Side, other: Side, margin: F64) -> Bool {
  Segment { from, to } = @drawn(side)
  segment = @drawn(other)
  (segment.is_near(from, margin) and not @was_near(side.first, other, margin))
    or (segment.is_near(to, margin) and not @was_near(side.end(), other, margin))
}

fn Draft.was_near(self, corner: Int, side: Side, margin: F64) -> Bool {
  // Neighbors share a corner, which is by far the commonest case.
  if @outline.wrap(corner) == side.first or @outline.wrap(corner) == @outline.wrap(side.end()) {
    return true
  }

  for edge in side.first..side.end() {
    if @outline.edge(edge).is_near(@outline.point(corner), margin) { return true }
  }

  false
}

// This is the same as `segment`, but doesn't work the corners out again.
fn Draft.drawn(self, side: Side) -> Segment {
  @ring.links[side.first]?.segment else panic("each side is drawn")
}

// Says whether a side still runs forward, for at least this share of its traced length.
fn Draft.keeps_length(self, side: Side, share: F64) -> Bool {
  traced = @traced_segment(side).step()
  along = side.line?.along else traced.unit()
  length = @segment(side).step().dot(along)
  length > 0.0 and length >= share * traced.dot(along)
}

// Sides that are nearly parallel can meet a long way off, and a generous limit wouldn't stop that.
fn Draft.is_drawn_out(self, corner: Int) -> Bool {
  before = @traced_segment(@side_at(corner - 1))
  after = @traced_segment(@side_at(corner))
  @corner(corner).distance_to(@outline.point(corner)) > max(before.length(), after.length())
}

// Says whether a corner that this side drops, or that smoothing dropped, is too far from it.
fn Draft.strands_a_corner(self, side: Side) -> Bool {
  segment = @segment(side)
  for corner in side.first + 1..side.end() {
    if not (segment.distance_to(@outline.point(corner)) <= @max_move) { return true }
  }

  any edge in side.first..side.end() {
    not @outline.dropped(edge).all(point => segment.distance_to(point) <= @max_move)
  }
}

// Says whether the outline now runs the other way around. One side of a thin outline can jump right
// over the other, and leave no crossing to show for it.
fn Draft.is_inside_out(self) -> Bool {
  // A simple polygon is convex at its leftmost corner.
  side = @side_at(@ring.leftmost_slot())
  before = @side_at(side.first - 1)
  turn(@corner(before.first), @corner(side.first), @corner(side.end())) != @winding
}
