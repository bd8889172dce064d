// Checks whether a side keeps the rules, as the draft now stands.

part of draft

// A side has to keep this much of its traced length, or snapping would leave slivers.
const min_share_kept = 0.25

// A corner this many slacks from an edge is as good as on it, since each of them may have drifted.
const slacks_to_touch = 4.0

// Smoothing and aligning keep the same rules as a snap.
type Change = snap | move_to_grid

// Returns what's in the way of a snap that has just been made.
fn Draft.obstacle_around(self, side: Side) -> Obstacle? {
  claim if result is none { @is_clear_around(side) }

  for affected in @with_neighbors(side) {
    if @obstacle_to(affected, :snap) is some(obstacle) { return obstacle }
  }

  if @is_inside_out() { :would_cross } else { none }
}

// Checks a side that has just moved to the grid. Whether the outline is inside out is left to the
// caller, which may have moved several.
fn Draft.fits_around(self, side: Side) -> Bool {
  claim if result { @is_clear_around(side) }

  @with_neighbors(side).all(affected => @obstacle_to(affected, :move_to_grid) is none)
}

fn Draft.obstacle_to(self, side: Side, change: Change) -> Obstacle? {
  claim if result is none { is_clear_at(@ring.links, side.first) }

  if @meeting(side.first) is :blocked(obstacle) { return obstacle }
  if @meeting(side.end()) is :blocked(obstacle) { return obstacle }
  if not @keeps_shape(side, change) { return :would_distort }
  if @strands_a_corner(side) { return :too_far }
  if @find_touching(side) is not none { return :would_cross }
  none
}

// This is the only rule that depends on the change. A snap may leave no sliver and no spike. A move
// to the grid may leave either, so long as the side runs forward and its ends can be placed.
fn Draft.keeps_shape(self, side: Side, change: Change) -> Bool {
  match change {
    :snap => @keeps_length(side, min_share_kept)
      and not @is_drawn_out(side.first)
      and not @is_drawn_out(side.end())
    :move_to_grid =>
      @keeps_length(side, 0.0) and @is_precise(side.first) and @is_precise(side.end())
  }
}

// Says whether a side still runs forward, for at least this share of its traced length.
fn Draft.keeps_length(self, side: Side, share: F64) -> Bool {
  traced = @traced_segment(side).step()
  along = side.line?.along else traced.unit()
  length = @segment(side).step().dot(along)
  length > 0.0 and length >= share * traced.dot(along)
}

// Sides that are nearly parallel can meet a long way off, and a generous limit wouldn't stop that.
fn Draft.is_drawn_out(self, corner: Int) -> Bool {
  before = @traced_segment(@side_at(corner - 1))
  after = @traced_segment(@side_at(corner))
  @corner(corner).distance_to(@outline.point(corner)) > max(before.length(), after.length())
}

// A generous limit could let a corner slide so far that rounding takes it off its sides' lines.
fn Draft.is_precise(self, corner: Int) -> Bool {
  F64.epsilon() * @corner(corner).length() <= @slack
}

// Says whether a corner that this side drops, or that smoothing dropped, is too far from it.
fn Draft.strands_a_corner(self, side: Side) -> Bool {
  segment = @segment(side)
  for corner in side.first + 1..side.end() {
    if not (segment.distance_to(@outline.point(corner)) <= @max_move) { return true }
  }

  any edge in side.first..side.end() {
    not @outline.dropped(edge).all(point => segment.distance_to(point) <= @max_move)
  }
}

// Finds a side that this one crosses or touches, or that only rounding keeps it apart from.
fn Draft.find_touching(self, side: Side) -> Size? {
  claim if result is none { is_clear_at(@ring.links, side.first) }

  if @ring.find_clash(side.first) is some(other) { return other }

  margin = slacks_to_touch * @slack
  @ring.find_near(@drawn(side).bounds().widened(margin), slot => {
    @lands_on(side, @sides[slot], margin) or @lands_on(@sides[slot], side, margin)
  })
}

// Says whether an end of a side is now within a margin of another, and wasn't when it was traced.
fn Draft.lands_on(self, side: Side, other: Side, margin: F64) -> Bool {
  Segment { from, to } = @drawn(side)
  segment = @drawn(other)
  (segment.is_near(from, margin) and not @was_near(side.first, other, margin))
    or (segment.is_near(to, margin) and not @was_near(side.end(), other, margin))
}

fn Draft.was_near(self, corner: Int, side: Side, margin: F64) -> Bool {
  // Neighbors share a corner, which is by far the commonest case.
  if @outline.wrap(corner) == side.first or @outline.wrap(corner) == @outline.wrap(side.end()) {
    return true
  }

  for edge in side.first..side.end() {
    if @outline.edge(edge).is_near(@outline.point(corner), margin) { return true }
  }

  false
}

// Says whether the outline now runs the other way around. One side of a thin outline can jump right
// over the other, and leave no crossing to show for it.
fn Draft.is_inside_out(self) -> Bool {
  // A simple polygon is convex at its leftmost corner.
  side = @side_at(@ring.leftmost_slot())
  before = @side_at(side.first - 1)
  turn(@corner(before.first), @corner(side.first), @corner(side.end())) != @winding
}
