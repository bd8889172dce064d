// The four ways to try a change. Each of them leaves a draft that keeps the rules.

part of draft

// Puts a side in place of the whole sides that it covers. If that breaks a rule, it leaves the
// draft as it was and returns the obstacle.
pub fn Draft.try_side(edit self, side: Side) -> Obstacle? {
  proved require @is_valid()
  claim @is_valid() and @has_terms_of(old self)
  claim every edge, now in @sides { identical(now, side) or identical(now, (old @sides)[edge]) }

  replaced = List.filled_by(side.count, i => @side_at(side.first + i))
  spec before = self
  @cover(side)
  proof clashes_are_near(before, self, side)

  obstacle = try @obstacle_around(side)
  @put(side.first, replaced)
  proof same_sides_same_ring(before, self)
  obstacle
}

// Like `try_side`, but takes out sides that give way until the rules hold, and returns those. If
// that isn't enough, it leaves the draft as it was.
pub fn Draft.try_displacing(
  edit self,
  side: Side,
  gives_way: pure fn(Side) -> Bool,
) -> List<Side>? {
  proved require @is_valid()
  claim @is_valid() and @has_terms_of(old self)
  claim every edge, now in @sides {
    identical(now, side) or identical(now, (old @sides)[edge]) or now.is_traced()
  }

  claim if result is some(displaced) {
    every other in displaced { (old self).has_side(other) }
  }

  replaced = List.filled_by(side.count, i => @side_at(side.first + i))
  @cover(side)
  spec covered = self

  moved = @with_neighbors(side).map(near => near.first)
  proof clashes_start_near(old self, self, side, moved)
  var displaced = List<Side>()
  has_room =
    @make_room(moved, other => other.first != side.first and gives_way(other), edit displaced)
  if has_room and not @is_inside_out() { return displaced }

  while displaced.pop() is some(other) {
    invariant @is_drawn() and @has_released(covered, displaced)

    @cover(other)
  }

  @put(side.first, replaced)
  proof same_sides_same_ring(old self, self)
  none
}

// Puts in sides that don't overlap all at once, and then takes some out again until the rules hold.
// This gets past obstacles that stop each side by itself, as with the two walls of a narrow
// passage. No side may have been snapped yet.
pub fn Draft.try_together(edit self, sides: [Side]) {
  proved require @is_valid()
  proved require every side in @sides { side.is_traced() }
  claim @is_valid() and @has_terms_of(old self)
  claim @has_only(sides)

  for side in sides { @cover(side) }

  var displaced = List<Side>()
  if not @make_room(@all_sides().map(side => side.first), _ => true, edit displaced) {
    panic("sides that are as they were traced keep the rules")
  }

  if @is_inside_out() {
    @put(0, List.filled_by(@sides.size, traced_side))
    proof same_sides_same_ring(old self, self)
  }
}

pub spec fn Draft.has_only(self, offered: [Side]) -> Bool {
  every side in @sides {
    side.is_traced() or any offer in offered { identical(offer, side) }
  }
}

// Takes out sides that may go, until those in the unchecked slots and all that this moves keep the
// rules. Returns false if it can't.
fn Draft.make_room(
  edit self,
  take unchecked: List<Size>,
  may_go: pure fn(Side) -> Bool,
  edit displaced: List<Side>,
) -> Bool {
  proved require @is_drawn(), @clashes_only_at(unchecked), displaced.is_empty()
  claim @is_drawn() and @has_released(old self, displaced)
  claim every other in displaced { may_go(other) }
  claim if result { @is_valid() }

  while unchecked.pop() is some(edge) {
    invariant @is_drawn() and @has_released(old self, displaced)
    invariant every other in displaced { may_go(other) }
    invariant @clashes_only_at(unchecked)

    side = @side_at(edge)
    if @obstacle_to(side, :snap) is none { continue }

    culprit = @culprit(side, may_go) else return false
    @release(culprit, edit unchecked)
    displaced.push(culprit)
    unchecked.push(edge)
  }

  true
}

// Moves snapped sides to other lines, all or none, and says whether it did. Unlike a snap, this may
// leave a sliver or a spike.
pub fn Draft.try_moving(edit self, moved: [Side]) -> Bool {
  proved require @is_valid(), @can_move_to(moved)
  claim @is_valid() and @is_moved_from(old self)

  unmoved = moved.map(side => @sides[side.first])
  @move(moved)
  proof moved_clashes_are_near(old self, self, moved)
  if moved.all(side => @fits_around(side)) and not @is_inside_out() { return true }

  @move(unmoved)
  proof same_sides_same_ring(old self, self)
  false
}

// Says that two sides are the same, or are one square wall on two lines.
pub spec fn Side.is_moved_from(self, other: Side) -> Bool {
  line = @line else return identical(self, other)
  if line.heading % 90 != 0 { return identical(self, other) }
  @first == other.first and @count == other.count and other.line?.heading == line.heading
}

pub spec fn Draft.is_moved_from(self, other: Draft) -> Bool {
  @has_terms_of(other) and every edge, side in @sides { side.is_moved_from(other.sides[edge]) }
}

pub spec fn Draft.can_move_to(self, moved: [Side]) -> Bool {
  every side in moved {
    side.first < @sides.size and side.is_moved_from(@sides[side.first])
  }
}
