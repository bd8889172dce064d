// Finds the sides that are in another's way.

part of draft

// Says whether any side that gives way is near enough to be in the way of a snap from one corner to
// another. Such a snap moves its two neighbors too.
pub fn Draft.has_rival(self, start: Int, end: Int, gives_way: pure fn(Side) -> Bool) -> Bool {
  (before, after) = (@drawn(@side_at(start - 1)), @drawn(@side_at(end)))

  // A corner may go from one end of its limit to the other.
  reach = 2.0 * @max_move + slacks_to_touch * @slack
  bounds = before.bounds().including(after.bounds()).widened(reach)

  // A huge limit makes the bounds infinite, and they then overlap even the ring's spare slots.
  @ring.find_near(bounds, slot => slot < @sides.size and gives_way(@sides[slot])) is not none
}

// Of the sides that may go, finds the one that's most likely to be why this one breaks a rule.
fn Draft.culprit(self, side: Side, may_go: pure fn(Side) -> Bool) -> Side? {
  proved require is_tiled(@sides), @has_side(side)
  claim if result is some(found) { @has_side(found) and found.is_changed() and may_go(found) }

  if @shortest(@suspects(side).filter(may_go)) is some(suspect) { return suspect }

  // Two sides that have to stay may only touch because a neighbor has dragged an end along.
  other = @side_at(try @find_touching(side))
  neighbors = [side.first - 1, side.end(), other.first - 1, other.end()].map(edge => @side_at(edge))
  prove every neighbor in neighbors { @has_side(neighbor) }
  @shortest(neighbors.filter(neighbor => neighbor.is_changed() and may_go(neighbor)))
}

// Returns the changed sides that are most likely to be why this one breaks a rule.
fn Draft.suspects(self, side: Side) -> List<Side> {
  claim if is_tiled(@sides) and @has_side(side) {
    every suspect in result { @has_side(suspect) and suspect.is_changed() }
  }

  for corner in [Int(side.first), side.end()] {
    if @meeting(corner) is :blocked(_) {
      return only_changed([@side_at(corner - 1), @side_at(corner)])
    }
  }

  other = @find_touching(side) else return only_changed(@with_neighbors(side))
  @movers_of(side) + @movers_of(@side_at(other))
}

// A side that's as it was traced only moves when its neighbors drag its ends along.
fn Draft.movers_of(self, side: Side) -> List<Side> {
  if side.is_changed() { [side] } else { only_changed(@with_neighbors(side)) }
}

fn only_changed(sides: [Side]) -> List<Side> { sides.filter(side => side.is_changed()) }

fn Side.is_changed(self) -> Bool { @count > 1 or @line is not none }

fn Draft.shortest(self, sides: [Side]) -> Side? {
  claim if result is some(found) {
    any side in sides { identical(side, found) }
  }

  sides.min_by(side => @traced_segment(side).length())
}
