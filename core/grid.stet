// Moves square walls to the nearest lines of a grid. Its lines run along the main direction and
// across it, and two of them meet at the origin.

import ./compass { Compass, is_square }
import ./draft { Draft, Side }
import ./geometry { Segment }
import ./line { Line }
import ./placement { is_sound, own_range, wall_of }
import ./walls { Survey }

// Lengths that differ by this many slacks are as good as equal, since each end may have drifted.
const slacks_to_tie = 4.0

// A corner this many slacks from a grid line is on it. Its wall may have been put a drift short of
// the line to keep within the limit, and the corner may drift from there.
const slacks_to_be_on_grid = 4.0

// Moves each square wall that can go to its line without breaking a rule.
pub fn put_on_grid(survey: Survey, edit draft: Draft, spacing: F64) {
  proved require is_sound(survey, draft)
  claim is_sound(survey, draft)

  // Only square walls change their lines, and every side keeps its edges and its heading.
  claim draft.is_moved_from(old draft)

  // There's no grid, or it's so fine that every wall is on it already.
  if spacing <= slacks_to_be_on_grid * draft.slack { return }

  var moves = draft.all_sides().filter_map(side => move_for(survey, draft, side, spacing))

  // This gets past obstacles that stop each wall by itself, as when its corners are at their limit.
  if draft.try_moving(moves.map(move => move.side)) { return }

  moves.sort_with((a, b) => a.outranks(b, slacks_to_tie * draft.slack))
  var waiting = moves.map(move => move.side)
  loop {
    invariant draft.is_valid() and draft.is_moved_from(old draft) and draft.can_move_to(waiting)

    held_back = move_in_turn(edit draft, waiting)
    if held_back.size == waiting.size { return }
    waiting = held_back
  }
}

// `side` is a wall on its grid line. Of two that conflict, the one with the higher rank wins.
data Move { side: Side, rank: [F64; 4] }

fn move_for(survey: Survey, draft: Draft, side: Side, spacing: F64) -> Move? {
  claim if result is some(move) { move.side.is_moved_from(side) }

  (wall, line) = (try wall_of(side), try side.line)
  if not is_square(line.heading) { return none }

  // A line that's right at the limit is within reach, but needs room for rounding.
  wanted = nearest_offset(line, spacing, draft.drift())
  reached = own_range(survey, draft, wall).nearest(wanted, draft.slack)
  offset = if (reached - wanted).abs() <= draft.drift() { reached } else { wanted }

  segment = draft.segment(side)
  middle = (segment.from + segment.to) / 2.0

  // None of this depends on where the trace began, or which way it ran.
  rank = [
    segment.length(),
    -(offset - line.offset).abs(),
    middle.dot(survey.compass.along(0)),
    middle.dot(survey.compass.along(90)),
  ]

  Move { side: Side { ..side, line: Line { ..line, offset } }, rank }
}

// Returns the offset of the grid line that's nearest to a square line. If it's halfway, to within
// rounding, that's the one that's farther along heading 0 or 90.
fn nearest_offset(line: Line, spacing: F64, drift: F64) -> F64 {
  // Offsets are measured to the left, which for these two is along heading 90 and heading 0.
  sign = if line.heading is 0 | 270 { 1.0 } else { -1.0 }
  sign * spacing * ((sign * line.offset + drift) / spacing).round_half_ceiling()
}

fn Move.outranks(self, other: Move, margin: F64) -> Bool {
  for i, own in @rank {
    if (own - other.rank[i]).abs() > margin { return own > other.rank[i] }
  }

  false
}

// Moves walls one at a time, with the earlier ones first, and returns those that were held back.
fn move_in_turn(edit draft: Draft, walls: [Side]) -> List<Side> {
  proved require draft.is_valid(), draft.can_move_to(walls)
  claim draft.is_valid() and draft.is_moved_from(old draft) and draft.can_move_to(result)

  var turns = Heap.of(List.filled_by(walls.size, turn => turn), is_earlier)
  var held_back = Map<Size, Size>()  // Each one's turn, by its first edge.
  while turns.pop(is_earlier) is some(turn) {
    invariant draft.is_valid() and draft.is_moved_from(old draft)

    wall = walls[turn]
    if not draft.try_moving([wall]) {
      held_back[wall.first] = turn
      continue
    }

    // In a long row of walls that each wait for the next, a round for each would be quadratic.
    for side in sides_near(draft, wall) {
      if held_back.swap_remove(side.first) is some(missed) { turns.push(missed, is_earlier) }
    }
  }

  walls.filter(wall => held_back.has(wall.first))
}

fn is_earlier(a: Size, b: Size) -> Bool { a < b }

// Returns a wall's neighbors, and the sides beyond them, as on the other side of a cut corner.
fn sides_near(draft: Draft, wall: Side) -> [Side; 4] {
  before = draft.side_at(wall.first - 1)
  after = draft.side_at(wall.end())
  [before, after, draft.side_at(before.first - 1), draft.side_at(after.end())]
}

// Returns the positions in `all_sides` of those that aren't square walls on a grid line.
pub fn sides_off_grid(compass: Compass, draft: Draft, spacing: F64) -> List<Size> {
  claim rises_below(result, draft.all_sides().size)
  claim if spacing == 0.0 {
    result.is_empty()
  } else {
    every k, side in draft.all_sides() {
      result.has(k) != is_on_grid(compass, draft, side, spacing)
    }
  }

  if spacing == 0.0 { return [] }

  var off_grid = List<Size>()
  for k, side in draft.all_sides() {
    if not is_on_grid(compass, draft, side, spacing) { off_grid.push(k) }
  }

  off_grid
}

pub spec fn rises_below(numbers: [Size], end: Int) -> Bool {
  every i, number in numbers { number < (numbers.get(i + 1) else end) and number < end }
}

// This measures where the corners are, since a wall that couldn't move may not have needed to.
pub fn is_on_grid(compass: Compass, draft: Draft, side: Side, spacing: F64) -> Bool {
  heading = side.line?.heading else return false
  if not is_square(heading) { return false }

  margin = slacks_to_be_on_grid * draft.slack
  if spacing <= margin { return true }

  Segment { from, to } = draft.segment(side)
  across = compass.along(if heading % 180 == 0 { 90 } else { 0 })
  level = (across.dot(from) / spacing).round() * spacing
  (across.dot(from) - level).abs() <= margin and (across.dot(to) - level).abs() <= margin
}
