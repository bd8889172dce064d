// Decides which walls are snapped. They're tried all together, and then the ones that are left over
// are tried one at a time. Longer walls win, since they show the most.

import ./draft { Draft, Obstacle, Side }
import ./placement {
  Pins, across, best_offset, is_allowed, is_dragged, is_sound, open_range, own_range, side_for,
}
import ./walls { Survey, Wall, joins }

// Snaps as many walls as it can, whole or else in pieces. Returns the obstacle for each edge that
// was refused even by itself.
pub fn snap_walls(survey: Survey, edit draft: Draft) -> List<Obstacle?> {
  proved require every side in draft.sides { side.is_traced() }
  proved require is_sound(survey, draft)
  claim is_sound(survey, draft)

  walls = survey.walls()
  draft.try_together(walls.filter_map(wall => ideal_side(survey, draft, wall)))

  left_over = walls.filter(wall => draft.side_at(wall.first).line is none)
  var obstacles = List<Obstacle?>.filled(survey.outline.edge_count(), none)
  var waiting = Heap.of(left_over.map(wall => queued(survey, wall, false)), is_longer)
  while waiting.pop(is_longer) is some(Queued { wall, was_cut_by_pin, .. }) {
    invariant is_sound(survey, draft)
    invariant every item in waiting.items() { survey.can_merge(item.wall) }

    joined = joined_to_neighbors(survey, draft, wall)
    obstacle = try_wall(survey, edit draft, joined) else continue

    is_cut_by_pin =
      was_cut_by_pin or (obstacle == :too_far and fits_without_pins(survey, draft, joined))
    for piece in survey.pieces(wall) {
      waiting.push(
        queued(survey, piece, is_cut_by_pin and piece.heading == wall.heading),
        is_longer,
      )
    }

    if wall.count == 1 {
      // No limit would be enough for a wall that's pinned at both ends.
      blames_pin = obstacle == :too_far and (is_cut_by_pin or survey.is_held(joined))
      obstacles[wall.first] = if blames_pin { :pinned } else { obstacle }
    }
  }

  obstacles
}

// Returns the side that a wall would become if its neighbors didn't matter.
fn ideal_side(survey: Survey, draft: Draft, wall: Wall) -> Side? {
  claim if survey.can_merge(wall) and result is some(side) { is_allowed(survey, side) }

  range = own_range(survey, draft, wall)
  if range.is_empty(draft.slack) { return none }
  side_for(survey, wall, try best_offset(survey, draft, wall, range))
}

// `was_cut_by_pin` says that this is a piece of a wall that would have fitted but for its pins.
data Queued { wall: Wall, length: F64, was_cut_by_pin: Bool }

fn queued(survey: Survey, wall: Wall, was_cut_by_pin: Bool) -> Queued {
  Queued { wall, length: survey.length(wall), was_cut_by_pin }
}

fn is_longer(a: Queued, b: Queued) -> Bool { a.length > b.length }

// Neighbors with one heading have to share a line, so a wall takes in any that's already snapped.
fn joined_to_neighbors(survey: Survey, draft: Draft, wall: Wall, pins: Pins = :kept) -> Wall {
  require draft.has_corner(wall.first), draft.has_corner(wall.end())
  claim if pins == :kept and is_sound(survey, draft) and survey.can_merge(wall) {
    survey.can_merge(result)
  }

  var joined = wall
  before = draft.side_at(wall.first - 1)
  prove if draft.is_valid() {
    draft.outline.wrap(before.end()) == draft.outline.wrap(wall.first)
  }

  if can_join(draft, joined, before) and not pins.hold(draft, wall.first) {
    proof joins(survey, before.first, before.count, wall.count, wall.heading)
    joined.first = before.first
    joined.count += before.count
  }

  after = draft.side_at(wall.end())
  prove if draft.is_valid() { draft.outline.wrap(joined.end()) == after.first }
  if can_join(draft, joined, after) and not pins.hold(draft, wall.end()) {
    proof joins(survey, joined.first, joined.count, after.count, wall.heading)
    joined.count += after.count
  }

  joined
}

fn can_join(draft: Draft, wall: Wall, neighbor: Side) -> Bool {
  neighbor.line?.heading == wall.heading
    and wall.count + neighbor.count < draft.outline.edge_count()
}

// Snaps one wall and leaves the others' lines alone. If it can't, it returns what was in the way of
// the best place for it. Jogs that would drag it count as `:too_far`, which isn't reported, since a
// wall that has jogs is then tried in pieces.
pub fn try_wall(survey: Survey, edit draft: Draft, wall: Wall) -> Obstacle? {
  proved require survey.can_merge(wall)
  proved require is_sound(survey, draft)
  claim is_sound(survey, draft)

  range = open_range(survey, draft, wall)
  if range.is_empty(draft.slack) { return :too_far }

  best = best_offset(survey, draft, wall, range) else return :too_far
  obstacle = try draft.try_side(side_for(survey, wall, best))

  // Turning the wall about one of its ends spares the neighbor there.
  for end in [Int(wall.first), wall.end()] {
    offset = range.nearest(across(survey, wall).dot(draft.corner(end)), draft.slack)
    if is_dragged(survey, draft, wall, offset) { continue }
    if draft.try_side(side_for(survey, wall, offset)) is none { return none }
  }

  obstacle
}

// Says whether a wall has a pin, and would have room within the limit if it had none.
fn fits_without_pins(survey: Survey, draft: Draft, wall: Wall) -> Bool {
  if not survey.has_pin(wall) { return false }

  unpinned = joined_to_neighbors(survey, draft, wall, :ignored)
  not open_range(survey, draft, unpinned, :ignored).is_empty(draft.slack)
}
