// Decides which walls are snapped. They're tried all together, and then the ones that are left over
// are tried one at a time. Longer walls win, since they show the most.

import ./backlog { Backlog, Queued }
import ./displacing { displace }
import ./draft { Draft, Obstacle, Side }
import ./placement {
  Pins, best_offset, drags_no_wall, fallback_offsets, is_allowed, is_in_place, is_sound, open_range,
  own_range, side_for, wall_at,
}
import ./walls { Survey, Wall, joins }
import ./way { Way }

// How many edges a piece looks past for a wall to take its steps. If each piece of a densely traced
// wall looked all the way, that would take quadratic time.
const max_steps_to_hand_over = 32

// Snaps as many walls as it can, whole or else in pieces. Returns the obstacle for each edge that
// was refused even by itself.
pub fn snap_walls(survey: Survey, edit draft: Draft) -> List<Obstacle?> {
  proved require every side in draft.sides { side.is_traced() }
  proved require is_sound(survey, draft)
  claim is_sound(survey, draft)
  claim drags_no_wall(survey, draft)

  walls = survey.walls()
  draft.try_together(walls.filter_map(wall => ideal_side(survey, draft, wall)))

  var backlog = Backlog(survey, draft, walls)
  while backlog.pop(survey) is some(queued) {
    invariant is_sound(survey, draft) and backlog.is_for(survey)

    take_turn(survey, edit draft, edit backlog, queued)
  }

  backlog.obstacles
}

// Returns the side that a wall would become if its neighbors didn't matter.
fn ideal_side(survey: Survey, draft: Draft, wall: Wall) -> Side? {
  claim if survey.can_merge(wall) and result is some(side) { is_allowed(survey, side) }
  claim if result is some(side) { is_in_place(survey, draft, side) }

  range = own_range(survey, draft, wall)
  if range.is_empty(draft.slack) { return none }
  side_for(survey, wall, try best_offset(survey, draft, wall, range))
}

// Tries a wall that was waiting. If it doesn't fit, this clears its way or else cuts it up.
fn take_turn(survey: Survey, edit draft: Draft, edit backlog: Backlog, queued: Queued) {
  proved require is_sound(survey, draft), backlog.is_for(survey), survey.can_merge(queued.wall)
  claim is_sound(survey, draft) and backlog.is_for(survey)
  claim if drags_no_wall(survey, old draft) { drags_no_wall(survey, draft) }

  // This may be a step that was handed over, or the wall that took it.
  wall = queued.wall
  if draft.side_at(wall.first).line is not none { return }

  joined = joined_to_neighbors(survey, draft, wall)
  obstacle = try_wall(survey, edit draft, joined) else return

  // The steps that its wall had to leave may be all that's in its way.
  if queued.was_held_back
      and Way.all.any(way => hand_over(survey, edit draft, backlog, wall, way)) {
    backlog.add_piece(queued)
    return
  }

  // A wall that has jogs may yet be snapped in pieces, and a merge isn't worth another's snap.
  if not survey.has_jog(wall)
      and displace(survey, edit draft, joined, queued.length, backlog.early) is some(losers) {
    for loser in losers { backlog.add_whole(survey, loser) }
    return
  }

  if wall.count > 1 {
    for piece in pieces_to_try(survey, draft, queued, joined, obstacle) { backlog.add_piece(piece) }
  } else {
    backlog.give_up(wall.first, obstacle_to_report(survey, draft, queued, joined, obstacle))
  }
}

// Cuts up a wall that met an obstacle, as part of `joined`. Its pieces remember why it didn't fit.
fn pieces_to_try(
  survey: Survey,
  draft: Draft,
  queued: Queued,
  joined: Wall,
  obstacle: Obstacle,
) -> List<Queued> {
  proved require survey.can_merge(queued.wall)
  claim every piece in result { survey.can_merge(piece.wall) }

  is_held_back = queued.was_held_back or fits_only_dragged(survey, draft, joined)
  is_cut_by_pin =
    queued.was_cut_by_pin or (obstacle == :too_far and fits_without_pins(survey, draft, joined))
  survey.pieces(queued.wall).map(piece => Queued {
    wall: piece,
    length: survey.length(piece),
    was_cut_by_pin: is_cut_by_pin and piece.heading == queued.wall.heading,
    was_held_back: is_held_back,
  })
}

// Blames the pins if they're why an edge had no room, as part of `joined` or of an earlier wall.
fn obstacle_to_report(
  survey: Survey,
  draft: Draft,
  queued: Queued,
  joined: Wall,
  obstacle: Obstacle,
) -> Obstacle {
  if obstacle != :too_far { return obstacle }

  // No limit would be enough for a wall that's pinned at both ends.
  blames_pin =
    queued.was_cut_by_pin or fits_without_pins(survey, draft, joined) or survey.is_held(joined)
  if blames_pin { :pinned } else { :too_far }
}

// Neighbors with one heading have to share a line, so a wall takes in any that's already snapped.
fn joined_to_neighbors(survey: Survey, draft: Draft, wall: Wall, pins: Pins = :kept) -> Wall {
  require draft.has_corner(wall.first), draft.has_corner(wall.end())
  claim if pins == :kept and is_sound(survey, draft) and survey.can_merge(wall) {
    survey.can_merge(result)
  }

  var joined = wall
  before = draft.side_at(wall.first - 1)
  prove if draft.is_valid() {
    draft.outline.wrap(before.end()) == draft.outline.wrap(wall.first)
  }

  if can_join(draft, joined, before) and not pins.hold(draft, wall.first) {
    proof joins(survey, before.first, before.count, wall.count, wall.heading)
    joined.first = before.first
    joined.count += before.count
  }

  after = draft.side_at(wall.end())
  prove if draft.is_valid() { draft.outline.wrap(joined.end()) == after.first }
  if can_join(draft, joined, after) and not pins.hold(draft, wall.end()) {
    proof joins(survey, joined.first, joined.count, after.count, wall.heading)
    joined.count += after.count
  }

  joined
}

fn can_join(draft: Draft, wall: Wall, neighbor: Side) -> Bool {
  neighbor.line?.heading == wall.heading
    and wall.count + neighbor.count < draft.outline.edge_count()
}

// Snaps one wall and leaves the others' lines alone. If it can't, it returns what was in the way of
// the best place for it. Jogs that would drag it count as `:too_far`, which isn't reported, since a
// wall that has jogs is then tried in pieces.
pub fn try_wall(survey: Survey, edit draft: Draft, wall: Wall) -> Obstacle? {
  proved require survey.can_merge(wall)
  proved require is_sound(survey, draft)
  claim is_sound(survey, draft)
  claim if drags_no_wall(survey, old draft) { drags_no_wall(survey, draft) }

  range = open_range(survey, draft, wall)
  if range.is_empty(draft.slack) { return :too_far }

  best = best_offset(survey, draft, wall, range) else return :too_far
  obstacle = try draft.try_side(side_for(survey, wall, best))

  pivots = [draft.corner(wall.first), draft.corner(wall.end())]
  for offset in fallback_offsets(survey, draft, wall, range, best, pivots) {
    if draft.try_side(side_for(survey, wall, offset)) is none { return none }
  }

  obstacle
}

// Says whether a wall has a pin, and would have room within the limit if it had none.
fn fits_without_pins(survey: Survey, draft: Draft, wall: Wall) -> Bool {
  if not survey.has_pin(wall) { return false }

  unpinned = joined_to_neighbors(survey, draft, wall, :ignored)
  not open_range(survey, draft, unpinned, :ignored).is_empty(draft.slack)
}

// Says whether a wall has room within the limit, but only where its jogs would drag it.
fn fits_only_dragged(survey: Survey, draft: Draft, wall: Wall) -> Bool {
  range = open_range(survey, draft, wall)
  not range.is_empty(draft.slack) and best_offset(survey, draft, wall, range) is none
}

// Offers the steps beyond one end of a piece to the wall on their other side, and returns true if
// it takes them. It has to take them all, so that nothing that's waiting is left half snapped.
fn hand_over(survey: Survey, edit draft: Draft, backlog: Backlog, piece: Wall, way: Way) -> Bool {
  proved require is_sound(survey, draft), backlog.is_for(survey)
  claim is_sound(survey, draft)
  claim if drags_no_wall(survey, old draft) { drags_no_wall(survey, draft) }

  (neighbor, steps) = wall_past_steps(survey, draft, backlog, piece, way) else return false
  if steps == 0 { return false }

  // If it may yet have to share its line with another edge, the steps could hold that snap back.
  beyond = survey.outline.wrap(neighbor.next(way))
  is_unfinished = survey.continues_run(way.entrance(beyond)) and backlog.obstacles[beyond] is none
  if is_unfinished or neighbor.heading == piece.heading { return false }

  last = survey.outline.wrap(piece.next(way) - way.step)
  var wider = neighbor
  while wider.count < neighbor.count + steps {
    wider = survey.with_next_jog(wider, way.opposite(), edge => edge == last) else return false
  }

  try_wall(survey, edit draft, wider) is none
}

// Finds the next wall that's snapped or still whole, and counts the steps on the way to it.
fn wall_past_steps(
  survey: Survey,
  draft: Draft,
  backlog: Backlog,
  piece: Wall,
  way: Way,
) -> (Wall, Int)? {
  proved require is_sound(survey, draft), backlog.is_for(survey)
  claim if result is some((wall, _)) { survey.can_merge(wall) }

  for steps in 0..=max_steps_to_hand_over {
    edge = survey.outline.wrap(piece.next(way) + steps * way.step)
    if (wall_at(draft, edge) else backlog.untried_wall_at(edge)) is some(wall) {
      return (wall, steps)
    }

    if survey.outline.edge(edge).length() > survey.max_jog { break }
  }

  none
}
