// Decides which walls are snapped. They're tried all together, and then the ones that are left over
// are tried one at a time. Longer walls win, since they show the most.

import ./draft { Draft, Obstacle, Side }
import ./placement { across, balanced_offset, open_range, own_range, side_for }
import ./walls { Survey, Wall }

// Snaps as many walls as it can, whole or else in pieces. Returns the obstacle for each edge that
// was refused even by itself.
pub fn snap_walls(survey: Survey, edit draft: Draft) -> List<Obstacle?> {
  walls = survey.walls()
  draft.try_together(walls.filter_map(wall => ideal_side(survey, draft, wall)))

  left_over = walls.filter(wall => draft.side_at(wall.first).line is none)
  var obstacles = List<Obstacle?>.filled(survey.outline.edge_count(), none)
  var waiting = Heap.of(left_over.map(wall => queued(survey, wall)), is_longer)
  while waiting.pop(is_longer) is some(Queued { wall, .. }) {
    obstacle = try_wall(survey, edit draft, joined_to_neighbors(draft, wall)) else continue
    if wall.count == 1 { obstacles[wall.first] = obstacle }
    for piece in survey.pieces(wall) { waiting.push(queued(survey, piece), is_longer) }
  }

  obstacles
}

// Returns the side that a wall would become if its neighbors didn't matter.
fn ideal_side(survey: Survey, draft: Draft, wall: Wall) -> Side? {
  range = own_range(survey, draft, wall)
  if range.is_empty(draft.slack) { return none }
  side_for(survey, wall, range.nearest(balanced_offset(survey, wall), draft.slack))
}

data Queued { wall: Wall, length: F64 }

fn queued(survey: Survey, wall: Wall) -> Queued { Queued { wall, length: survey.length(wall) } }

fn is_longer(a: Queued, b: Queued) -> Bool { a.length > b.length }

// Neighbors with one heading have to share a line, so a wall takes in any that's already snapped.
fn joined_to_neighbors(draft: Draft, wall: Wall) -> Wall {
  var joined = wall
  before = draft.side_at(wall.first - 1)
  if can_join(draft, joined, before, wall.first) {
    joined.first = before.first
    joined.count += before.count
  }

  after = draft.side_at(wall.end())
  if can_join(draft, joined, after, wall.end()) { joined.count += after.count }
  joined
}

fn can_join(draft: Draft, wall: Wall, neighbor: Side, shared_corner: Int) -> Bool {
  neighbor.line?.heading == wall.heading
    and not draft.outline.is_pinned(shared_corner)
    and wall.count + neighbor.count < draft.outline.edge_count()
}

// Snaps one wall and leaves the others' lines alone. If it can't, it returns what was in the way of
// the best place for it.
fn try_wall(survey: Survey, edit draft: Draft, wall: Wall) -> Obstacle? {
  range = open_range(survey, draft, wall)
  if range.is_empty(draft.slack) {
    return if survey.is_held(wall) { :pinned } else { :too_far }
  }

  best = range.nearest(balanced_offset(survey, wall), draft.slack)
  obstacle = try draft.try_side(side_for(survey, wall, best))

  // Turning the wall about one of its ends spares the neighbor there.
  for end in [Int(wall.first), wall.end()] {
    offset = range.nearest(across(survey, wall).dot(draft.corner(end)), draft.slack)
    if draft.try_side(side_for(survey, wall, offset)) is none { return none }
  }

  obstacle
}
