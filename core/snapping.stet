// Decides which walls are snapped. Longer walls go first, since they show the most.

import ./draft { Draft, Obstacle }
import ./placement { across, balanced_offset, open_range, side_for }
import ./walls { Survey, Wall }

// Snaps as many walls as it can. Returns the last obstacle that each edge met, if it met one.
pub fn snap_walls(survey: Survey, edit draft: Draft) -> List<Obstacle?> {
  var obstacles = List<Obstacle?>.filled(survey.outline.edge_count(), none)
  for wall in survey.walls() {
    obstacle = try_wall(survey, edit draft, wall)
    for edge in wall.first..wall.end() { obstacles[survey.outline.wrap(edge)] = obstacle }
  }

  obstacles
}

// Snaps one wall and leaves the others' lines alone. If it can't, it returns what was in the way of
// the best place for it.
fn try_wall(survey: Survey, edit draft: Draft, wall: Wall) -> Obstacle? {
  range = open_range(survey, draft, wall)
  if range.is_empty(draft.slack) {
    is_held = survey.outline.is_pinned(wall.first) and survey.outline.is_pinned(wall.end())
    return if is_held { :pinned } else { :too_far }
  }

  best = range.nearest(balanced_offset(survey, wall), draft.slack)
  obstacle = try draft.try_side(side_for(survey, wall, best))

  // Turning the wall about one of its ends spares the neighbor there.
  for end in [Int(wall.first), wall.end()] {
    offset = range.nearest(across(survey, wall).dot(draft.corner(end)), draft.slack)
    if draft.try_side(side_for(survey, wall, offset)) is none { return none }
  }

  obstacle
}
