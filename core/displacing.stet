// Makes room for a wall by undoing the snaps of shorter ones.

import ./draft { Draft, Side, traced_side }
import ./placement {
  Range, across, best_offset, drags_no_wall, fallback_offsets, is_sound, own_range, side_for,
  sliding_range, wall_of,
}
import ./walls { Survey, Wall }
import ./way { Way }

// Snaps a wall if all that's in its way is among the `early` sides, and shorter than `length`.
// Returns the walls that lost their snaps, or none if nothing was changed.
pub fn displace(
  survey: Survey,
  edit draft: Draft,
  wall: Wall,
  length: F64,
  early: [Side],
) -> List<Wall>? {
  proved require survey.can_merge(wall), is_sound(survey, draft)
  claim is_sound(survey, draft)
  claim if drags_no_wall(survey, old draft) { drags_no_wall(survey, draft) }
  claim if result is some(losers) {
    every loser in losers { survey.can_merge(loser) }
  }

  // This only saves time. A curve has thousands of pieces that nothing could make room for.
  if not draft.has_rival(wall.first, wall.end(), side => gives_way(survey, side, length, early)) {
    return none
  }

  // An end goes back to where it was traced if the neighbor there gives way, so the wall may be
  // turned about that point as well as the present one.
  pivots = [
    draft.corner(wall.first),
    survey.outline.point(wall.first),
    draft.corner(wall.end()),
    survey.outline.point(wall.end()),
  ]

  for range in ranges(survey, draft, wall, side => gives_way(survey, side, length, early)) {
    best = best_offset(survey, draft, wall, range) else continue
    for offset in [best] + fallback_offsets(survey, draft, wall, range, best, pivots) {
      invariant is_sound(survey, draft)
      invariant if drags_no_wall(survey, old draft) { drags_no_wall(survey, draft) }

      own = side_for(survey, wall, offset)
      losers =
        draft.try_displacing(own, side => gives_way(survey, side, length, early)) else continue
      return losers.filter_map(wall_of)
    }
  }

  none
}

fn gives_way(survey: Survey, side: Side, length: F64, early: [Side]) -> Bool {
  wall_of(side) is some(wall) and survey.length(wall) < length and side == early[side.first]
}

// Returns the ranges that a wall would have if neither neighbor gave way, or the shorter, or the
// longer, or both. Those that are empty are left out.
fn ranges(survey: Survey, draft: Draft, wall: Wall, may_go: fn(Side) -> Bool) -> List<Range> {
  normal = across(survey, wall)
  ends = Way.all.sorted_by(way => draft.traced_segment(draft.side_at(wall.next(way))).length())

  var choices: List<Range> = [own_range(survey, draft, wall)]
  for way in ends {
    next = survey.outline.wrap(wall.next(way))
    var neighbors: List<Side> = [draft.side_at(next)]
    if may_go(neighbors[0]) { neighbors.push(traced_side(next)) }

    choices = neighbors
      .map(neighbor => sliding_range(draft, way.entrance(next), neighbor, normal))
      .flat_map(reach => choices.map(range => range.intersect(reach)))
  }

  choices.filter(range => not range.is_empty(draft.slack))
}
