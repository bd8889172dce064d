// Merges the tiny jogs that are left after snapping. A jog is left if its wall had to be cut there,
// or if it wasn't yet tiny beside the wall when that was first put together.

import ./draft { Draft }
import ./placement { drags_no_wall, edge_suits_its_side, is_sound, wall_at }
import ./snapping { try_wall }
import ./walls { Survey, Wall }
import ./way { Way }

// Each try costs as much as the whole wall has edges, so a wall tries to double at once and not to
// take one jog at a time. A small one looks at least this many edges ahead, since two jogs can
// often be merged together where one alone would reverse the other.
const min_reach = 32

// Longer walls get the first chance.
pub fn merge_jogs(survey: Survey, edit draft: Draft) {
  proved require is_sound(survey, draft), drags_no_wall(survey, draft)
  claim is_sound(survey, draft)
  claim drags_no_wall(survey, draft)

  // A long edge that was given up stays so, and a jog beside it is only a nick.
  is_taken = List.filled_by(survey.outline.edge_count(), edge => {
    draft.side_at(edge).line is none and survey.outline.edge(edge).length() > survey.max_jog
  })

  walls = draft.all_sides().filter_map(side => wall_at(draft, side.first))
  for wall in walls.sorted_by(wall => -survey.length(wall)) {
    // Another wall may have taken this one in.
    if wall_at(draft, wall.first) != wall { continue }

    var has_grown = true
    while has_grown {
      has_grown = false
      for way in Way.all {
        if try_growing(survey, edit draft, wall.first, way, is_taken) { has_grown = true }
      }
    }
  }
}

// Adds jogs at one end of the wall that an edge is in, and returns false if none fits.
fn try_growing(survey: Survey, edit draft: Draft, edge: Size, way: Way, is_taken: [Bool]) -> Bool {
  proved require is_sound(survey, draft)
  claim is_sound(survey, draft)
  claim if drags_no_wall(survey, old draft) { drags_no_wall(survey, draft) }

  var wall = wall_at(draft, edge) else panic("a wall stays snapped")
  limit = wall.count + max(wall.count, min_reach)

  var choices = List<Wall>()
  while wall.count < limit {
    invariant survey.can_merge(wall) and every choice in choices { survey.can_merge(choice) }

    wall = one_step_on(survey, draft, wall, way, is_taken) else break

    // A wall can only replace whole sides.
    if draft.has_corner(way.entrance(wall.next(way))) { choices.push(wall) }
  }

  // The widest is tried first. Each try costs as much as the wall has edges, so going back one
  // choice at a time would take quadratic time. If a narrower one fits, the next call grows it
  // further.
  var count = choices.size
  while count > 0 {
    if try_wall(survey, edit draft, choices[count - 1]) is none { return true }
    count /= 2
  }

  false
}

// Returns a wall with its next jog added, and any snapped wall that carries on after the jog.
fn one_step_on(survey: Survey, draft: Draft, wall: Wall, way: Way, is_taken: [Bool]) -> Wall? {
  proved require is_sound(survey, draft), survey.can_merge(wall)
  claim if result is some(wider) { survey.can_merge(wider) }

  size = survey.outline.edge_count()
  var wider = try survey.with_next_jog(wall, way, edge => is_taken[edge])
  if not survey.ends_in_jog(wider, way) {
    while wider.count < size and carries_on(draft, wider, way) {
      invariant survey.can_merge(wider)

      proof edge_suits_its_side(survey, draft, survey.outline.wrap(wider.next(way)))
      wider = survey.widened(wider, way, 1)
    }
  }

  if wider.count < size { wider } else { none }
}

// Says whether the edge beyond a wall's end is snapped to its heading, with no pin between them.
fn carries_on(draft: Draft, wall: Wall, way: Way) -> Bool {
  next = wall.next(way)
  draft.side_at(next).line?.heading == wall.heading
    and not draft.outline.is_pinned(way.entrance(next))
}
