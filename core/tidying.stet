// Runs the steps in order, and chooses between main directions when it matters.

import ./aligning { align_walls }
import ./compass { Compass }
import ./direction { longest_edge_direction, other_directions }
import ./draft { Draft, Obstacle }
import ./merging { merge_jogs }
import ./outline { Outline }
import ./placement { is_sound }
import ./snapping { snap_walls }
import ./walls { Survey }

// An outline tidied to one direction, and the obstacle for each edge whose snap was refused.
pub data Tidied { survey: Survey, draft: Draft, obstacles: List<Obstacle?> }

pub spec fn Tidied.is_for(
  self,
  outline: Outline,
  tolerance: F64,
  max_move: F64,
  max_jog: F64,
) -> Bool {
  is_sound(@survey, @draft)
    and identical(@draft.outline, outline)
    and identical(@draft.max_move, max_move)
    and identical(@survey.max_jog, max_jog)
    and identical(@survey.compass.tolerance, tolerance)
}

pub fn tidy(outline: Outline, compass: Compass, max_move: F64, max_jog: F64) -> Tidied {
  proved require outline.is_simple()
  claim result.is_for(outline, compass.tolerance, max_move, max_jog)
  claim identical(result.survey.compass, compass)

  survey = Survey(outline, compass, max_jog)
  var draft = Draft(outline, max_move)
  obstacles = snap_walls(survey, edit draft)
  merge_jogs(survey, edit draft)
  align_walls(survey, edit draft)
  Tidied { survey, draft, obstacles }
}

// Like `tidy`, for a direction that's only an estimate. If it costs some snaps, this tries the
// others that the walls suggest, and keeps the best. The longest edge's then wins if it snaps or
// merges more.
pub fn tidy_near(outline: Outline, estimate: Compass, max_move: F64, max_jog: F64) -> Tidied {
  proved require outline.is_simple()
  claim result.is_for(outline, estimate.tolerance, max_move, max_jog)
  claim result.survey.compass.has_diagonals == estimate.has_diagonals

  // An estimate that gets every edge snapped or merged stays.
  claim if tidy(outline, estimate, max_move, max_jog) returns first {
    if every side in first.draft.sides { side.line is not none } { identical(result, first) }
  }

  var best = tidy(outline, estimate, max_move, max_jog)
  if best.draft.sides.all(side => side.line is not none) { return best }

  var waiting: List<F64?> = [longest_edge_direction(best.survey)]
  for direction in other_directions(best.survey) {
    if not best.gave_up_a_snap() { break }
    other = tidy(outline, Compass { ..estimate, direction }, max_move, max_jog)
    if other.is_better_than(best) { best = other }
  }

  // Which edges are nearly square depends on the direction, so each winner names its own longest.
  waiting.push_unique(longest_edge_direction(best.survey))
  while waiting.pop() is some(longest) {
    compass = Compass { ..estimate, direction: longest else continue }
    if not best.may_gain_with(compass) { continue }

    other = tidy(outline, compass, max_move, max_jog)
    if other.snapped_or_merged_length() > best.snapped_or_merged_length() {
      best = other
      waiting.push_unique(longest_edge_direction(best.survey))
    }
  }

  best
}

// Even if no snap was given up, another direction may bring more edges within the tolerance, or
// make room to merge a short one that's outside it.
fn Tidied.may_gain_with(self, compass: Compass) -> Bool {
  if compass == @survey.compass { return false }

  most = @length_of(edge => {
    step = @survey.outline.edge(edge).step()
    step.length() <= @survey.max_jog or compass.heading_of(step) is not none
  })

  most > @snapped_or_merged_length()
}

fn Tidied.gave_up_a_snap(self) -> Bool {
  @draft.all_sides().any(side => side.line is none and @survey.heading(side.first) is not none)
}

fn Tidied.is_better_than(self, other: Tidied) -> Bool {
  gain = @snapped_or_merged_length() - other.snapped_or_merged_length()
  gain > 0.0 or (gain == 0.0 and @total_movement() < other.total_movement())
}

fn Tidied.total_movement(self) -> F64 {
  @draft.all_sides()
    .sum(side => @draft.corner(side.first).distance_to(@draft.outline.point(side.first)))
}

fn Tidied.snapped_or_merged_length(self) -> F64 {
  @length_of(edge => @draft.side_at(edge).line is not none)
}

fn Tidied.length_of(self, is_counted: fn(Size) -> Bool) -> F64 {
  var total = 0.0
  for edge in 0..@survey.outline.edge_count() {
    if is_counted(edge) { total += @survey.outline.edge(edge).length() }
  }

  total
}
