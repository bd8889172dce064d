// Runs the steps in order, and chooses between main directions when it matters.

import ./aligning { align_walls }
import ./compass { Compass }
import ./direction { longest_edge_direction, other_directions }
import ./draft { Draft, Obstacle, Side }
import ./merging { merge_jogs }
import ./outline { Outline }
import ./placement { is_sound }
import ./snapping { snap_walls }
import ./walls { Survey }

// An outline tidied to one direction, and the obstacle for each edge whose snap was refused.
pub data Tidied { survey: Survey, draft: Draft, obstacles: List<Obstacle?> }

pub spec fn Tidied.is_for(
  self,
  outline: Outline,
  tolerance: F64,
  max_move: F64,
  max_jog: F64,
) -> Bool {
  is_sound(@survey, @draft)
    and identical(@draft.outline, outline)
    and identical(@draft.max_move, max_move)
    and identical(@survey.max_jog, max_jog)
    and identical(@survey.compass.tolerance, tolerance)
}

pub fn tidy(outline: Outline, compass: Compass, max_move: F64, max_jog: F64) -> Tidied {
  proved require outline.is_simple()
  claim result.is_for(outline, compass.tolerance, max_move, max_jog)
  claim identical(result.survey.compass, compass)

  survey = Survey(outline, compass, max_jog)
  var draft = Draft(outline, max_move)
  obstacles = snap_walls(survey, edit draft)
  merge_jogs(survey, edit draft)
  align_walls(survey, edit draft)
  Tidied { survey, draft, obstacles }
}

// Like `tidy`, for a direction that's only an estimate. The estimate stays if it gets everything
// snapped or merged. Otherwise the answer snaps or merges at least as much length as it does, and
// as the direction of the longest nearly square edge does.
pub fn tidy_near(outline: Outline, estimate: Compass, max_move: F64, max_jog: F64) -> Tidied {
  proved require outline.is_simple()
  claim result.is_for(outline, estimate.tolerance, max_move, max_jog)
  claim result.survey.compass.has_diagonals == estimate.has_diagonals

  // An estimate that gets every edge snapped or merged stays.
  claim if tidy(outline, estimate, max_move, max_jog) returns first {
    if every side in first.draft.sides { side.line is not none } { identical(result, first) }
  }

  estimated = tidy(outline, estimate, max_move, max_jog)
  if estimated.snaps_or_merges_everything() { return estimated }
  estimated.or_better_by_walls().or_better_by_longest_edge(estimate)
}

// Tries the directions that the walls suggest, for as long as some snap is given up. The one that
// snaps or merges the most length wins, and then the one that moves the corners least.
fn Tidied.or_better_by_walls(take self) -> Tidied {
  proved require @can_be_redone()
  claim result.is_redone_from(old self)

  directions = other_directions(@survey)
  var best = self
  for direction in directions {
    if not best.gave_up_a_snap() { break }

    other = best.redone(direction)
    gain = other.gain_over(best)
    if gain > 0.0 or (gain == 0.0 and other.total_movement() < best.total_movement()) {
      best = other
    }
  }

  best
}

// Tries the direction of the longest nearly square edge, which only wins if it snaps or merges more
// length. Which edges are nearly square depends on the direction, so the estimate and each winner
// have their own longest. The latest winner's is tried first.
fn Tidied.or_better_by_longest_edge(take self, estimate: Compass) -> Tidied {
  proved require @can_be_redone()
  claim result.is_redone_from(old self)

  var best = self, directions = List<F64>()
  best.queue_longest_edge(estimate, edit directions)
  best.queue_longest_edge(best.survey.compass, edit directions)
  while directions.pop() is some(direction) {
    if not best.may_gain_with(direction) { continue }

    other = best.redone(direction)
    if other.gain_over(best) > 0.0 {
      best = other
      best.queue_longest_edge(best.survey.compass, edit directions)
    }
  }

  best
}

fn Tidied.queue_longest_edge(self, compass: Compass, edit directions: List<F64>) {
  if longest_edge_direction(@survey.outline, compass) is some(direction) {
    directions.push_unique(direction)
  }
}

// Tidies the same outline again, with only the direction changed.
fn Tidied.redone(self, direction: F64) -> Tidied {
  proved require @can_be_redone()
  claim result.is_redone_from(self)

  tidy(@survey.outline, Compass { ..@survey.compass, direction }, @draft.max_move, @survey.max_jog)
}

spec fn Tidied.can_be_redone(self) -> Bool {
  @survey.outline.is_simple() and is_sound(@survey, @draft)
}

spec fn Tidied.is_redone_from(self, other: Tidied) -> Bool {
  Survey { outline, compass, max_jog, .. } = other.survey
  @is_for(outline, compass.tolerance, other.draft.max_move, max_jog)
    and @survey.compass.has_diagonals == compass.has_diagonals
}

// Even if no snap was given up, another direction may bring more edges within the tolerance, or
// make room to merge a short one that's outside it.
fn Tidied.may_gain_with(self, direction: F64) -> Bool {
  if direction == @survey.compass.direction { return false }

  compass = Compass { ..@survey.compass, direction }
  most = @length_of(edge => {
    step = @survey.outline.edge(edge).step()
    step.length() <= @survey.max_jog or compass.heading_of(step) is not none
  })

  most > @snapped_or_merged_length()
}

fn Tidied.snaps_or_merges_everything(self) -> Bool { @draft.sides.all(is_snapped_or_merged) }

fn Tidied.gave_up_a_snap(self) -> Bool {
  @draft.all_sides()
    .any(side => not is_snapped_or_merged(side) and @survey.heading(side.first) is not none)
}

// A side that has a line is a wall, and each of a wall's edges is either snapped or a merged jog.
fn is_snapped_or_merged(side: Side) -> Bool { side.line is not none }

fn Tidied.gain_over(self, other: Tidied) -> F64 {
  @snapped_or_merged_length() - other.snapped_or_merged_length()
}

fn Tidied.total_movement(self) -> F64 {
  @draft.all_sides()
    .sum(side => @draft.corner(side.first).distance_to(@draft.outline.point(side.first)))
}

fn Tidied.snapped_or_merged_length(self) -> F64 {
  @length_of(edge => is_snapped_or_merged(@draft.side_at(edge)))
}

fn Tidied.length_of(self, is_counted: fn(Size) -> Bool) -> F64 {
  var total = 0.0
  for edge in 0..@survey.outline.edge_count() {
    if is_counted(edge) { total += @survey.outline.edge(edge).length() }
  }

  total
}
