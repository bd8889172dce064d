// Estimates an outline's main direction, from -45 to 45 degrees.

import ./compass { Compass, angle_of, is_square, nearest_zero }
import ./geometry { Point }
import ./outline { Outline }
import ./walls { Survey, Wall }

// A window much wider than this holds most of the edges wherever it's put, and so tells us nothing.
const max_window_radius = 15.0

// Each round may change which edges are within the tolerance. They seldom change after the second.
const refining_rounds = 3

// An angle, and the length of the edge or the wall that has it.
data Vote { angle: F64, length: F64 }

// Finds the direction that the most length is nearly square to, and averages the edges near it.
pub fn mean_direction(outline: Outline, tolerance: F64, has_diagonals: Bool) -> F64 {
  steps = List.filled_by(outline.edge_count(), edge => outline.edge(edge).step())
  var direction = busiest_angle(steps, min(tolerance, max_window_radius))
  for _ in 0..refining_rounds {
    direction += mean_deviation(steps, Compass { direction, tolerance, has_diagonals })
  }

  nearest_zero(direction, 90.0)
}

// Returns the angle of the step that has the most length within `radius` of being square to it.
fn busiest_angle(steps: [Point], radius: F64) -> F64 {
  votes = steps
    .map(step => Vote { angle: nearest_zero(angle_of(step), 90.0), length: step.length() })
    .sorted_by(vote => vote.angle)

  // The votes are repeated on each side, so that a window can reach past 45 degrees either way.
  circle = [-90.0, 0.0, 90.0].flat_map(shift => {
    votes.map(vote => Vote { ..vote, angle: vote.angle + shift })
  })

  var best = Vote { angle: 0.0, length: 0.0 }, length = 0.0, start = 0, end = 0
  for vote in votes {
    while end < circle.size and circle[end].angle <= vote.angle + radius {
      length += circle[end].length
      end += 1
    }

    while circle[start].angle < vote.angle - radius {
      length -= circle[start].length
      start += 1
    }

    if length > best.length { best = Vote { angle: vote.angle, length } }
  }

  best.angle
}

// The nearly square steps are turned to heading 0 and laid end to end, so the wobbles in a wall
// cancel. Diagonals are left out, since a cut corner is often not meant to be exactly 45 degrees.
fn mean_deviation(steps: [Point], compass: Compass) -> F64 {
  var total = Point { x: 0.0, y: 0.0 }
  for step in steps {
    if compass.heading_of(step) is some(heading) and is_square(heading) {
      radians = compass.deviation(step, heading).to_radians()
      total += Point { x: radians.cos(), y: radians.sin() } * step.length()
    }
  }

  angle_of(total)
}

// Returns directions that may suit better than the mean. One is the median wall's, since a single
// skewed wall pulls the mean away from all the rest. The other is that of the longest wall that's
// pinned at both ends, since it can't turn.
pub fn other_directions(survey: Survey) -> List<F64> {
  walls = survey.walls()
  square = walls.filter(wall => is_square(wall.heading)).map(wall => vote_of(survey, wall))
  held = walls.filter(wall => survey.is_held(wall)).map(wall => vote_of(survey, wall))
  [median(square), held.max_by(vote => vote.length)?.angle].filter_map(deviation => {
    nearest_zero(survey.compass.direction + try deviation, 90.0)
  })
}

// Returns the direction of the longest edge that's nearly square by a compass, if any is.
pub fn longest_edge_direction(outline: Outline, compass: Compass) -> F64? {
  var direction: F64? = none, longest = 0.0
  for edge in 0..outline.edge_count() {
    step = outline.edge(edge).step()
    length = step.length()
    if length > longest and compass.heading_of(step) is some(heading) and is_square(heading) {
      direction = nearest_zero(angle_of(step), 90.0)
      longest = length
    }
  }

  direction
}

fn vote_of(survey: Survey, wall: Wall) -> Vote {
  chord = survey.outline.point(wall.end()) - survey.outline.point(wall.first)
  Vote { angle: survey.compass.deviation(chord, wall.heading), length: chord.length() }
}

// Returns the angle that has half of the length on each side of it.
fn median(votes: [Vote]) -> F64? {
  var remaining = votes.sum(vote => vote.length) / 2.0
  for vote in votes.sorted_by(vote => vote.angle) {
    remaining -= vote.length
    if remaining <= 0.0 { return vote.angle }
  }

  none
}
