import random { Rng }
import ../tests/support/draws { pick, shaken }
import ../tests/support/options { level_compass }
import ../tests/support/shapes { points, rotated }
import ./geometry { Point }
import ./outline { Outline }

data Snapped { corners: List<Point>, given_up: List<(Int, Obstacle)> }

// Snaps an outline to the axes, with a tolerance of 10 degrees.
fn snap(traced: [Point], max_move: F64, pinned: [Int] = []) -> Snapped {
  outline = Outline(traced, pinned)
  survey = Survey(outline, level_compass, max_move)
  var draft = Draft(outline, max_move), given_up = List<(Int, Obstacle)>()
  for edge, met in snap_walls(survey, edit draft) {
    if met is some(obstacle) and draft.side_at(edge).line is none {
      given_up.push((edge, obstacle))
    }
  }

  Snapped { corners: draft.all_sides().map(side => draft.corner(side.first)), given_up }
}

fn Snapped.is_near(self, expected: [(F64, F64)]) -> Bool {
  @corners.size == expected.size
    and points(expected).all(point => @corners.any(corner => corner.distance_to(point) < 1e-9))
}

test "a wall is placed where it keeps the area" {
  snapped = snap(points([(0, 0), (2, 0.2), (10, 0), (10, 6), (0, 6)]), 0.5)
  expect snapped.is_near([(0, 0.1), (10, 0.1), (10, 6), (0, 6)])
}

test "a wall of unequal edges keeps the area too" {
  // The edges cut 0.2 and 1.6 off the rectangle, which is a strip 0.18 deep.
  snapped = snap(points([(0, 0), (2, 0.2), (10, 0.2), (10, 6), (0, 6)]), 0.5)
  expect snapped.is_near([(0, 0.18), (10, 0.18), (10, 6), (0, 6)])
}

test "of two edges that can't both be snapped, the longer is" {
  // Either edge of the front can be leveled about the bend, but together they rise too far.
  (bend, shorter) = each((10.0, 1), (4.0, 0))
  snapped = snap(points([(0, 0), (bend, 0.305), (14, 0.61), (14, 6), (0, 6)]), 0.3)
  expect snapped.given_up == [(shorter, :too_far)]
}

test "a wall turns about a pinned corner" {
  snapped = snap(points([(0, 0), (10, 0.4), (10, 6), (0, 6)]), 0.5, [1])
  expect snapped.is_near([(0, 0.4), (10, 0.4), (10, 6), (0, 6)])
}

test "a wall shifts so that a corner needn't slide too far" {
  // The second edge rises 1 in 3, so its corner slides three times as far as the wall moves.
  snapped = snap(points([(0, 0), (10, 0.4), (19, 3.4), (19, 6), (0, 6)]), 0.1 * 10.0.sqrt())
  expect snapped.is_near([(0, 0.3), (9.7, 0.3), (19, 3.4), (19, 6), (0, 6)])
}

test "a snap is given up if it would move a corner too far, or a pinned one at all" {
  traced = points([(0, 0), (10, 0.8), (10, 6), (0, 6)])
  expect snap(traced, 0.41).given_up == []
  expect snap(traced, 0.39) == Snapped { corners: traced, given_up: [(0, :too_far)] }
  expect snap(traced, 9.0, [0, 1]) == Snapped { corners: traced, given_up: [(0, :pinned)] }
}

test "a snap is given up if it would cross the outline" {
  traced = points([(0, 0), (10, 0.4), (10, 6), (5, 6), (2, 0.3), (0, 6)])
  expect snap(traced, 0.5, [1]) == Snapped { corners: traced, given_up: [(0, :would_cross)] }
}

test "a wall turns about its end if that keeps it clear of the outline" {
  traced = points([(0, 0), (10, 0.4), (10, 6), (5, 6), (2, 0.15), (0, 6)])
  expect snap(traced, 0.5).is_near([(0, 0), (10, 0), (10, 6), (5, 6), (2, 0.15), (0, 6)])
}

test "a wall turns about its far end too" {
  traced = points([(0, 0.4), (10, 0), (10, 6), (8, 0.15), (5, 6), (0, 6)])
  expect snap(traced, 0.5).is_near([(0, 0), (10, 0), (10, 6), (8, 0.15), (5, 6), (0, 6)])
}

test "a piece of a bent wall joins the piece after it" {
  traced = points([(0, 1.5), (10, 0), (15, 0.1), (20, 0), (25, 0.1), (30, 0), (30, 9), (0, 9)])
  snapped = snap(traced, 0.4)
  expect snapped.given_up == [(0, :too_far)]
  expect snapped.is_near([(0, 1.5), (10.0 - 1.0 / 3.0, 0.05), (30, 0.05), (30, 9), (0, 9)])
}

test "the straight part of a bent wall is snapped, and the rest is given up" {
  traced = points([(0, 0), (5, 0.1), (10, 0), (15, 0.1), (20, 0), (30, 1.5), (30, 9), (0, 9)])
  snapped = snap(traced, 0.4)
  expect snapped.given_up == [(4, :too_far)]
  expect snapped.is_near([(0, 0.05), (20.0 + 1.0 / 3.0, 0.05), (30, 1.5), (30, 9), (0, 9)])
}

test "a wall that would cross is snapped as far as it's clear" {
  // The tip at (7, -0.05) reaches into a dip in the wall.
  traced = points([(0, 0), (5, 0), (7, -0.2), (9, 0), (9, 6), (7, -0.05), (5, 6), (0, 6)])
  snapped = snap(traced, 0.3, [0])

  // The edge into the dip is left to join the two levels. It would fit lower down but for the pin.
  expect snapped.given_up == [(1, :pinned)]
  expect snapped.corners[2].y == snapped.corners[3].y and snapped.corners[3].y < -0.05
}

test "the walls of a narrow passage are snapped together, though either alone would cross" {
  snapped = snap(points([(0, 0), (10, 0.4), (10, 0.5), (0, 0.1)]), 0.3)
  expect snapped.is_near([(0, 0.2), (10, 0.2), (10, 0.3), (0, 0.3)]) and snapped.given_up == []
}

test "walls of short edges are snapped together, though either alone would reverse an edge" {
  traced =
    points([(0, 0), (10, 0.4), (10, 0.45), (10.4, 6), (10.35, 6), (0, 6.4), (0, 6.35), (0, 0.05)])
  snapped = snap(traced, 0.4)
  expect snapped.corners.size == 4 and snapped.given_up == []
}

// A shaky walk that turns to another heading at each corner. It often crosses itself.
fn shaky_walk(edit rng: Rng) -> List<Point> {
  var corners = List<Point>(), at = Point { x: 0.0, y: 0.0 }, degrees = 0.0
  for _ in 0..rng.between(4, 7) {
    corners.push(shaken(edit rng, at, 0.0, 0.7))
    degrees += 45.0 * F64(rng.between(1, 7))
    at += rotated(points([(pick(edit rng, [0.5, 3.0, 6.0, 12.0]), 0.0)]), degrees)[0]
  }

  corners
}

test "a wall that's given up wouldn't fit with the shorter ones left as traced" (seed: Int) {
  var rng = random.new(seed)
  for _ in 0..200 {
    outline = Outline(shaky_walk(edit rng), []) catch :crosses_itself(_, _) { continue }
    survey = Survey(outline, level_compass, 0.0)
    var draft = Draft(outline, 0.3), longer = List<Side>()
    _ = snap_walls(survey, edit draft)

    // Either of two equally long walls may win, so the one that did comes first.
    walls =
      survey.walls().sorted_by(wall => (-survey.length(wall), wall_at(draft, wall.first) != wall))
    for wall in walls {
      var bare = Draft(outline, 0.3)
      bare.try_together(longer)
      has_all = longer.all(other => bare.side_at(other.first) == other)
      fits = try_wall(survey, edit bare, wall) is none

      if wall_at(draft, wall.first) == wall {
        longer.push(draft.side_at(wall.first))
      } else if has_all {  // A longer wall may need a shorter one's snap, and then that has to stay.
        expect not fits
      }

      // A wall that went in as pieces may have moved since the shorter walls were tried.
      if wall.count > 1 and not (fits and has_all) { break }
    }
  }
}
