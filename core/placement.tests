import ../tests/support/shapes { points }
import ./compass { Compass }
import ./outline { Outline }

test "a wall's open range ends just where the draft starts to refuse it" {
  outline = Outline(points([(0, 0), (10, 0.1), (13, 3), (13, 6), (-1, 6)]), [])
  survey = Survey(outline, Compass { direction: 0.0, tolerance: 5.0, has_diagonals: true }, 0.0)
  var draft = Draft(outline, 0.5)

  // The diagonal after the wall uses up some of their corner's limit.
  diagonal = Wall { first: 1, count: 1, heading: 45 }
  offset = balanced_offset(survey, diagonal) + each(-0.2, 0.0, 0.2)
  expect draft.try_side(side_for(survey, diagonal, offset)) is none

  wall = Wall { first: 0, count: 1, heading: 0 }
  Range { low, high } = open_range(survey, draft, wall)
  (end, outward) = each((low, -1e-9), (high, 1e-9))
  expect draft.try_side(side_for(survey, wall, end + outward)) == :too_far
  expect draft.try_side(side_for(survey, wall, end - outward)) is none
}
