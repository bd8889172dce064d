import random { Rng }
import ../tests/support/draws { any_angle, between }
import ../tests/support/shapes { points, rotated }
import ./compass { Compass }
import ./geometry { Point }
import ./outline { Outline }
import ./snapping { snap_walls }

// A row of fronts that are nearly in line, with porches between them. Some have a spike or another
// wall so close behind them that they can't move far.
fn crowded_terrace(edit rng: Rng) -> List<Point> {
  var front = List<(F64, F64)>(), back = List<(F64, F64)>(), x = 0.0
  for _ in 0..rng.between(2, 8) {
    end = x + between(edit rng, 2.0, 11.0)
    y = if rng.chance(0.3) { 0.0 } else { between(edit rng, -0.3, 0.1) }
    front.extend([(x, y), (end, y), (end, -3.0), (end + 2.0, -3.0)])

    behind = y + between(edit rng, 0.01, 0.16)
    match rng.below(4) {
      0 => back.extend([(x + 0.5, 6.0), (x + 1.0, behind), (x + 1.5, 6.0)])
      1 => back.extend([(x + 0.5, 6.0), (x + 0.5, behind), (end - 0.5, behind), (end - 0.5, 6.0)])
      else => {}
    }

    x = end + 2.0
  }

  points(front + [(x, 6.0)] + back.reversed() + [(0.0, 6.0)])
}

test "a wall only moves toward the walls that it ends up in line with" (seed: Int) {
  var rng = random.new(seed)
  direction = any_angle(edit rng)
  traced = rotated(crowded_terrace(edit rng), direction + 45.0 * F64(rng.below(8)))
  pinned = List.filled_by(rng.below(3), _ => rng.below(traced.size))
  max_move = if rng.chance(0.5) { 1.0 } else { between(edit rng, 0.0, 0.3) }

  outline = Outline(traced, pinned)
  survey = Survey(outline, Compass { direction, tolerance: 1.0, has_diagonals: true }, 0.3)
  var draft = Draft(outline, max_move)
  _ = snap_walls(survey, edit draft)
  before = copy draft
  align_walls(survey, edit draft)

  for side in draft.all_sides() {
    line = side.line else continue
    row = draft.all_sides().filter(other => {
      other.line is some(own)
        and own.heading % 180 == line.heading % 180
        and line.gap_from(draft.corner(other.first)).abs() < 1e-11
    })

    // The line is among those that its walls came from, so each of them moved toward another.
    moves =
      row.map(other => (line.gap_from(before.corner(other.first)), before.segment(other).length()))
    expect moves.any(((move, _)) => move < 1e-9) and moves.any(((move, _)) => move > -1e-9)

    // If nothing holds them back it's their own mean, so no other wall has pulled it.
    if pinned.is_empty() and max_move == 1.0 {
      expect moves.sum(((move, length)) => move * length).abs() < 1e-9
    }
  }
}
