// Tidies the two kinds of outline whose time is known to grow with the square of their size.

import random
import squaring { Options, Point }
import ../tests/support/draws { shaken }
import ../tests/support/options { level, usual }
import ./support/cases { comb, timed }

// A passage that winds around itself, so that the bounds of its parts all overlap.
fn spiral(turns: Int) -> List<Point> {
  var rng = random.new(2), outer = List<Point>(), inner = List<Point>()
  for i in 0..4 * turns {
    (x, y) = [(1.0, 1.0), (-1.0, 1.0), (-1.0, -1.0), (1.0, -1.0)][i % 4]
    corner = Point { x: x * (9.0 + 4.0 * F64((i + 1) / 4)), y: y * (9.0 + 4.0 * F64(i / 4)) }
    outer.push(shaken(edit rng, corner, 0.0, 0.1))
    inner.push(corner - Point { x, y } * 2.0)
  }

  outer + inner.reversed()
}

fn main() {
  timed("spiral", spiral(2_500), usual).check_counts(20_000, 0)

  // Every wall is nearly in line with thousands of others, and none can move to join them.
  pinned = List.filled_by(10_000, i => 2 * i)
  timed("pinned comb", comb(5_000), Options { ..level, pinned }).check_counts(20_001, 0)
}
