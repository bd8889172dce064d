// What the scripts that tidy large outlines share.

import random
import squaring { Options, Point }
import ../../tests/support/draws { shaken }

// A shaky comb, whose teeth all have to be squared and aligned.
pub fn comb(teeth: Int) -> List<Point> {
  var rng = random.new(1), corners = List<Point>()
  for tooth in 0..teeth {
    for (x, y) in [(0.0, 0.0), (0.0, 5.0), (2.0, 5.0), (2.0, 0.0)] {
      corners.push(shaken(edit rng, Point { x: 4.0 * F64(tooth) + x, y }, 0.0, 0.1))
    }
  }

  corners + [Point { x: 4.0 * F64(teeth) - 2.0, y: -9.0 }, Point { x: 0.0, y: -9.0 }]
}

// A circle, whose walls are all too bent to be snapped whole.
pub fn circle(count: Int) -> List<Point> {
  List.filled_by(count, i => {
    angle = (360.0 * F64(i) / F64(count)).to_radians()
    Point { x: angle.cos(), y: angle.sin() } * 1000.0
  })
}

// Tidies an outline, and checks that it has at most this many corners and given-up snaps afterward.
pub fn run(name: Str, traced: [Point], options: Options, max_corners: Int, max_given_up: Int) {
  start = Clock.monotonic()
  squared = squaring.square_up(traced, options)
  Console.print("{name}: {traced.size} corners in {Clock.monotonic() - start}")

  if squared.corners.size > max_corners { panic("{squared.corners.size} corners are left") }
  if squared.given_up().size > max_given_up {
    panic("{squared.given_up().size} snaps were given up")
  }
}
