// What the scripts that tidy large outlines share.

import random
import squaring { Options, Point, Squared }
import ../../tests/support/draws { shaken }

// A shaky comb, whose teeth all have to be squared and aligned.
pub fn comb(teeth: Int) -> List<Point> {
  var rng = random.new(1), corners = List<Point>()
  for tooth in 0..teeth {
    for (x, y) in [(0.0, 0.0), (0.0, 5.0), (2.0, 5.0), (2.0, 0.0)] {
      corners.push(shaken(edit rng, Point { x: 4.0 * F64(tooth) + x, y }, 0.0, 0.1))
    }
  }

  corners + [Point { x: 4.0 * F64(teeth) - 2.0, y: -9.0 }, Point { x: 0.0, y: -9.0 }]
}

// A circle, whose walls are all too bent to be snapped whole.
pub fn circle(count: Int) -> List<Point> {
  List.filled_by(count, i => {
    angle = (360.0 * F64(i) / F64(count)).to_radians()
    Point { x: angle.cos(), y: angle.sin() } * 1000.0
  })
}

pub data Timed { name: Text, squared: Squared, time: Duration }

// Tidies an outline, and prints how long that took.
pub fn timed(name: Str, traced: [Point], options: Options) -> Timed {
  start = Clock.monotonic()
  squared = squaring.square_up(traced, options)
  time = Clock.monotonic() - start
  Console.print("{name}: {traced.size} corners in {time}")
  Timed { name, squared, time }
}

// Two runs are compared, since their own times depend on the machine.
pub fn Timed.check_time(self, max_ratio: Int, baseline: Timed) {
  if @time > baseline.time * max_ratio {
    panic("{@name} takes over {max_ratio} times as long as {baseline.name}")
  }
}

pub fn Timed.check_counts(self, max_corners: Int, max_given_up: Int) {
  (corners, given_up) = (@squared.corners.size, @squared.given_up().size)
  if corners > max_corners { panic("{corners} corners are left") }
  if given_up > max_given_up { panic("{given_up} snaps were given up") }
}
