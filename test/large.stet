// Tidies outlines far larger than a building's, in shapes that make each step work hard.

import random
import squaring { Options, Point }
import ../tests/support/draws { between }
import ../tests/support/options { level, usual }
import ./support/cases { circle, comb, timed }

// A flight of tiny steps, which is one wall with too many jogs to merge.
fn stairs(steps: Int) -> List<Point> {
  List.filled_by(2 * steps + 1, i => Point { x: 2.0 * F64((i + 1) / 2), y: 0.25 * F64(i / 2) })
    + [Point { x: 0.0, y: 0.25 * F64(steps) }]
}

// The same, but each step is a little higher than the last.
fn steepening_stairs(steps: Int) -> List<Point> {
  stairs(steps).map(point => Point { ..point, y: point.y * (0.5 + point.y / F64(steps)) })
}

// A row of fronts that are nearly in line, each with a spike close behind it. Leaving out those
// that can't reach their mean line moves it out of reach of more.
fn crowded_terrace(fronts: Int) -> List<Point> {
  var rng = random.new(3), front = List<(F64, F64)>(), back = List<(F64, F64)>()
  for i in 0..fronts {
    (x, y) = (8.0 * F64(i), -between(edit rng, 0.0, 0.28))
    front.extend([(x, y), (x + 6.0, y), (x + 6.0, -3.0), (x + 8.0, -3.0)])
    back.extend([(x + 1.0, 6.0), (x + 3.0, y + between(edit rng, 0.001, 0.201)), (x + 5.0, 6.0)])
  }

  (front + [(8.0 * F64(fronts), 6.0)] + back.reversed() + [(0.0, 6.0)]).map(((x, y)) => Point {
    x,
    y,
  })
}

// Aligning should add only a part to the time that the other steps take. When it was quadratic, it
// made this comb take five times as long.
fn check_aligning() {
  teeth = 100_000
  traced = comb(teeth)
  unaligned = timed("long comb without aligning", traced, Options { ..level, max_jog: 0.0 })
  aligned = timed("long comb", traced, level)
  aligned.check_time(3, unaligned)

  corners = aligned.squared.points()
  if corners.count(point => point.y == corners[1].y) != 2 * teeth { panic("a tip is out of line") }
}

// The order of a wall's jogs shouldn't matter much to the time that it takes to cut it up.
fn check_cutting() {
  steps = 20_000
  even = timed("even stairs", stairs(steps), level)
  steepening = timed("steepening stairs", steepening_stairs(steps), level)
  steepening.check_time(8, even)
  steepening.check_counts(steps, 0)
}

fn main() {
  timed("comb", comb(25_000), usual).check_counts(100_000, 0)
  check_aligning()
  timed("crowded terrace", crowded_terrace(15_000), usual).check_counts(105_002, 0)
  timed("stairs", stairs(50_000), usual).check_counts(50_000, 0)
  check_cutting()

  // A circle has 44,444 edges within 10 degrees of a heading, and only the flattest can be snapped.
  timed("circle", circle(100_000), usual).check_counts(99_900, 44_300)
}
