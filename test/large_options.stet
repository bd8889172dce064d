// Smooths outlines far larger than a building's, and puts them on a grid.

import squaring { Options, Point }
import ../tests/support/options { level, level_wobbly, usual, wobbly }
import ./support/cases { circle, comb, timed }

// A room whose front zigzags 0.16 deep, with its points this far apart.
fn zigzag(edges: Int, spacing: F64) -> List<Point> {
  List.filled_by(edges + 1, i => Point { x: spacing * F64(i), y: 0.16 * F64(i % 2) })
    + [Point { x: spacing * F64(edges), y: 4.0 }, Point { x: 0.0, y: 4.0 }]
}

// A room whose front dips again and again under a spike, so that it can't be smoothed whole.
fn spiked(spikes: Int) -> List<Point> {
  front = List.filled_by(10 * spikes + 1, i => Point {
    x: F64(i),
    y: if i % 10 == 5 { -0.18 } else { 0.0 },
  })

  back = List.filled_by(3 * spikes, i => Point {
    x: F64(10 * (i / 3) + 4 + i % 3),
    y: if i % 3 == 1 { -0.05 } else { 6.0 },
  })

  front + [Point { x: 10.0 * F64(spikes), y: 6.0 }] + back.reversed() + [Point { x: 0.0, y: 6.0 }]
}

// A flight of leaning steps. On a grid of 1, each wall has no room until the next has moved, and
// the back wall can't move at all.
fn leaning_stairs(steps: Int) -> List<Point> {
  flight = List.filled_by(2 * steps + 1, i => {
    lean = if i % 2 == 0 { Point { x: 0.16, y: -0.24 } } else { Point { x: -0.24, y: 0.16 } }
    Point { x: 5.0 * F64((i + 1) / 2), y: 5.0 * F64(i / 2) } + lean
  })

  top = 5.0 * F64(steps)
  flight + [Point { x: -20.4, y: 1.5 * top }, Point { x: -20.4, y: 60.0 }]
}

// Cutting a zigzag at each of its points shouldn't take quadratic time.
fn check_zigzag() {
  traced = zigzag(100_000, 0.5)
  smoothed = timed("smoothed zigzag", traced, level_wobbly)
  kept = timed("kept zigzag", traced, Options { ..level, wobble: 0.05 })
  kept.check_time(30, smoothed)

  corners = smoothed.squared.points()
  if corners.size != 4 { panic("{corners.size} corners are left") }
  for i, (x, y) in [(0.0, 0.08), (50_000.0, 0.08), (50_000.0, 4.0), (0.0, 4.0)] {
    if corners[i].distance_to(Point { x, y }) > 0.001 { panic("corner {i} is out of place") }
  }

  if kept.squared.points() != traced { panic("the zigzag didn't come back as traced") }
}

// Checks how many edges are left off a grid, and that it doesn't take quadratic time.
fn check_grid(name: Str, traced: [Point], grid: F64, off_grid: Int) {
  plain = timed("{name} without a grid", traced, level)
  gridded = timed("{name} with a grid", traced, Options { ..level, grid })
  gridded.check_time(20, plain)

  count = gridded.squared.off_grid.size
  if count != off_grid { panic("{count} edges are off the grid") }
}

fn main() {
  check_zigzag()
  timed("crowded zigzag", zigzag(100_000, 1e-5), Options { ..usual, wobble: 0.05 })
    .check_counts(100_003, 100_000)
  timed("smoothed circle", circle(100_000), wobbly).check_counts(300, 150)
  timed("smoothed comb", comb(25_000), wobbly).check_counts(100_000, 0)
  timed("spiked front", spiked(8_000), wobbly).check_counts(24_006, 16_000)

  check_grid("comb", comb(25_000), 0.5, 0)
  check_grid("leaning stairs", leaning_stairs(25_000), 1.0, 3)
  check_grid("turned leaning stairs", leaning_stairs(25_000).map(point => -point), 1.0, 3)
}
