// Tidies outlines far larger than a building's, in shapes that make each step work hard.

import random
import squaring { Options, Point }

const usual = Options { tolerance: 10.0, max_move: 0.3 }

// A shaky comb, whose teeth all have to be squared and aligned.
fn comb(teeth: Int) -> List<Point> {
  var rng = random.new(1), corners = List<Point>()
  for tooth in 0..teeth {
    for (x, y) in [(0.0, 0.0), (0.0, 5.0), (2.0, 5.0), (2.0, 0.0)] {
      shake = Point { x: rng.float(), y: rng.float() } * 0.1
      corners.push(Point { x: 4.0 * F64(tooth) + x, y } + shake)
    }
  }

  corners + [Point { x: 4.0 * F64(teeth) - 2.0, y: -9.0 }, Point { x: 0.0, y: -9.0 }]
}

// A circle, whose walls are all too bent to be snapped whole.
fn circle(count: Int) -> List<Point> {
  List.filled_by(count, i => {
    angle = (360.0 * F64(i) / F64(count)).to_radians()
    Point { x: angle.cos(), y: angle.sin() } * 1000.0
  })
}

// A flight of tiny steps, which is one wall with too many jogs to merge.
fn stairs(steps: Int) -> List<Point> {
  List.filled_by(2 * steps + 1, i => Point { x: 2.0 * F64((i + 1) / 2), y: 0.25 * F64(i / 2) })
    + [Point { x: 0.0, y: 0.25 * F64(steps) }]
}

// The same, but each step is a little higher than the last.
fn steepening_stairs(steps: Int) -> List<Point> {
  stairs(steps).map(point => Point { ..point, y: point.y * (0.5 + point.y / F64(steps)) })
}

// A passage that winds around itself, so that the bounds of its parts all overlap.
fn spiral(turns: Int) -> List<Point> {
  var rng = random.new(2), outer = List<Point>(), inner = List<Point>()
  for i in 0..4 * turns {
    (x, y) = [(1.0, 1.0), (-1.0, 1.0), (-1.0, -1.0), (1.0, -1.0)][i % 4]
    corner = Point { x: x * (9.0 + 4.0 * F64((i + 1) / 4)), y: y * (9.0 + 4.0 * F64(i / 4)) }
    outer.push(corner + Point { x: rng.float(), y: rng.float() } * 0.1)
    inner.push(corner - Point { x, y } * 2.0)
  }

  outer + inner.reversed()
}

// A room whose front zigzags 0.16 deep, with its points this far apart.
fn zigzag(edges: Int, spacing: F64) -> List<Point> {
  List.filled_by(edges + 1, i => Point { x: spacing * F64(i), y: 0.16 * F64(i % 2) })
    + [Point { x: spacing * F64(edges), y: 4.0 }, Point { x: 0.0, y: 4.0 }]
}

// A room whose front dips again and again under a spike, so that it can't be smoothed whole.
fn spiked(spikes: Int) -> List<Point> {
  front = List.filled_by(10 * spikes + 1, i => Point {
    x: F64(i),
    y: if i % 10 == 5 { -0.18 } else { 0.0 },
  })

  back = List.filled_by(3 * spikes, i => Point {
    x: F64(10 * (i / 3) + 4 + i % 3),
    y: if i % 3 == 1 { -0.05 } else { 6.0 },
  })

  front + [Point { x: 10.0 * F64(spikes), y: 6.0 }] + back.reversed() + [Point { x: 0.0, y: 6.0 }]
}

// A row of fronts that are nearly in line, each with a spike close behind it. Leaving out those
// that can't reach their mean line moves it out of reach of more.
fn crowded_terrace(fronts: Int) -> List<Point> {
  var rng = random.new(3), front = List<(F64, F64)>(), back = List<(F64, F64)>()
  for i in 0..fronts {
    (x, y) = (8.0 * F64(i), -0.28 * rng.float())
    front.extend([(x, y), (x + 6.0, y), (x + 6.0, -3.0), (x + 8.0, -3.0)])
    back.extend([(x + 1.0, 6.0), (x + 3.0, y + 0.001 + 0.2 * rng.float()), (x + 5.0, 6.0)])
  }

  (front + [(8.0 * F64(fronts), 6.0)] + back.reversed() + [(0.0, 6.0)]).map(((x, y)) => Point {
    x,
    y,
  })
}

// A flight of leaning steps. On a grid of 1, each wall has no room until the next has moved, and
// the back wall can't move at all.
fn leaning_stairs(steps: Int) -> List<Point> {
  flight = List.filled_by(2 * steps + 1, i => {
    lean = if i % 2 == 0 { Point { x: 0.16, y: -0.24 } } else { Point { x: -0.24, y: 0.16 } }
    Point { x: 5.0 * F64((i + 1) / 2), y: 5.0 * F64(i / 2) } + lean
  })

  top = 5.0 * F64(steps)
  flight + [Point { x: -20.4, y: 1.5 * top }, Point { x: -20.4, y: 60.0 }]
}

// Tidies an outline, and checks that it has at most this many corners and given-up snaps afterward.
fn run(name: Str, traced: [Point], options: Options, max_corners: Int, max_given_up: Int) {
  start = Clock.monotonic()
  squared = squaring.square_up(traced, options)
  Console.print("{name}: {traced.size} corners in {Clock.monotonic() - start}")

  if squared.corners.size > max_corners { panic("{squared.corners.size} corners are left") }
  if squared.given_up().size > max_given_up {
    panic("{squared.given_up().size} snaps were given up")
  }
}

// Aligning should add only a part to the time that the other steps take. When it was quadratic, it
// made this comb take five times as long.
fn check_aligning() {
  teeth = 100_000
  traced = comb(teeth)
  level = Options { ..usual, direction: 0.0 }

  start = Clock.monotonic()
  _ = squaring.square_up(traced, Options { ..level, max_jog: 0.0 })
  middle = Clock.monotonic()
  aligned = squaring.square_up(traced, level).points()
  end = Clock.monotonic()
  Console.print("long comb: {end - middle} with aligning, and {middle - start} without")

  if aligned.count(point => point.y == aligned[1].y) != 2 * teeth { panic("a tip is out of line") }
  if end - middle > (middle - start) * 3 { panic("aligning takes too long") }
}

// The order of a wall's jogs shouldn't matter much to the time that it takes to cut it up.
fn check_cutting() {
  steps = 20_000
  level = Options { ..usual, direction: 0.0 }

  start = Clock.monotonic()
  _ = squaring.square_up(stairs(steps), level)
  middle = Clock.monotonic()
  run("steepening stairs", steepening_stairs(steps), level, steps, 0)
  if Clock.monotonic() - middle > (middle - start) * 8 { panic("cutting takes too long") }
}

// Cutting a zigzag at each of its points shouldn't take quadratic time.
fn check_zigzag() {
  traced = zigzag(100_000, 0.5)
  level = Options { ..usual, direction: 0.0 }

  start = Clock.monotonic()
  smoothed = squaring.square_up(traced, Options { ..level, wobble: 0.2 }).points()
  middle = Clock.monotonic()
  kept = squaring.square_up(traced, Options { ..level, wobble: 0.05 }).points()
  end = Clock.monotonic()
  Console.print("zigzag: {middle - start} to smooth it, and {end - middle} to keep it")

  if smoothed.size != 4 { panic("{smoothed.size} corners are left") }
  for i, (x, y) in [(0.0, 0.08), (50_000.0, 0.08), (50_000.0, 4.0), (0.0, 4.0)] {
    if smoothed[i].distance_to(Point { x, y }) > 0.001 { panic("corner {i} is out of place") }
  }

  if kept != traced { panic("the zigzag didn't come back as traced") }
  if end - middle > (middle - start) * 30 { panic("keeping the zigzag takes too long") }
}

// Checks how many edges are left off a grid, and that it doesn't take quadratic time.
fn check_grid(name: Str, traced: [Point], grid: F64, off_grid: Int) {
  level = Options { ..usual, direction: 0.0 }

  start = Clock.monotonic()
  _ = squaring.square_up(traced, level)
  middle = Clock.monotonic()
  squared = squaring.square_up(traced, Options { ..level, grid })
  end = Clock.monotonic()
  Console.print("{name}: {end - middle} with a grid, and {middle - start} without")

  if squared.off_grid.size != off_grid { panic("{squared.off_grid.size} edges are off the grid") }
  if end - middle > (middle - start) * 20 { panic("the grid takes too long") }
}

fn main() {
  run("comb", comb(25_000), usual, 100_000, 0)
  check_aligning()
  run("crowded terrace", crowded_terrace(15_000), usual, 105_002, 0)
  run("stairs", stairs(50_000), usual, 50_000, 0)
  check_cutting()
  run("spiral", spiral(2_500), usual, 20_000, 0)

  // A circle has 44,444 edges within 10 degrees of a heading, and only the flattest can be snapped.
  run("circle", circle(100_000), usual, 99_900, 44_300)

  // Every wall is nearly in line with thousands of others, and none can move to join them.
  pinned = List.filled_by(10_000, i => 2 * i)
  run("pinned comb", comb(5_000), Options { ..usual, direction: 0.0, pinned }, 20_001, 0)

  check_zigzag()
  wobbly = Options { ..usual, wobble: 0.2 }
  run("crowded zigzag", zigzag(100_000, 1e-5), Options { ..usual, wobble: 0.05 }, 100_003, 100_000)
  run("smoothed circle", circle(100_000), wobbly, 300, 150)
  run("smoothed comb", comb(25_000), wobbly, 100_000, 0)
  run("spiked front", spiked(8_000), wobbly, 24_006, 16_000)

  check_grid("comb", comb(25_000), 0.5, 0)
  check_grid("leaning stairs", leaning_stairs(25_000), 1.0, 3)
  check_grid("leaning stairs, turned", leaning_stairs(25_000).map(point => -point), 1.0, 3)
}
