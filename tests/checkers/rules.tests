// Checks an answer against the rules in README.md and NOTES.md. It's slow and plain, and does its
// own geometry. The exception is `expect_good_mean_stays`, which takes the mean direction from the
// package, and so can't tell whether that's right.

import big { Integer }
import squaring { Heading, Options, Point, Squared, square_up }
import ../support/shapes { retraced }
import ./direction_rules { expect_good_mean_stays, expect_no_better_direction }
import ./grid_rules { expect_grid }
import ./obstacles { expect_obstacles, is_aligned }
import ./pieces { pieces_of }
import ./plane { cross, distance, dot, step_at }

pub fn expect_rules(traced: [Point], options: Options, squared: Squared) {
  tidied = squared.points()
  rounding = 1e-12 * extent(traced)

  for corner in squared.corners {
    expect distance(corner.at, traced[corner.source]) <= options.max_move
  }

  match options.direction {
    some(given) => expect squared.direction == given
    none => expect squared.direction.abs() <= 45.0
  }

  for pin in options.pinned { expect tidied.has(traced[pin]) }
  expect is_simple(tidied)
  expect twice_area(tidied).sign() == twice_area(traced).sign()

  expect_no_pinch(traced, squared)
  expect_each_edge_once(traced, squared)
  expect_stretches(traced, options, squared, rounding)
  if options.grid == 0.0 {
    expect squared.off_grid == []
    expect_obstacles(traced, options, squared, rounding)
    expect_no_dragged_wall(traced, options, squared, rounding)
    if options.direction is none {
      expect_no_better_direction(traced, options, squared)
      expect_good_mean_stays(traced, options, squared)
    }

    if options.wobble > 0.0 { expect_none_left_apart(traced, options, squared, rounding) }
  } else {
    // Snaps, merges and stretches are settled before the grid, which has to leave them as they are.
    plain = square_up(traced, Options { ..options, grid: 0.0 })
    expect_grid(traced, options, squared, plain, rounding)
  }

  for piece in pieces_of(squared) {
    path = path_of(traced, piece.first_edge, piece.edge_count)
    (from, to) = (path[0], path[piece.edge_count])
    tidied_edge = squared.edges[piece.first_edge].tidied_edge
    start = tidied[tidied_edge]
    end = tidied[(tidied_edge + 1) % tidied.size]
    for point in path {
      expect distance_to_segment(point, start, end) <= options.max_move + rounding
    }

    headings = if options.diagonals {
      [0, 45, 90, 135, 180, 225, 270, 315][..]
    } else {
      [0, 90, 180, 270][..]
    }

    errors = headings.map(heading => degrees_off(to - from, squared.direction + F64(heading)))
    least_error = errors.min() else 0.0

    match piece.fate {
      :snapped(heading) | :given_up(heading, _) => {
        error = errors[headings.find(heading) else panic("that heading wasn't asked for")]
        expect error <= min(options.tolerance, least_error) + 1e-9
      }
      :outside_tolerance => expect least_error > options.tolerance - 1e-9
      :merged | :smoothed => {}
    }

    match piece.fate {
      :snapped(heading) => {
        expect runs_along(end - start, step_at(squared.direction + F64(heading)), rounding)
      }
      :outside_tolerance | :given_up(_, _) => {
        along = (to - from) / distance(from, to)
        expect runs_along(end - start, along, rounding)
        expect cross(along, start - from).abs() <= rounding
      }
      :merged => expect distance(from, to) <= (options.max_jog else options.max_move)
      :smoothed => panic("only an edge in a stretch is smoothed")
    }
  }
}

// Returns the points of a run of edges, with both of its ends.
fn path_of(traced: [Point], first: Size, count: Size) -> List<Point> {
  List.filled_by(count + 1, i => traced[(first + i) % traced.size])
}

fn stray(path: [Point]) -> F64 {
  path.map(point => distance_to_segment(point, path[0], path[path.size - 1])).max() else 0.0
}

fn expect_stretches(traced: [Point], options: Options, squared: Squared, rounding: F64) {
  expect options.wobble > 0.0 or squared.stretches.is_empty()
  expect squared.stretches.map(stretch => stretch.first_edge).is_sorted()
  expect pieces_of(squared).sum(piece => piece.edge_count) == traced.size

  for stretch in squared.stretches {
    var path = path_of(traced, stretch.first_edge, stretch.edge_count)
    expect stray(path) <= options.wobble + rounding
    for i in 0..stretch.edge_count {
      edge = squared.edges[(stretch.first_edge + i) % traced.size]
      expect edge.fate == if path[i] == path[i + 1] { :merged } else { :smoothed }
      expect edge.tidied_edge == squared.edges[stretch.first_edge].tidied_edge
    }

    path.dedup()
    expect path.size > 2
    for pin in options.pinned { expect not path[1..path.size - 1].has(traced[pin]) }
  }
}

// Two neighbors that would make a stretch are only left apart if a rule forbids it.
fn expect_none_left_apart(traced: [Point], options: Options, squared: Squared, rounding: F64) {
  pieces = pieces_of(squared)
    .filter(piece => traced[piece.first_edge] != traced[(piece.first_edge + 1) % traced.size])
  sources = pieces.map(piece => piece.first_edge)
  for k, source in sources {
    before = sources[(k - 1).floor_mod(sources.size)]
    count = (sources[(k + 1) % sources.size] - before).floor_mod(traced.size)
    if stray(path_of(traced, before, count)) > options.wobble - rounding { continue }

    rest = sources.filter(other => other != source).map(other => traced[other])
    expect options.pinned.any(pin => traced[pin] == traced[source])
      or sources.any(other => {
        may_be_blunt_end(traced, source, other, options.wobble)
          or may_be_blunt_end(traced, other, source, options.wobble)
      })
      or rest.size < 3
      or not is_simple(rest)
      or twice_area(rest).sign() != twice_area(traced).sign()
      or any corner in 0..rest.size { clearance(rest, corner) < 4e-14 * extent(traced) }
  }
}

// Says whether two points are close, and the trace runs out to them and back for over four wobbles.
fn may_be_blunt_end(traced: [Point], first: Size, last: Size, wobble: F64) -> Bool {
  if first == last or distance(traced[first], traced[last]) > 2.5 * wobble { return false }

  [out, back] = [retraced(traced, first, -1), retraced(traced, last, 1)].filter_map(side => {
    far = try side.first_where(point => distance(point, side[0]) > 4.0 * wobble)
    (far - side[0]) / distance(far, side[0])
  }) else return false

  dot(out, back) > 0.5
}

pub fn extent(traced: [Point]) -> F64 {
  traced.map(point => distance(point, point * 0.0)).max() else 0.0
}

// A wall that took in a jog is within a quarter of the limit of where it would keep the area,
// unless it has a pin or may have been aligned afterward.
fn expect_no_dragged_wall(traced: [Point], options: Options, squared: Squared, rounding: F64) {
  for k, start in squared.corners {
    end = squared.corners[(k + 1) % squared.corners.size]
    count = (end.source - start.source).floor_mod(traced.size)
    path = path_of(traced, start.source, count)

    var snapped: Heading? = none, has_jog = false
    for i in 0..count {
      fate = squared.edges[(start.source + i) % traced.size].fate
      if fate is :snapped(heading) { snapped = heading }
      if fate == :merged and path[i] != path[i + 1] { has_jog = true }
    }

    heading = snapped else continue
    if not has_jog or options.pinned.any(pin => path.has(traced[pin])) { continue }
    if is_aligned(squared, k, heading, rounding) { continue }

    // This is the area between the wall and what was traced, over its length.
    along = step_at(squared.direction + F64(heading))
    var depth = 0.0
    for i in 0..count {
      share = dot(along, path[i + 1] - path[i]) / dot(along, path[count] - path[0])
      depth += share * (cross(along, path[i] - start.at) + cross(along, path[i + 1] - start.at))
        / 2.0
    }

    expect depth.abs() <= options.max_move / 4.0 + rounding
  }
}

// No corner is within rounding of an edge other than its own two, unless it was traced that way.
pub fn expect_no_pinch(traced: [Point], squared: Squared) {
  tidied = squared.points()
  size = extent(traced)
  for k, corner in squared.corners {
    if clearance(tidied, k) < 2e-14 * size {
      expect clearance(traced, corner.source) < 4e-14 * size
    }
  }
}

// Returns the distance from a corner to the nearest edge that doesn't end at it.
pub fn clearance(corners: [Point], corner: Size) -> F64 {
  at = corners[corner]
  var least = F64.infinity()
  for i, from in corners {
    to = corners[(i + 1) % corners.size]
    if from != at and to != at and from != to {
      least = min(least, distance_to_segment(at, from, to))
    }
  }

  least
}

// Going around the tidied outline passes each traced edge once, in order.
fn expect_each_edge_once(traced: [Point], squared: Squared) {
  sources = squared.corners.map(corner => corner.source)
  expect squared.edges.size == traced.size and sources.size >= 3 and sources.is_sorted()

  var passed = 0
  for k, source in sources {
    var edge = source, is_real = false
    while edge != sources[(k + 1) % sources.size] {
      expect squared.edges[edge].tidied_edge == k
      is_real = is_real or squared.edges[edge].fate != :merged
      edge = (edge + 1) % traced.size
      passed += 1
    }

    expect is_real
  }

  expect passed == traced.size
}

fn degrees_off(step: Point, degrees: F64) -> F64 {
  cross(step, step_at(degrees)).atan2(dot(step, step_at(degrees))).to_degrees().abs()
}

fn runs_along(step: Point, along: Point, rounding: F64) -> Bool {
  dot(step, along) > 0.0 and cross(step, along).abs() <= rounding
}

pub fn distance_to_segment(point: Point, from: Point, to: Point) -> F64 {
  along = (to - from) / distance(from, to)
  distance(point, from + along * dot(point - from, along).clamp(0.0, distance(from, to)))
}

// Tries every pair of edges, in exact arithmetic. No point may be the same as the next.
pub fn is_simple(corners: [Point]) -> Bool {
  n = corners.size
  for i in 0..n {
    (a, b, after) = (corners[i], corners[(i + 1) % n], corners[(i + 2) % n])
    if lies_on(after, a, b) or lies_on(a, b, after) { return false }

    for j in i + 2..(if i == 0 { n - 1 } else { n }) {
      if meets(a, b, corners[j], corners[(j + 1) % n]) { return false }
    }
  }

  true
}

fn meets(a: Point, b: Point, c: Point, d: Point) -> Bool {
  if max(a.x, b.x) < min(c.x, d.x) or max(c.x, d.x) < min(a.x, b.x) { return false }
  if max(a.y, b.y) < min(c.y, d.y) or max(c.y, d.y) < min(a.y, b.y) { return false }
  if lies_on(a, c, d) or lies_on(b, c, d) or lies_on(c, a, b) or lies_on(d, a, b) { return true }
  twice_area([a, b, c]).sign() * twice_area([a, b, d]).sign() < 0
    and twice_area([c, d, a]).sign() * twice_area([c, d, b]).sign() < 0
}

fn lies_on(point: Point, a: Point, b: Point) -> Bool {
  min(a.x, b.x) <= point.x <= max(a.x, b.x)
    and min(a.y, b.y) <= point.y <= max(a.y, b.y)
    and twice_area([a, b, point]).is_zero()
}

// The area is scaled by a power of two, and is negative if the corners run clockwise.
pub fn twice_area(corners: [Point]) -> Integer {
  var total = Integer.from_int(0)
  for i, a in corners {
    b = corners[(i + 1) % corners.size]
    total = total.add(whole(a.x).mul(whole(b.y))).sub(whole(a.y).mul(whole(b.x)))
  }

  total
}

fn whole(number: F64) -> Integer {
  (fraction, exponent) = number.frexp()
  Integer.from_int(fraction.ldexp(53).to_int() else panic("not finite")).shl(exponent + 1100)
}
