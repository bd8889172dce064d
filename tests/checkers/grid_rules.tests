// Checks an answer with a grid against the one without it.

import squaring { Heading, Options, Point, Squared }
import ./plane { cross, distance, dot, step_at }
import ./rules { clearance, distance_to_segment, extent, is_simple, twice_area }

// `plain` is the answer without the grid.
data Case { traced: [Point], options: Options, squared: Squared, plain: Squared, rounding: F64 }

pub fn expect_grid(
  traced: [Point],
  options: Options,
  squared: Squared,
  plain: Squared,
  rounding: F64,
) {
  expect squared.direction == plain.direction
  expect squared.edges == plain.edges and squared.stretches == plain.stretches
  expect squared.corners.map(corner => corner.source) == plain.corners.map(corner => corner.source)
  expect squared.off_grid
    == List.filled_by(squared.corners.size, k => k).filter(k => squared.off_grid.has(k))

  var headings = List<Heading?>.filled(squared.corners.size, none)
  for i, heading in squared.headings() {
    if heading is not none { headings[squared.edges[i].tidied_edge] = heading }
  }

  case = Case { traced, options, squared, plain, rounding }
  for k, heading in headings {
    if heading is some(square) and square % 90 == 0 {
      case.expect_wall(k, square)
    } else {
      expect squared.off_grid.has(k)
      if heading is some(diagonal) { case.expect_moved_by(k, diagonal, 0.0) }
    }
  }
}

// A square wall is on its nearest line, or else it's listed, hasn't moved and couldn't.
fn Case.expect_wall(self, k: Size, heading: Heading) {
  across = @across(heading)
  level = dot(across, @plain.corners[k].at)
  inward = -level.abs().floor_mod(@options.grid).copysign(level)
  outward = inward + @options.grid.copysign(level)

  // Either line is allowed if rounding leaves it in doubt. The examples test what halfway does.
  shifts = [inward, outward].filter(shift => shift.abs() <= @options.grid / 2.0 + @rounding)
  if @squared.off_grid.has(k) {
    @expect_moved_by(k, heading, 0.0)
    expect shifts.all(shift => shift.abs() > @rounding / 100.0)
    expect shifts.any(shift => @may_break_a_rule(k, across * shift))
  } else {
    made = dot(across, @corner(k)) - level
    shift = shifts.min_by(shift => (shift - made).abs()) else panic("some line is the nearest")
    @expect_moved_by(k, heading, shift)
  }
}

fn Case.expect_moved_by(self, k: Size, heading: Heading, shift: F64) {
  for end in [@corner(k), @corner(k + 1)] {
    expect (dot(@across(heading), end - @plain.corners[k].at) - shift).abs() <= @rounding
  }
}

// Says whether moving one wall sideways would break a rule, or come so near that it's in doubt.
fn Case.may_break_a_rule(self, k: Size, shift: Point) -> Bool {
  reach = distance(shift, shift * 0.0)
  before = @squared.points()
  var moved = copy before
  for (end, beyond) in [(Int(k), k - 1), (k + 1, k + 2)] {
    if @options.pinned.any(pin => @traced[pin] == @corner(end)) { return true }

    // A neighbor that's parallel, as far as rounding can tell, may never meet the wall.
    course = @corner(beyond) - @corner(end)
    rise = dot(course, shift / reach)
    if rise.abs() < @rounding { return true }
    moved[@wrap(end)] += course * (reach / rise)
    if extent(moved) > 32.0 * extent(@traced) - @rounding { return true }
  }

  limit = @options.max_move - @rounding
  for i, corner in @squared.corners {
    next = @wrap(i + 1)
    along = (before[next] - before[i]) / distance(before[i], before[next])
    if distance(moved[i], @traced[corner.source]) > limit and moved[i] != before[i] { return true }
    if dot(moved[next] - moved[i], along) <= 0.0 { return true }
  }

  for i, edge in @squared.edges {
    (from, to) = (edge.tidied_edge, @wrap(edge.tidied_edge + 1))
    if moved[from] == before[from] and moved[to] == before[to] { continue }
    if i != @squared.corners[from].source
        and distance_to_segment(@traced[i], moved[from], moved[to]) > limit {
      return true
    }
  }

  (any i in 0..moved.size { clearance(moved, i) < @rounding })
    or not is_simple(moved)
    or twice_area(moved).sign() != twice_area(before).sign()
}

fn Case.across(self, heading: Heading) -> Point { step_at(@squared.direction + F64(heading + 90)) }

fn Case.corner(self, i: Int) -> Point { @squared.corners[@wrap(i)].at }

fn Case.wrap(self, i: Int) -> Size { i.floor_mod(@squared.corners.size) }
