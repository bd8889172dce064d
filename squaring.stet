// Straightens a roughly traced outline, within a limit on how far its corners move.
//
// An outline is a list of points, in any unit. Edge i runs from point i to the next, and the last
// edge runs back to the first point. Angles are in degrees, from the x axis toward the y axis.

pub module

part promises, proofs/report

import ./core/compass { Compass }
import ./core/direction { mean_direction }
import ./core/draft { Draft, Side, corners_are_simple, ends_at_next, leads_to_next }
import ./core/geometry
import ./core/grid { is_on_grid, put_on_grid, rises_below, sides_off_grid }
import ./core/outline {
  Outline, ends_as_traced, is_between, is_pinned_at, is_straight, starts_its_stretch,
}
import ./core/placement { edge_suits_its_side, is_sound }
import ./core/problem
import ./core/ring { is_simple }
import ./core/smoothing { is_faithful, smooth }
import ./core/tidying { Tidied, tidy, tidy_near }

// A position, with the fields x and y.
pub type Point = geometry.Point

// An angle from the main direction: 0, 90, 180 or 270 if it's square, or else 45, 135, 225 or 315.
pub type Heading = compass.Heading

// Why a snap was given up: too_far, pinned, would_cross or would_distort.
pub type Obstacle = draft.Obstacle

// Why a call was refused.
pub type Problem = problem.Problem

pub data Options {
  // How many degrees an edge may be from a heading and still be snapped to it, from 0 to 45.
  tolerance: F64,
  // The farthest that a corner may move, in the outline's unit.
  max_move: F64,
  // The positions in the outline of the corners that have to stay where they are.
  pinned: List<Int> = [],
  // Whether edges are snapped to diagonal headings as well as square ones.
  diagonals: Bool = true,
  // The longest step in a wall or nick in a corner that's merged away, and the farthest out of line
  // that walls may be and still be aligned. It defaults to max_move.
  max_jog: F64? = none,
  // The main direction, from -360 to 360, if you know it. Otherwise it's estimated.
  direction: F64? = none,
  // How far the trace may stray from straight, from 0 to max_move. Neighboring edges that stay this
  // near to one segment are squared as one edge. 0 turns that off.
  wobble: F64 = 0.0,
  // The spacing of a grid that square walls are moved to. Its lines run along the main direction
  // and across it, and two of them meet at the origin. 0 turns it off.
  grid: F64 = 0.0,
}

// A corner that survived. `source` is its position in the traced outline.
pub data Corner { at: Point, source: Size }

// What became of a traced edge, or of a stretch.
pub type Fate =
  | snapped(Heading)             // It now runs along this heading.
  | merged                       // It was in a tiny jog or had no length, and is gone.
  | outside_tolerance            // It's near no heading, and stays on the line where it was traced.
  | given_up(Heading, Obstacle)  // It's near this heading, but stays on its line too.
  | smoothed                     // It's part of a stretch, which has one of the other fates.

// A traced edge. It's now part of the tidied edge that starts at `corners[tidied_edge]`.
pub data Edge { fate: Fate, tidied_edge: Size }

// Traced edges that were squared as one. They may run on past the last edge to the first, and their
// count includes any that have no length.
pub data Stretch { first_edge: Size, edge_count: Size, fate: Fate }

// A snap that couldn't be made. `edge` is a position in the traced outline, and for a stretch it's
// that of the first edge.
pub data GivenUp { edge: Size, heading: Heading, obstacle: Obstacle }

pub data Squared {
  // The angle that headings are measured from. An estimate is from -45 to 45.
  direction: F64,
  // The tidied outline, in the order that it was traced. The first corner isn't repeated.
  corners: List<Corner>,
  // One entry for each traced edge, in order.
  edges: List<Edge>,
  // The stretches, in order of their first edges.
  stretches: List<Stretch> = [],
  // The tidied edges that aren't square walls on a grid line, in rising order. Edge k starts at
  // `corners[k]`. It's empty if there's no grid.
  off_grid: List<Size> = [],
}

// Returns the tidied outline as plain points.
pub fn Squared.points(self) -> List<Point> { @corners.map(corner => corner.at) }

// Returns each traced edge's heading, or none if it wasn't snapped. A smoothed edge has that of its
// stretch.
pub fn Squared.headings(self) -> List<Heading?> {
  var headings = @edges.map(edge => edge.fate.heading())
  for stretch in @stretches {
    for passed in 0..stretch.edge_count {
      edge = (stretch.first_edge + passed) % @edges.size
      if @edges[edge].fate == :smoothed { headings[edge] = stretch.fate.heading() }
    }
  }

  headings
}

fn Fate.heading(self) -> Heading? {
  if self is :snapped(heading) { heading } else { none }
}

// Returns the snaps that had to be given up, in order of their edges.
pub fn Squared.given_up(self) -> List<GivenUp> {
  var snaps = List<GivenUp>()
  for edge, Edge { fate, .. } in @edges {
    if fate is :given_up(heading, obstacle) { snaps.push(GivenUp { edge, heading, obstacle }) }
  }

  for Stretch { first_edge: edge, fate, .. } in @stretches {
    if fate is :given_up(heading, obstacle) { snaps.push(GivenUp { edge, heading, obstacle }) }
  }

  snaps.sorted_by(snap => snap.edge)
}

// Tidies an outline, which may run either way around and may repeat a point, as when its last point
// is its first. It fails if the outline crosses or touches itself, or a number is out of range.
pub fn square_up(traced: [Point], options: Options) -> Squared fails Problem {
  // No surviving corner moves farther than the limit.
  claim if succeeds { result.moves_within(traced, options.max_move) }

  // The corners come in the order that they were traced, and none comes twice.
  claim if succeeds { result.is_in_order() }

  // Each traced edge has one entry, which names the tidied edge whose corners it lay between.
  claim if succeeds { result.accounts_for(traced) }

  // An edge is only reported as snapped to a heading that it was within the tolerance of.
  claim if succeeds { result.snaps_within(traced, options.tolerance) }

  // Headings are measured from the caller's direction, and are only diagonal if that's allowed.
  claim if succeeds and options.direction is some(given) { result.direction == given }
  claim if succeeds and not options.diagonals { result.has_no_diagonals() }

  // An edge that isn't snapped, merged or smoothed stays on the line where it was traced.
  claim if succeeds { result.keeps_other_lines(traced) }

  // Only a short edge is merged.
  claim if succeeds {
    result.merges_within(traced, options.max_jog else options.max_move)
  }

  // Every pinned corner is still there, exactly where it was.
  claim if succeeds {
    every pin in options.pinned {
      any corner in result.corners { corner.at == traced.get(pin) }
    }
  }

  // The tidied outline doesn't cross or touch itself.
  claim if succeeds { is_simple(result.points()) }

  // An edge is reported as smoothed exactly if it has a length and is in a stretch that's listed.
  claim if succeeds { result.smooths_just_stretches(traced) }
  claim if succeeds and options.wobble == 0.0 { result.stretches.is_empty() }

  // The points inside a stretch are within the wobble of the segment between its traced ends.
  claim if succeeds {
    every stretch in result.stretches { stretch.strays_within(traced, options.wobble) }
  }

  // That segment is snapped, merged or left on its line by the same rules as an edge.
  claim if succeeds {
    every stretch in result.stretches {
      result.treats_as_edge(
        traced,
        stretch,
        options.tolerance,
        options.max_jog else options.max_move,
      )
    }
  }

  // With a grid, each tidied edge that isn't listed lies on a grid line.
  claim if succeeds and options.grid > 0.0 { result.lists_all_off_grid(traced, options.grid) }
  claim if succeeds and options.grid == 0.0 { result.off_grid.is_empty() }
  claim if succeeds { rises_below(result.off_grid, result.corners.size) }

  check_options(options)
  outline = smoothed_outline(traced, options)

  direction = options.direction else mean_direction(outline, options.tolerance, options.diagonals)
  compass = Compass { direction, tolerance: options.tolerance, has_diagonals: options.diagonals }
  max_jog = options.max_jog else options.max_move
  var tidied = if options.direction is none {
    tidy_near(outline, compass, options.max_move, max_jog)
  } else {
    tidy(outline, compass, options.max_move, max_jog)
  }

  // This comes after the direction is chosen, so that it has no say in that.
  put_on_grid(tidied.survey, edit tidied.draft, options.grid)

  prove every k, corner in outline.corners {
    if corner.is_pinned { tidied.draft.has_corner(k) }
  } by {
    edge_suits_its_side(tidied.survey, tidied.draft, k)
  }

  squared = report(traced, tidied, options.grid)
  proof stretches_stray_within(traced, tidied, squared.stretches, options.wobble)
  prove if squared.stretches.first() is some(stretch) { is_stretch_of(traced, tidied, stretch) }
  squared
}

fn smoothed_outline(traced: [Point], options: Options) -> Outline fails Problem {
  claim if succeeds { is_faithful(result) and identical(result.traced, traced) }
  claim if succeeds { result.strays_within(options.wobble) }
  claim if succeeds and options.wobble == 0.0 { result.has_no_stretch() }
  claim if succeeds {
    every pin in options.pinned {
      0 <= pin < traced.size and is_pinned_at(result.corners, traced[pin])
    }
  }

  smooth(Outline(traced, options.pinned), options.wobble)
}

fn check_options(options: Options) fails Problem {
  if not (0.0 <= options.tolerance <= 45.0) { fail :bad_tolerance }
  if not is_distance(options.max_move) { fail :bad_max_move }
  if options.max_jog is some(length) and not is_distance(length) { fail :bad_max_jog }
  if options.direction is some(angle) and not (angle.abs() <= 360.0) { fail :bad_direction }
  if not (0.0 <= options.wobble <= options.max_move) { fail :bad_wobble }
  if not is_distance(options.grid) { fail :bad_grid }
}

fn is_distance(number: F64) -> Bool { number.is_finite() and number >= 0.0 }

fn report(traced: [Point], tidied: Tidied, spacing: F64) -> Squared {
  proved require is_tidied_from(traced, tidied)
  claim result.moves_within(traced, tidied.draft.max_move)
  claim result.is_in_order() and result.accounts_for(traced)
  claim result.snaps_within(traced, tidied.survey.compass.tolerance)
  claim result.merges_within(traced, tidied.survey.max_jog)
  claim result.keeps_other_lines(traced)
  claim result.smooths_just_stretches(traced)
  claim are_stretches_of(traced, tidied, result.stretches)
  claim every stretch in result.stretches {
    result.treats_as_edge(traced, stretch, tidied.survey.compass.tolerance, tidied.survey.max_jog)
  }

  claim identical(result.direction, tidied.survey.compass.direction)
  claim tidied.survey.compass.has_diagonals or result.has_no_diagonals()
  claim identical(result.corners, corners_of(tidied.draft))
  claim if spacing == 0.0 {
    result.off_grid.is_empty()
  } else {
    result.lists_all_off_grid(traced, spacing)
  }

  claim rises_below(result.off_grid, result.corners.size)

  corners = corners_of(tidied.draft)
  edges = List.filled_by(traced.size, edge => {
    started = corners.partition_point(corner => corner.source <= edge)
    Edge {
      fate: fate_of_source(traced, tidied, edge),
      tidied_edge: (started - 1).floor_mod(corners.size),
    }
  })

  prove every i, edge in edges {
    if tidied.draft.outline.find_edge(i) is some(own) and tidied.draft.side_at(own).line is none {
      is_on_line(
        traced,
        i,
        tidied.draft.outline.source_count(own),
        corners[edge.tidied_edge].at,
        corners[(edge.tidied_edge + 1) % corners.size].at,
      )
    }
  } by {
    stays_on_line(traced, tidied, tidied.draft.all_sides(), corners, i, edge.tidied_edge)
  }

  stretches = stretches_of(traced, tidied)
  proof stretches_cover(traced, tidied, stretches)
  off_grid = sides_off_grid(tidied.survey.compass, tidied.draft, spacing)
  squared = Squared {
    direction: tidied.survey.compass.direction,
    corners,
    edges,
    stretches,
    off_grid,
  }

  proof off_grid_is_listed(traced, tidied, tidied.draft.all_sides(), squared, spacing)
  squared
}

fn corners_of(draft: Draft) -> List<Corner> {
  proved require draft.is_valid()
  claim every k, traced in draft.outline.corners {
    if draft.has_corner(k) and traced.is_pinned {
      any corner in result { identical(corner.at, traced.at) }
    }
  }

  claim are_corners_of(draft, draft.all_sides(), result)
  claim is_simple(result.map(corner => corner.at))

  sides = draft.all_sides()
  corners = sides.map(side => corner_at(draft, side.first))
  proof corners_are_simple(draft, sides, corners.map(corner => corner.at))
  corners
}

fn corner_at(draft: Draft, corner: Size) -> Corner {
  Corner { at: draft.corner(corner), source: draft.outline.corners[corner].source }
}

fn stretches_of(traced: [Point], tidied: Tidied) -> List<Stretch> {
  proved require is_tidied_from(traced, tidied)
  claim are_stretches_of(traced, tidied, result)

  var stretches = List<Stretch>()
  for edge, corner in tidied.draft.outline.corners {
    invariant every stretch in stretches { is_stretch_of(traced, tidied, stretch) }
    invariant lists_stretches_before(tidied.draft.outline, stretches, edge)

    if corner.starts_stretch {
      edge_count = tidied.draft.outline.source_count(edge)
      fate = fate_of(traced, tidied, edge)
      stretches.push(Stretch { first_edge: corner.source, edge_count, fate })
    }
  }

  stretches
}

// Returns the fate of one of the caller's edges.
fn fate_of_source(traced: [Point], tidied: Tidied, source: Size) -> Fate {
  require source < traced.size
  proved require is_tidied_from(traced, tidied)

  spec to = traced[(source + 1) % traced.size]

  claim (result == :smoothed)
    == (traced[source] != to and tidied.draft.outline.is_in_stretch(source))
  claim result == :smoothed or is_fate_of(traced, tidied, source, 1, result)

  proof starts_its_stretch(tidied.draft.outline, source)
  if traced[source] == traced[(source + 1) % traced.size] { return :merged }
  edge = tidied.draft.outline.find_edge(source) else return :smoothed
  if tidied.draft.outline.is_stretch(edge) { :smoothed } else { fate_of(traced, tidied, edge) }
}

// Returns the fate of an edge of the outline, which is one of the caller's or a stretch of them.
fn fate_of(traced: [Point], tidied: Tidied, edge: Size) -> Fate {
  spec outline = tidied.draft.outline

  proved require is_tidied_from(traced, tidied), edge < outline.edge_count()
  claim is_fate_of(traced, tidied, outline.source(edge), outline.source_count(edge), result)

  proof ends_as_traced(outline, edge)
  source = tidied.draft.outline.source(edge)
  to = traced[(source + tidied.draft.outline.source_count(edge)) % traced.size]
  nearest = tidied.survey.compass.heading_of(to - traced[source])
  if tidied.draft.side_at(edge).line is some(line) {
    spec segment = tidied.survey.outline.edge(edge)
    prove identical(segment.from, traced[source]) and segment.to == to
    proof geometry.same_step(segment, to)
    proof edge_suits_its_side(tidied.survey, tidied.draft, edge)
    return if nearest == line.heading { :snapped(line.heading) } else { :merged }
  }

  heading = nearest else return :outside_tolerance
  :given_up(heading, tidied.obstacles[edge] else panic("each edge that has a heading is tried"))
}
