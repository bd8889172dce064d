// Why what's known of a draft is true of the answer, in the caller's numbering.

part of squaring

spec fn is_tidied_from(traced: [Point], tidied: Tidied) -> Bool {
  is_sound(tidied.survey, tidied.draft)
    and tidied.draft.outline.is_taken_from(traced)
    and tidied.draft.outline.drops_only_repeats_of(traced)
}

// Says that a fate is true of `count` traced edges, taken as one.
spec fn is_fate_of(traced: [Point], tidied: Tidied, source: Size, count: Size, fate: Fate) -> Bool {
  from = traced.get(source) else return false
  to = traced[(source + count) % traced.size]
  compass = tidied.survey.compass
  if fate.is_diagonal() and not compass.has_diagonals { return false }

  match fate {
    :snapped(heading) => degrees_off(from, to, compass.direction, heading) <= compass.tolerance
    :merged => is_short(from, to, tidied.survey.max_jog)
    :outside_tolerance | :given_up(_, _) => {
      tidied.draft.outline.find_edge(source) is some(edge)
        and tidied.draft.outline.source_count(edge) == count
        and tidied.draft.side_at(edge).line is none
    }
    :smoothed => false
  }
}

spec fn is_stretch_of(traced: [Point], tidied: Tidied, stretch: Stretch) -> Bool {
  tidied.draft.outline.find_edge(stretch.first_edge) is some(edge)
    and tidied.draft.outline.corners[edge].starts_stretch
    and tidied.draft.outline.source_count(edge) == stretch.edge_count
    and is_fate_of(traced, tidied, stretch.first_edge, stretch.edge_count, stretch.fate)
}

spec fn lists_stretches_before(outline: Outline, stretches: [Stretch], end: Int) -> Bool {
  every edge, corner in outline.corners {
    if edge < end and corner.starts_stretch {
      any stretch in stretches { stretch.first_edge == corner.source }
    }
  }
}

spec fn are_stretches_of(traced: [Point], tidied: Tidied, stretches: [Stretch]) -> Bool {
  lists_stretches_before(tidied.draft.outline, stretches, tidied.draft.outline.edge_count())
    and every stretch in stretches { is_stretch_of(traced, tidied, stretch) }
}

proof fn stretch_ends_at_corner(traced: [Point], tidied: Tidied, stretch: Stretch) {
  spec outline = tidied.draft.outline

  require outline.is_taken_from(traced), outline.drops_only_repeats_of(traced)
  require is_stretch_of(traced, tidied, stretch)

  claim outline.find_edge(stretch.first_edge) is some(edge)
    and stretch.end(traced) == outline.source(edge + 1)

  if outline.find_edge(stretch.first_edge) is some(edge) { ends_as_traced(outline, edge) }
}

proof fn stretches_cover(traced: [Point], tidied: Tidied, stretches: [Stretch]) {
  spec outline = tidied.draft.outline

  require outline.is_taken_from(traced), outline.drops_only_repeats_of(traced)
  require are_stretches_of(traced, tidied, stretches)

  claim every i in 0..traced.size {
    outline.is_in_stretch(i)
      == any stretch in stretches { is_between(i, stretch.first_edge, stretch.end(traced)) }
  }

  prove every stretch in stretches {
    outline.find_edge(stretch.first_edge) is some(edge)
      and stretch.end(traced) == outline.source(edge + 1)
  } by {
    stretch_ends_at_corner(traced, tidied, stretch)
  }
}

proof fn stretches_stray_within(
  traced: [Point],
  tidied: Tidied,
  stretches: [Stretch],
  wobble: F64,
) {
  spec outline = tidied.draft.outline

  require outline.is_taken_from(traced), outline.drops_only_repeats_of(traced)
  require are_stretches_of(traced, tidied, stretches), outline.strays_within(wobble)

  claim every stretch in stretches { stretch.strays_within(traced, wobble) } by {
    stretch_ends_at_corner(traced, tidied, stretch)
    prove is_straight(traced, stretch.first_edge, stretch.end(traced), wobble)
    same_distances(traced, traced[stretch.first_edge], traced[stretch.end(traced)], wobble)
  }
}

// The claim measures as the code does.
proof fn same_distances(points: [Point], from: Point, to: Point, limit: F64) {
  claim every point in points {
    if geometry.Segment { from, to }.distance_to(point) <= limit {
      distance_to_segment(point, from, to) <= limit
    }
  }
}

spec fn are_corners_of(draft: Draft, sides: [Side], corners: [Corner]) -> Bool {
  draft.is_listed_by(sides) and corners.size == sides.size and every k, corner in corners {
    identical(corner.at, draft.corner(sides[k].first))
      and corner.source == draft.outline.corners[sides[k].first].source
  }
}

// An edge that's left alone is a whole side, so the tidied edge that it names has its own two ends.
proof fn stays_on_line(
  traced: [Point],
  tidied: Tidied,
  sides: [Side],
  corners: [Corner],
  source: Size,
  k: Size,
) {
  spec draft = tidied.draft

  require is_tidied_from(traced, tidied), are_corners_of(draft, sides, corners)
  require source < traced.size, k < corners.size

  spec next = (k + 1) % corners.size

  require is_between(source, corners[k].source, corners[next].source)

  claim if draft.outline.find_edge(source) is some(edge) and draft.side_at(edge).line is none {
    is_on_line(traced, source, draft.outline.source_count(edge), corners[k].at, corners[next].at)
  }

  if draft.outline.find_edge(source) is some(edge) and draft.side_at(edge).line is none {
    edge_suits_its_side(tidied.survey, draft, edge)
    prove any side in sides { side.first == edge }
    prove sides[k].first == edge and sides[k].count == 1
    leads_to_next(draft, sides, k)
    prove sides[next].first == draft.outline.wrap(edge + 1)

    to = traced[(source + draft.outline.source_count(edge)) % traced.size]
    ends_as_traced(draft.outline, edge)
    ends_slide(draft, edge, traced[source], to)
    prove any far in traced { identical(draft.slack, rounding_of(far)) }
  }
}

proof fn ends_slide(draft: Draft, edge: Size, from: Point, to: Point) {
  spec end = draft.outline.wrap(edge + 1)

  require edge < draft.sides.size, draft.side_at(edge).line is none
  require identical(draft.outline.point(edge), from),
    from == from,
    draft.outline.point(edge + 1) == to

  claim slid_along(to - from, from, draft.corner(edge), draft.slack)
  claim slid_along(to - from, to, draft.corner(end), draft.slack)

  own = draft.outline.point(edge + 1)
  prove draft.outline.wrap(end - 1) == edge and draft.outline.wrap(end) == end
  prove slid_along(own - from, from, draft.corner(edge), draft.slack)
  prove slid_along(own - from, own, draft.corner(end), draft.slack)
  same_slide(from, own, to, draft.corner(edge), draft.slack)
  same_slide(from, own, to, draft.corner(end), draft.slack)
}

// Equal points may differ in the sign of a zero.
proof fn same_slide(from: Point, a: Point, b: Point, moved: Point, slack: F64) {
  require a == b
  claim if slid_along(a - from, from, moved, slack) { slid_along(b - from, from, moved, slack) }

  claim if slid_along(a - from, a, moved, slack) { slid_along(b - from, b, moved, slack) }

  prove identical(a - from + 0.0, b - from + 0.0)
  prove identical(moved - a + 0.0, moved - b + 0.0)
}

// The sides that were measured against the grid are the edges of the answer.
proof fn off_grid_is_listed(
  traced: [Point],
  tidied: Tidied,
  sides: [Side],
  squared: Squared,
  spacing: F64,
) {
  spec draft = tidied.draft
  spec compass = tidied.survey.compass

  require is_tidied_from(traced, tidied), are_corners_of(draft, sides, squared.corners)
  require identical(squared.direction, compass.direction)

  claim if every k, side in sides {
    squared.off_grid.has(k) or is_on_grid(compass, draft, side, spacing)
  } {
    squared.lists_all_off_grid(traced, spacing)
  }

  prove any far in traced { identical(draft.slack, rounding_of(far)) }
  prove every k, side in sides {
    if is_on_grid(compass, draft, side, spacing) {
      squared.lies_on_grid(k, spacing, 4.0 * draft.slack)
    }
  } by {
    ends_at_next(draft, sides, k)
    same_grid_line(compass, draft, side, squared, k, spacing)
  }
}

// The claim measures as the code does.
proof fn same_grid_line(
  compass: Compass,
  draft: Draft,
  side: Side,
  squared: Squared,
  k: Size,
  spacing: F64,
) {
  require k < squared.corners.size, identical(squared.direction, compass.direction)
  require identical(draft.segment(side).from, squared.corners[k].at)
  require identical(draft.segment(side).to, squared.corners[(k + 1) % squared.corners.size].at)

  claim if is_on_grid(compass, draft, side, spacing) {
    squared.lies_on_grid(k, spacing, 4.0 * draft.slack)
  }
}
