// Why what's known of a draft is true of the answer, in the caller's numbering.

part of squaring

spec fn is_tidied_from(traced: [Point], tidied: Tidied) -> Bool {
  is_sound(tidied.survey, tidied.draft)
    and tidied.draft.outline.is_taken_from(traced)
    and tidied.draft.outline.drops_only_repeats_of(traced)
}

spec fn is_left_alone(draft: Draft, source: Size) -> Bool {
  draft.outline.find_edge(source) is some(edge) and draft.side_at(edge).line is none
}

spec fn are_corners_of(draft: Draft, sides: [Side], corners: [Corner]) -> Bool {
  draft.is_listed_by(sides) and corners.size == sides.size and every k, corner in corners {
    identical(corner.at, draft.corner(sides[k].first))
      and corner.source == draft.outline.corners[sides[k].first].source
  }
}

// An edge that's left alone is a whole side, so the tidied edge that it names has its own two ends.
proof fn stays_on_line(
  traced: [Point],
  tidied: Tidied,
  sides: [Side],
  corners: [Corner],
  source: Size,
  k: Size,
) {
  spec draft = tidied.draft

  require is_tidied_from(traced, tidied), are_corners_of(draft, sides, corners)
  require source < traced.size, is_left_alone(draft, source), k < corners.size

  spec next = (k + 1) % corners.size

  require is_between(source, corners[k].source, corners[next].source)

  claim is_on_line(traced, source, corners[k].at, corners[next].at)

  if draft.outline.find_edge(source) is some(edge) {
    edge_suits_its_side(tidied.survey, draft, edge)
    prove any side in sides { side.first == edge }
    prove sides[k].first == edge and sides[k].count == 1
    leads_to_next(draft, sides, k)
    prove sides[next].first == draft.outline.wrap(edge + 1)

    to = traced[(source + 1) % traced.size]
    prove draft.outline.point(edge + 1) == to
    ends_slide(draft, edge, traced[source], to)
    prove any far in traced { identical(draft.slack, rounding_of(far)) }
  }
}

proof fn ends_slide(draft: Draft, edge: Size, from: Point, to: Point) {
  spec end = draft.outline.wrap(edge + 1)

  require edge < draft.sides.size, draft.side_at(edge).line is none
  require identical(draft.outline.point(edge), from),
    from == from,
    draft.outline.point(edge + 1) == to

  claim slid_along(to - from, from, draft.corner(edge), draft.slack)
  claim slid_along(to - from, to, draft.corner(end), draft.slack)

  own = draft.outline.point(edge + 1)
  prove draft.outline.wrap(end - 1) == edge and draft.outline.wrap(end) == end
  prove slid_along(own - from, from, draft.corner(edge), draft.slack)
  prove slid_along(own - from, own, draft.corner(end), draft.slack)
  same_slide(from, own, to, draft.corner(edge), draft.slack)
  same_slide(from, own, to, draft.corner(end), draft.slack)
}

// Equal points may differ in the sign of a zero.
proof fn same_slide(from: Point, a: Point, b: Point, moved: Point, slack: F64) {
  require a == b
  claim if slid_along(a - from, from, moved, slack) { slid_along(b - from, from, moved, slack) }

  claim if slid_along(a - from, a, moved, slack) { slid_along(b - from, b, moved, slack) }

  prove identical(a - from + 0.0, b - from + 0.0)
  prove identical(moved - a + 0.0, moved - b + 0.0)
}
