// Why a smoothed outline still stands for the caller's.

part of smoothing

pub spec fn is_faithful(outline: Outline) -> Bool {
  outline.is_simple()
    and outline.is_taken_from(outline.traced)
    and outline.drops_only_repeats_of(outline.traced)
}

pub spec fn is_smoothed_from(smoothed: Outline, whole: Outline, wobble: F64) -> Bool {
  is_faithful(smoothed)
    and identical(smoothed.traced, whole.traced)
    and smoothed.strays_within(wobble)
    and keeps_pins(smoothed, whole)
}

pub spec fn keeps_pins(smoothed: Outline, whole: Outline) -> Bool {
  every corner in whole.corners {
    if corner.is_pinned {
      any kept in smoothed.corners { kept.is_pinned and identical(kept.at, corner.at) }
    }
  }
}

// Says that a draft is valid, and that each of its sides is an edge or a stretch.
spec fn is_smoothing(draft: Draft, outline: Outline, wobble: F64) -> Bool {
  draft.is_valid()
    and outline.is_taken_from(outline.traced)
    and identical(draft.outline, outline)
    and identical(draft.max_move, wobble)
    and every side in draft.sides { is_allowed(outline, side, wobble) }
}

spec fn is_allowed(outline: Outline, side: Side, wobble: F64) -> Bool {
  side.line is none and (side.count == 1 or outline.is_smooth(side.first, side.end(), wobble))
}

proof fn sides_become_stretches(draft: Draft, sides: [Side], smoothed: Outline) {
  require is_smoothing(draft, draft.outline, draft.max_move), draft.is_listed_by(sides)
  require smoothed.is_kept_from(draft.outline, sides.map(side => side.first))
  claim smoothed.strays_within(draft.max_move)
  claim keeps_pins(smoothed, draft.outline)

  prove every k, corner in smoothed.corners {
    if corner.starts_stretch {
      is_straight(smoothed.traced, corner.source, smoothed.source(k + 1), draft.max_move)
    }
  } by {
    leads_to_next(draft, sides, k)
  }

  prove every k, corner in draft.outline.corners {
    if corner.is_pinned { draft.sides[k].first == k }
  } by {
    pin_starts_a_side(draft, k)
  }
}

proof fn pin_starts_a_side(draft: Draft, corner: Size) {
  require is_smoothing(draft, draft.outline, draft.max_move), corner < draft.sides.size

  spec side = draft.sides[corner]

  claim if draft.outline.corners[corner].is_pinned { side.first == corner }

  position = if side.first <= corner { Int(corner) } else { corner + draft.sides.size }
  prove side.first <= position < side.end() and position.floor_mod(draft.sides.size) == corner
}
