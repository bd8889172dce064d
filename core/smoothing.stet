// Turns each stretch of a trace into one edge. A draft with no snaps in it keeps the outline from
// crossing itself or turning inside out.

part proofs/smoothing

import ./corners { find_corners, fix_blunt_ends }
import ./draft { Draft, Side, corners_are_simple, leads_to_next }
import ./outline { Outline, is_straight, keeps_other_edges }
import ./trace { Span, Trace }

pub fn smooth(take outline: Outline, wobble: F64) -> Outline {
  proved require is_faithful(outline), outline.has_no_stretch()
  claim is_smoothed_from(result, old outline, wobble)
  claim if wobble == 0.0 { identical(result, old outline) }

  if wobble == 0.0 { return outline }

  trace = Trace(outline)
  var is_fixed = List.filled_by(trace.size(), position => outline.is_pinned(trace.corner(position)))
  fix_blunt_ends(trace, edit is_fixed, wobble)
  var cuts = find_corners(trace, is_fixed, wobble)

  var draft = Draft(outline, wobble)
  draft.try_together(cuts.spans().filter_map(span => stretch_for(outline, trace, span, wobble)))

  // A stretch that was refused goes in as pieces, which are then joined as far as they can be.
  cuts.split(trace, span => {
    invariant is_smoothing(draft, outline, wobble)

    try_stretch(edit draft, trace, span)
  })

  cuts.join(trace, is_fixed, span => {
    invariant is_smoothing(draft, outline, wobble)

    try_stretch(edit draft, trace, span)
  })

  outline_of(draft)
}

fn outline_of(draft: Draft) -> Outline {
  proved require is_faithful(draft.outline), draft.outline.has_no_stretch()
  proved require is_smoothing(draft, draft.outline, draft.max_move)
  claim is_smoothed_from(result, draft.outline, draft.max_move)

  sides = draft.all_sides()
  kept = sides.map(side => side.first)
  smoothed = draft.outline.keeping(kept)
  proof corners_are_simple(draft, sides, smoothed.corners.map(corner => corner.at))
  proof keeps_other_edges(draft.outline, smoothed, kept)
  proof sides_become_stretches(draft, sides, smoothed)
  smoothed
}

// Makes a span one side of the draft, unless it is already. Returns false if that would break a
// rule.
fn try_stretch(edit draft: Draft, trace: Trace, span: Span) -> Bool {
  proved require is_smoothing(draft, draft.outline, draft.max_move)
  claim is_smoothing(draft, old draft.outline, old draft.max_move)

  side = stretch_for(draft.outline, trace, span, draft.max_move) else return false
  draft.side_at(side.first) == side or draft.try_side(side) is none
}

// Returns the side that a span would become, or none if it has a pin inside or strays too far.
fn stretch_for(outline: Outline, trace: Trace, span: Span, wobble: F64) -> Side? {
  claim if result is some(side) and outline.is_taken_from(outline.traced) {
    is_allowed(outline, side, wobble)
  }

  side = Side { first: trace.first_edge(span), count: span.count(), line: none }
  if outline.can_smooth(side.first, side.end(), wobble) { side } else { none }
}
