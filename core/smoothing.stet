// Turns each stretch of a trace into one edge. A draft with no snaps in it keeps the outline from
// crossing itself or turning inside out.

import ./corners { find_corners, fix_blunt_ends }
import ./draft { Draft, Side }
import ./outline { Outline }
import ./trace { Span, Trace }

pub fn smooth(take outline: Outline, wobble: F64) -> Outline {
  if wobble == 0.0 { return outline }

  trace = Trace(outline)
  var is_fixed = List.filled_by(trace.size(), position => outline.is_pinned(trace.corner(position)))
  fix_blunt_ends(trace, edit is_fixed, wobble)
  var cuts = find_corners(trace, is_fixed, wobble)

  var draft = Draft(outline, wobble)
  draft.try_together(cuts.spans().filter_map(span => stretch_for(outline, trace, span, wobble)))

  // A stretch that was refused goes in as pieces, which are then joined as far as they can be.
  cuts.split(trace, span => try_stretch(edit draft, trace, span))
  cuts.join(trace, is_fixed, span => try_stretch(edit draft, trace, span))

  outline.keeping(draft.all_sides().map(side => side.first))
}

// Makes a span one side of the draft, unless it is already. Returns false if that would break a
// rule.
fn try_stretch(edit draft: Draft, trace: Trace, span: Span) -> Bool {
  side = stretch_for(draft.outline, trace, span, draft.max_move) else return false
  draft.side_at(side.first) == side or draft.try_side(side) is none
}

// Returns the side that a span would become, or none if it has a pin inside or strays too far.
fn stretch_for(outline: Outline, trace: Trace, span: Span, wobble: F64) -> Side? {
  side = Side { first: trace.first_edge(span), count: span.count(), line: none }
  if outline.can_smooth(side.first, side.end(), wobble) { side } else { none }
}
