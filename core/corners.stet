// Finds the real corners of a trace that wobbles. These are only proposals, which smoothing checks.

import ./cuts { Cuts }
import ./trace { Span, Trace }
import ./wings { blunt_ends }

// Moving a corner may let two spans be joined, which may move a corner again.
const settling_rounds = 3

// Fixes the two corners of each blunt end.
pub fn fix_blunt_ends(trace: Trace, edit is_fixed: List<Bool>, wobble: F64) {
  var cuts = Cuts(trace, extremes(trace))
  cuts.split(trace, span => trace.stray(span) <= wobble)
  for end in blunt_ends(trace, cuts, wobble) {
    is_fixed[trace.wrap(end.start)] = true
    is_fixed[trace.wrap(end.end)] = true
  }
}

// Cuts a trace at each fixed position, and wherever else it strays by more than `wobble`.
pub fn find_corners(trace: Trace, is_fixed: [Bool], wobble: F64) -> Cuts {
  fixed = List.filled_by(trace.size(), position => position).filter(position => is_fixed[position])
  var cuts = Cuts(trace, extremes(trace) + fixed)

  // Part of a wall may stray twice as far from its own chord as the whole does, so a wall that was
  // once cut up would stay in pieces. A first pass with twice the limit finds the walls whole.
  for limit in [2.0 * wobble, wobble] {
    cuts.split(trace, span => trace.stray(span) <= limit)
    for _ in 0..settling_rounds {
      cuts.join(trace, is_fixed, span => trace.stray(span) <= limit)
      cuts.shift(trace, is_fixed, (before, after) => corner_between(trace, before, after, limit))
    }
  }

  cuts
}

// Returns the position nearest to where two spans' courses meet, if both would keep to the limit.
fn corner_between(trace: Trace, before: Span, after: Span, limit: F64) -> Int {
  meeting = trace.course(before).meet(trace.course(after))
  inside = Span { start: before.start + 1, end: after.end - 1 }
  nearest = trace.best(inside, point => -point.distance_to(meeting))

  fits = trace.stray(Span { ..before, end: nearest }) <= limit
    and trace.stray(Span { ..after, start: nearest }) <= limit
  if fits { nearest } else { before.end }
}

// Returns three positions that are far apart, and so are likely to be corners.
fn extremes(trace: Trace) -> List<Int> {
  first = farthest_from(trace, 0)
  second = farthest_from(trace, first)
  halves = [Span { start: first, end: second }, Span { start: second, end: first + trace.size() }]
  wider = halves.max_by(half => (trace.stray(half), half.count())) else panic("there are two")
  [first, second, trace.farthest(wider)]
}

fn farthest_from(trace: Trace, position: Int) -> Int {
  others = Span { start: position + 1, end: position + trace.size() - 1 }
  trace.best(others, point => point.distance_to(trace.point(position)))
}
