// Finds the real corners of a trace that wobbles. These are only proposals, which smoothing checks.

import ./cuts { Cuts }
import ./trace { Span, Trace }

// Cuts a trace at each fixed position, and wherever else it strays by more than `wobble`.
pub fn find_corners(trace: Trace, is_fixed: [Bool], wobble: F64) -> Cuts {
  fixed = List.filled_by(trace.size(), position => position).filter(position => is_fixed[position])
  var cuts = Cuts(trace, extremes(trace) + fixed)
  cuts.split(trace, span => trace.stray(span) <= wobble)
  cuts.join(trace, is_fixed, span => trace.stray(span) <= wobble)
  cuts
}

// Returns three positions that are far apart, and so are likely to be corners.
fn extremes(trace: Trace) -> List<Int> {
  first = farthest_from(trace, 0)
  second = farthest_from(trace, first)
  halves = [Span { start: first, end: second }, Span { start: second, end: first + trace.size() }]
  wider = halves.max_by(half => (trace.stray(half), half.count())) else panic("there are two")
  [first, second, trace.farthest(wider)]
}

fn farthest_from(trace: Trace, position: Int) -> Int {
  others = Span { start: position + 1, end: position + trace.size() - 1 }
  trace.best(others, point => point.distance_to(trace.point(position)))
}
