// The places where a trace is cut into spans.

import ./trace { Span, Trace }

// A span that's been split this many times is cut in its middle half from then on. Cutting it near
// an end, again and again, would take quadratic time.
const max_splits_anywhere = 16

// The positions rise, and are less than one lap apart. There are at least three.
pub type Cuts { pub readonly positions: List<Int>, lap: Size }

// The positions may come in any order, and more than once.
pub fn Cuts.new(trace: Trace, positions: [Int]) -> Cuts {
  var sorted = positions.map(position => Int(trace.wrap(position))).sorted()
  sorted.dedup()
  Cuts { positions: sorted, lap: trace.size() }
}

// Returns the span from one cut to another, counting on around the trace.
pub fn Cuts.span(self, from: Int, to: Int) -> Span { Span { start: @at(from), end: @at(to) } }

fn Cuts.at(self, cut: Int) -> Int {
  @positions[cut.floor_mod(@positions.size)] + @lap * cut.floor_div(@positions.size)
}

pub fn Cuts.spans(self) -> List<Span> {
  List.filled_by(@positions.size, cut => @span(cut, cut + 1))
}

// Cuts each span where it strays the most, until every piece is accepted or is a single edge.
pub fn Cuts.split(edit self, trace: Trace, accepts: fn(Span) -> Bool) {
  var waiting = @spans().reversed().map(span => (span, 0))
  @positions.clear()
  while waiting.pop() is some((span, splits)) {
    if span.count() == 1 or accepts(span) {
      @positions.push(span.start)
      continue
    }

    margin = if splits < max_splits_anywhere { 1 } else { span.count().ceil_div(4) }
    cut = trace.farthest(span, margin)
    waiting.push((Span { ..span, start: cut }, splits + 1))
    waiting.push((Span { ..span, end: cut }, splits + 1))
  }
}

// Joins neighboring spans until no two are accepted as one. The straightest pairs are offered
// first, and a pair isn't offered if the position between them is fixed.
pub fn Cuts.join(edit self, trace: Trace, is_fixed: [Bool], accepts: fn(Span) -> Bool) {
  loop {
    count = @positions.size
    all = List.filled_by(count, cut => cut)
    loose = all.filter(cut => not is_fixed[trace.wrap(@at(cut))])

    // A span is joined only once in each round, so a round takes one pass over the trace.
    var is_gone = List.filled(count, false), left = count
    for (_, cut) in loose.map(cut => (trace.stray(@span(cut - 1, cut + 1)), cut)).sorted() {
      if is_gone[(cut + count - 1) % count] or is_gone[(cut + 1) % count] { continue }
      if left > 3 and accepts(@span(cut - 1, cut + 1)) {
        is_gone[cut] = true
        left -= 1
      }
    }

    if left == count { return }
    @positions = all.filter(cut => not is_gone[cut]).map(cut => @positions[cut])
  }
}

// Moves each cut that isn't fixed to the place that's chosen within the spans on its two sides.
pub fn Cuts.shift(edit self, trace: Trace, is_fixed: [Bool], choose: fn(Span, Span) -> Int) {
  for cut in 0..@positions.size {
    if is_fixed[trace.wrap(@at(cut))] { continue }
    @positions[cut] = choose(@span(cut - 1, cut), @span(cut, cut + 1))
  }
}
