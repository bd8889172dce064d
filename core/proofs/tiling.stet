// Why a draft's sides always go once around the outline.

part of draft

// Counts the edges from one corner forward to another, in an outline of this size.
pub spec fn steps(from: Int, to: Int, size: Int) -> Int {
  if from <= to { to - from } else { to - from + size }
}

pub spec fn Side.covers(self, edge: Int, size: Int) -> Bool { steps(@first, edge, size) < @count }

// Says that each edge's side covers it, and is the side of every edge that it covers.
pub spec fn is_tiled(sides: [Side]) -> Bool {
  every edge, side in sides {
    side.first < sides.size
      and side.count <= sides.size
      and side.covers(edge, sides.size)
      and every other in 0..sides.size {
        if side.covers(other, sides.size) { identical(sides[other], side) }
      }
  }
}

// Each side ends where another starts.
pub proof fn ends_at_corners(sides: [Side], edge: Int) {
  require is_tiled(sides), 0 <= edge < sides.size

  spec side = sides[edge]
  spec end = side.end().floor_mod(sides.size)

  claim identical(sides[side.first], side)
  claim identical(sides[(side.end() - 1).floor_mod(sides.size)], side)
  claim sides[end].first == end

  prove identical(sides[(side.end() - 1).floor_mod(sides.size)], side)
}

// A run of whole sides can become one side, or a side for each edge.
proof fn stays_tiled(before: [Side], after: [Side], span: Side) {
  spec size = before.size

  require is_tiled(before), after.size == size, span.first < size, 1 <= span.count <= size

  spec end = span.end().floor_mod(size)

  require before[span.first].first == span.first, before[end].first == end
  require every edge, now in after { span.covers(edge, size) or identical(now, before[edge]) }
  require (every edge, now in after {
    if span.covers(edge, size) { identical(now, span) }
  })
    or every edge, now in after {
      if span.covers(edge, size) { now.first == edge and now.count == 1 }
    }

  claim is_tiled(after)
}
