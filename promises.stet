// The terms in which square_up's claims are stated. None of this is built.

part of squaring

spec fn Squared.moves_within(self, traced: [Point], max_move: F64) -> Bool {
  every corner in @corners {
    corner.source < traced.size and is_within(traced[corner.source], corner.at, max_move)
  }
}

spec fn Squared.is_in_order(self) -> Bool {
  every k in 1..@corners.size { @corners[k - 1].source < @corners[k].source }
}

spec fn Squared.accounts_for(self, traced: [Point]) -> Bool {
  @edges.size == traced.size and every i, edge in @edges {
    edge.tidied_edge < @corners.size and is_between(i, @start_of(edge).source, @end_of(edge).source)
  }
}

spec fn Squared.snaps_within(self, traced: [Point], tolerance: F64) -> Bool {
  every i, from in traced {
    if @edges.get(i)?.fate is some(:snapped(heading)) {
      degrees_off(from, traced[(i + 1) % traced.size], @direction, heading) <= tolerance
    }
  }
}

spec fn Squared.merges_within(self, traced: [Point], max_jog: F64) -> Bool {
  every i, from in traced {
    if @edges.get(i)?.fate is some(:merged) {
      is_short(from, traced[(i + 1) % traced.size], max_jog)
    }
  }
}

spec fn Squared.start_of(self, edge: Edge) -> Corner {
  require edge.tidied_edge < @corners.size

  @corners[edge.tidied_edge]
}

spec fn Squared.end_of(self, edge: Edge) -> Corner {
  require edge.tidied_edge < @corners.size

  @corners[(edge.tidied_edge + 1) % @corners.size]
}

// Says that an edge is passed on the way from one corner to another, going on around the outline.
spec fn is_between(edge: Int, start: Int, end: Int) -> Bool {
  if start < end { start <= edge < end } else { start <= edge or edge < end }
}

spec fn is_within(from: Point, to: Point, limit: F64) -> Bool {
  identical(from, to) or (to.x - from.x).hypot(to.y - from.y) <= limit
}

spec fn is_short(from: Point, to: Point, limit: F64) -> Bool {
  from == to or (to.x - from.x).hypot(to.y - from.y) <= limit
}

spec fn degrees_off(from: Point, to: Point, direction: F64, heading: Heading) -> F64 {
  angle = (to.y - from.y + 0.0).atan2(to.x - from.x + 0.0).to_degrees() - direction - F64(heading)
  (angle - 360.0 * (angle / 360.0).round()).abs()
}
