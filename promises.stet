// The terms in which square_up's claims are stated. None of this is built.

part of squaring

spec fn Squared.moves_within(self, traced: [Point], max_move: F64) -> Bool {
  every corner in @corners {
    corner.source < traced.size and is_within(traced[corner.source], corner.at, max_move)
  }
}

spec fn Squared.is_in_order(self) -> Bool {
  every k in 1..@corners.size { @corners[k - 1].source < @corners[k].source }
}

spec fn Squared.accounts_for(self, traced: [Point]) -> Bool {
  @edges.size == traced.size and every i, edge in @edges {
    edge.tidied_edge < @corners.size and is_between(i, @start_of(edge).source, @end_of(edge).source)
  }
}

spec fn Squared.snaps_within(self, traced: [Point], tolerance: F64) -> Bool {
  every i, from in traced {
    if @edges.get(i)?.fate is some(:snapped(heading)) {
      degrees_off(from, traced[(i + 1) % traced.size], @direction, heading) <= tolerance
    }
  }
}

spec fn Squared.has_no_diagonals(self) -> Bool {
  (every edge in @edges { not edge.fate.is_diagonal() })
    and every stretch in @stretches { not stretch.fate.is_diagonal() }
}

spec fn Fate.is_diagonal(self) -> Bool {
  self is :snapped(heading) | :given_up(heading, _) and heading % 90 != 0
}

spec fn Squared.merges_within(self, traced: [Point], max_jog: F64) -> Bool {
  every i, from in traced {
    if @edges.get(i)?.fate is some(:merged) {
      is_short(from, traced[(i + 1) % traced.size], max_jog)
    }
  }
}

spec fn Squared.keeps_other_lines(self, traced: [Point]) -> Bool {
  every i in 0..traced.size {
    if @edges.get(i) is some(edge) and edge.fate is :outside_tolerance | :given_up(_, _) {
      edge.tidied_edge < @corners.size
        and is_on_line(traced, i, 1, @start_of(edge).at, @end_of(edge).at)
    }
  }
}

spec fn Squared.smooths_just_stretches(self, traced: [Point]) -> Bool {
  every i, from in traced {
    is_listed = any stretch in @stretches { is_between(i, stretch.first_edge, stretch.end(traced)) }
    (@edges.get(i)?.fate is some(:smoothed))
      == (is_listed and from != traced[(i + 1) % traced.size])
  }
}

spec fn Stretch.end(self, traced: [Point]) -> Int {
  require traced.size > 0

  (@first_edge + @edge_count) % traced.size
}

spec fn Stretch.strays_within(self, traced: [Point], wobble: F64) -> Bool {
  @first_edge < traced.size and @edge_count < traced.size and every i, point in traced {
    if i != @first_edge and is_between(i, @first_edge, @end(traced)) {
      distance_to_segment(point, traced[@first_edge], traced[@end(traced)]) <= wobble
    }
  }
}

// Says of a stretch what's claimed of an edge that has its fate.
spec fn Squared.treats_as_edge(
  self,
  traced: [Point],
  stretch: Stretch,
  tolerance: F64,
  max_jog: F64,
) -> Bool {
  from = traced.get(stretch.first_edge) else return false
  edge = @edges.get(stretch.first_edge) else return false
  to = traced[stretch.end(traced)]
  match stretch.fate {
    :snapped(heading) => degrees_off(from, to, @direction, heading) <= tolerance
    :merged => is_short(from, to, max_jog)
    :outside_tolerance | :given_up(_, _) => {
      edge.tidied_edge < @corners.size
        and is_on_line(
          traced,
          stretch.first_edge,
          stretch.edge_count,
          @start_of(edge).at,
          @end_of(edge).at,
        )
    }
    :smoothed => false
  }
}

spec fn Squared.lists_all_off_grid(self, traced: [Point], spacing: F64) -> Bool {
  any far in traced {
    every k in 0..@corners.size {
      @off_grid.has(k) or @lies_on_grid(k, spacing, 4.0 * rounding_of(far))
    }
  }
}

spec fn Squared.lies_on_grid(self, edge: Int, spacing: F64, margin: F64) -> Bool {
  require 0 <= edge < @corners.size

  compass = Compass { direction: @direction, tolerance: 0.0, has_diagonals: false }
  (from, to) = (@corners[edge].at, @corners[(edge + 1) % @corners.size].at)
  spacing <= margin  // Every point is then that near to a line.
    or are_on_grid_line(from, to, compass.along(0), spacing, margin)
    or are_on_grid_line(from, to, compass.along(90), spacing, margin)
}

// Says that two points are the same whole number of spacings along an axis, to within a margin.
spec fn are_on_grid_line(a: Point, b: Point, axis: Point, spacing: F64, margin: F64) -> Bool {
  (first, second) = (axis.x * a.x + axis.y * a.y, axis.x * b.x + axis.y * b.y)
  line = (first / spacing).round() * spacing
  (first - line).abs() <= margin and (second - line).abs() <= margin
}

spec fn distance_to_segment(point: Point, from: Point, to: Point) -> F64 {
  along = (to - from) / (to.x - from.x).hypot(to.y - from.y)
  (first, last) = (point - from, point - to)
  if first.x * along.x + first.y * along.y <= 0.0 {
    return (from.x - point.x).hypot(from.y - point.y)
  }

  if last.x * along.x + last.y * along.y >= 0.0 { return (to.x - point.x).hypot(to.y - point.y) }
  (first.x * -along.y + first.y * along.x).abs()
}

spec fn is_on_line(traced: [Point], edge: Int, count: Int, start: Point, end: Point) -> Bool {
  require 0 <= edge < traced.size, count >= 0

  from = traced[edge]
  to = traced[(edge + count) % traced.size]
  any far in traced {
    slack = rounding_of(far)
    slid_along(to - from, from, start, slack) and slid_along(to - from, to, end, slack)
  }
}

spec fn slid_along(edge: Point, from: Point, to: Point, slack: F64) -> Bool {
  course = edge + 0.0
  along = course / course.x.hypot(course.y)
  move = to - from + 0.0
  sideways = (move.x * -along.y + move.y * along.x).abs()
  from == to or sideways <= slack or sideways <= rounding_of(move)
}

spec fn rounding_of(step: Point) -> F64 { 32.0 * F64.epsilon() * step.x.hypot(step.y) }

spec fn Squared.start_of(self, edge: Edge) -> Corner {
  require edge.tidied_edge < @corners.size

  @corners[edge.tidied_edge]
}

spec fn Squared.end_of(self, edge: Edge) -> Corner {
  require edge.tidied_edge < @corners.size

  @corners[(edge.tidied_edge + 1) % @corners.size]
}

spec fn is_within(from: Point, to: Point, limit: F64) -> Bool {
  identical(from, to) or (to.x - from.x).hypot(to.y - from.y) <= limit
}

spec fn is_short(from: Point, to: Point, limit: F64) -> Bool {
  from == to or (to.x - from.x).hypot(to.y - from.y) <= limit
}

spec fn degrees_off(from: Point, to: Point, direction: F64, heading: Heading) -> F64 {
  angle = (to.y - from.y + 0.0).atan2(to.x - from.x + 0.0).to_degrees() - direction - F64(heading)
  (angle - 360.0 * (angle / 360.0).round()).abs()
}
