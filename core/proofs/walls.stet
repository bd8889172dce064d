// Why a wall that grows or is cut can still be merged.

part of walls

// Says that a wall can grow over `count` edges, of which `next` is the nearest.
spec fn Survey.can_take(self, next: Int, count: Int, way: Way, heading: Heading) -> Bool {
  size = @outline.edge_count()
  if way == :forward {
    every edge in next..next + count { @suits(edge.floor_mod(size), heading, false) }
  } else {
    (every edge in next - count + 1..next + 1 { @suits(edge.floor_mod(size), heading, true) })
      and every corner in next - count + 2..next + 2 {
        not @outline.is_pinned(corner.floor_mod(size))
      }
  }
}

pub proof fn same_after_wrapping(survey: Survey, start: Int, end: Int, heading: Heading) {
  spec size = survey.outline.edge_count()
  spec first = start.floor_mod(size)

  claim if survey.can_merge_between(start, end, heading) {
    survey.can_merge_between(first, first + end - start, heading)
  }

  prove every edge in first..first + end - start {
    edge.floor_mod(size) == (edge - first + start).floor_mod(size)
  }
}
