// Why a wall that grows or is cut can still be merged.

part of walls

// Says that a wall can grow over `count` edges, of which `next` is the nearest.
pub spec fn Survey.can_take(self, next: Int, count: Int, way: Way, heading: Heading) -> Bool {
  size = @outline.edge_count()
  if way == :forward {
    every edge in next..next + count { @suits(edge.floor_mod(size), heading, false) }
  } else {
    (every edge in next - count + 1..next + 1 { @suits(edge.floor_mod(size), heading, true) })
      and every corner in next - count + 2..next + 2 {
        not @outline.is_pinned(corner.floor_mod(size))
      }
  }
}

proof fn same_after_wrapping(survey: Survey, start: Int, end: Int, heading: Heading) {
  spec size = survey.outline.edge_count()
  spec first = start.floor_mod(size)

  claim if survey.can_merge_between(start, end, heading) {
    survey.can_merge_between(first, first + end - start, heading)
  }

  prove every edge in first..first + end - start {
    edge.floor_mod(size) == (edge - first + start).floor_mod(size)
  }
}

// Two walls that meet at a corner with no pin can be merged as one.
pub proof fn joins(survey: Survey, start: Int, count: Int, more: Int, heading: Heading) {
  spec corner = (start + count).floor_mod(survey.outline.edge_count())

  claim if survey.can_merge_between(start, start + count, heading)
      and survey.can_merge_between(corner, corner + more, heading)
      and not survey.outline.is_pinned(corner) {
    survey.can_merge_between(start, start + count + more, heading)
  }

  spec size = survey.outline.edge_count()
  prove every edge in start + count..start + count + more {
    edge.floor_mod(size) == (edge - start - count + corner).floor_mod(size)
  }
}
