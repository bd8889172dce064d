// What an outline's stretches say about the caller's points, and why smoothing makes that true.

part of outline

// Says that an edge is passed on the way from one corner to another, going on around the outline.
pub spec fn is_between(edge: Int, start: Int, end: Int) -> Bool {
  if start < end { start <= edge < end } else { start <= edge or edge < end }
}

pub spec fn Outline.has_no_stretch(self) -> Bool {
  every corner in @corners { not corner.starts_stretch }
}

pub spec fn Outline.is_in_stretch(self, source: Int) -> Bool {
  any edge, corner in @corners {
    corner.starts_stretch and is_between(source, corner.source, @source(edge + 1))
  }
}

// Says that the points between two positions are all near the segment that joins them.
pub spec fn is_straight(points: [Point], first: Int, last: Int, wobble: F64) -> Bool {
  0 <= first < points.size and 0 <= last < points.size and every i, point in points {
    if i != first and is_between(i, first, last) {
      Segment { from: points[first], to: points[last] }.distance_to(point) <= wobble
    }
  }
}

pub spec fn Outline.is_smooth(self, start: Int, end: Int, wobble: F64) -> Bool {
  size = @corners.size
  (every corner in start + 1..end { not @corners[corner.floor_mod(size)].is_pinned })
    and is_straight(
      @traced,
      @corners[start.floor_mod(size)].source,
      @corners[end.floor_mod(size)].source,
      wobble,
    )
}

pub spec fn Outline.strays_within(self, wobble: F64) -> Bool {
  every edge, corner in @corners {
    if corner.starts_stretch {
      is_straight(@traced, corner.source, @source(edge + 1), wobble)
    }
  }
}

pub spec fn Outline.can_keep(self, kept: [Size]) -> Bool {
  every j in 0..kept.size {
    kept[j] < @corners.size and every i in 0..j { kept[i] < kept[j] }
  }
}

pub spec fn Outline.is_kept_from(self, whole: Outline, kept: [Size]) -> Bool {
  whole.can_keep(kept)
    and identical(@traced, whole.traced)
    and @corners.size == kept.size
    and every k, corner in @corners {
      starts_stretch = kept[(k + 1) % kept.size] != whole.wrap(kept[k] + 1)
      identical(corner, TracedCorner { ..whole.corners[kept[k]], starts_stretch })
    }
}

// An edge of the caller's that isn't in a stretch lies between the same two corners as before.
pub proof fn keeps_other_edges(whole: Outline, smoothed: Outline, kept: [Size]) {
  require smoothed.is_kept_from(whole, kept)
  require whole.has_no_stretch(), whole.drops_only_repeats_of(whole.traced)
  claim smoothed.drops_only_repeats_of(whole.traced)

  prove every source in 0..whole.traced.size {
    smoothed.is_in_stretch(source) or is_same_edge(whole, smoothed, source)
  } by {
    keeps_edge(whole, smoothed, kept, source)
  }
}

spec fn is_same_edge(whole: Outline, smoothed: Outline, source: Size) -> Bool {
  match (whole.find_edge(source), smoothed.find_edge(source)) {
    (some(before), some(after)) => identical(whole.point(before + 1), smoothed.point(after + 1))
    (none, none) => true
    else => false
  }
}

proof fn keeps_edge(whole: Outline, smoothed: Outline, kept: [Size], source: Size) {
  require smoothed.is_kept_from(whole, kept)
  claim smoothed.is_in_stretch(source) or is_same_edge(whole, smoothed, source)
}

// An edge ends where the last of the caller's edges that it stands for does.
pub proof fn ends_as_traced(outline: Outline, edge: Size) {
  require outline.is_taken_from(outline.traced), outline.drops_only_repeats_of(outline.traced)
  require edge < outline.edge_count()

  spec end = (outline.source(edge) + outline.source_count(edge)) % outline.traced.size

  claim outline.find_edge(outline.source(edge)) == edge
  claim if outline.is_stretch(edge) { end == outline.source(edge + 1) }
  claim outline.point(edge + 1) == outline.traced[end]
}

// No corner is inside a stretch.
pub proof fn starts_its_stretch(outline: Outline, source: Size) {
  claim if outline.find_edge(source) is some(edge) {
    outline.is_in_stretch(source) == outline.is_stretch(edge)
  }
}
