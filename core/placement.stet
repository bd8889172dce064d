// Chooses the offset of a wall's line. These are only proposals, which the draft then checks.

import ./draft { Draft, Side }
import ./geometry { Point }
import ./line { Line }
import ./walls { Survey, Wall }

// Merging may leave a wall this share of the limit away from the line that keeps the area.
const max_drag = 0.25

// The offsets from `low` to `high`.
pub data Range { low: F64, high: F64 }

fn around(middle: F64, radius: F64) -> Range {
  Range { low: middle - radius, high: middle + radius }
}

pub fn Range.intersect(self, other: Range) -> Range {
  Range { low: max(@low, other.low), high: min(@high, other.high) }
}

pub fn Range.is_empty(self, slack: F64) -> Bool { @low > @high + slack }

// Returns the offset nearest to `wanted`, leaving room for rounding at the ends.
pub fn Range.nearest(self, wanted: F64, slack: F64) -> F64 {
  if @low + slack >= @high - slack { return (@low + @high) / 2.0 }
  wanted.clamp(@low + slack, @high - slack)
}

// Says that a draft is valid, and that each of its snapped sides is a wall that can be merged.
pub spec fn is_sound(survey: Survey, draft: Draft) -> Bool {
  draft.is_valid()
    and identical(draft.outline, survey.outline)
    and every side in draft.sides { is_allowed(survey, side) }
}

pub spec fn is_allowed(survey: Survey, side: Side) -> Bool {
  line = side.line else return side.count == 1
  survey.can_merge(Wall { first: side.first, count: side.count, heading: line.heading })
}

// So a sound draft has dropped no pinned corner, and merged no long edge.
pub proof fn edge_suits_its_side(survey: Survey, draft: Draft, edge: Size) {
  require is_sound(survey, draft), edge < draft.sides.size

  spec side = draft.sides[edge]

  claim if side.line is some(line) {
    survey.suits(edge, line.heading, side.first == edge)
  } else {
    side.first == edge
  }

  position = if side.first <= edge { Int(edge) } else { edge + draft.sides.size }
  prove side.first <= position < side.end()
    and position.floor_mod(survey.outline.edge_count()) == edge
}

pub fn side_for(survey: Survey, wall: Wall, offset: F64) -> Side {
  Side { first: wall.first, count: wall.count, line: Line(survey.compass, wall.heading, offset) }
}

// Returns the snapped wall that an edge is in.
pub fn wall_at(draft: Draft, edge: Int) -> Wall? { wall_of(draft.side_at(edge)) }

pub fn wall_of(side: Side) -> Wall? {
  Wall { first: side.first, count: side.count, heading: try side.line?.heading }
}

pub fn across(survey: Survey, wall: Wall) -> Point {
  survey.compass.along(wall.heading).turned_left()
}

// Returns the offset that cuts off as much area as it adds, beside the edges that have the wall's
// heading. Jogs are left out, so that a wall that's right already stays put when it takes in a
// nick.
pub fn balanced_offset(survey: Survey, wall: Wall) -> F64 {
  normal = across(survey, wall)
  along = survey.compass.along(wall.heading)
  start = normal.dot(survey.outline.point(wall.first))

  var mean = 0.0, total = 0.0
  for index in wall.first..wall.end() {
    if survey.is_jog(wall, index) { continue }
    edge = survey.outline.edge(index)
    weight = edge.step().dot(along)
    total += weight
    middle =
      (normal.dot(edge.from) + normal.dot(edge.to)) / 2.0 - start + bulge(survey, index, weight)
    mean += (middle - mean) * (weight / total)
  }

  start + mean
}

// Returns the area that smoothing cut off to the left of an edge, less that to the right, as a
// depth over this width. The area itself could underflow.
fn bulge(survey: Survey, edge: Int, width: F64) -> F64 {
  if not survey.outline.is_stretch(edge) { return 0.0 }

  chord = survey.outline.edge(edge)
  along = chord.step().unit()
  var depth = 0.0, from = chord.from
  for to in survey.outline.dropped(edge) + [chord.to] {
    middle = along.turned_left().dot((from - chord.from) + (to - chord.from)) / 2.0
    depth += middle * ((to - from).dot(along) / width)
    from = to
  }

  depth
}

// Says whether merging a wall's jogs on this line would take it too far from the one that keeps the
// outline's area. A wall that has a pin goes through it, whatever that costs.
pub fn is_dragged(survey: Survey, draft: Draft, wall: Wall, offset: F64) -> Bool {
  if survey.has_pin(wall) or not survey.has_jog(wall) { return false }

  limit = max_drag * draft.max_move + draft.drift()
  not ((offset - area_offset(survey, wall)).abs() <= limit)
}

// This holds until the walls are aligned.
pub spec fn drags_no_wall(survey: Survey, draft: Draft) -> Bool {
  every side in draft.sides { is_in_place(survey, draft, side) }
}

pub spec fn is_in_place(survey: Survey, draft: Draft, side: Side) -> Bool {
  line = side.line else return true
  wall = Wall { first: side.first, count: side.count, heading: line.heading }
  not is_dragged(survey, draft, wall, line.offset)
}

// Returns the offset that keeps the outline's area, with the wall's jogs counted in. It isn't
// finite if they lead all the way back, so that no line would do.
fn area_offset(survey: Survey, wall: Wall) -> F64 {
  normal = across(survey, wall)
  along = survey.compass.along(wall.heading)
  start = survey.outline.point(wall.first)
  span = (survey.outline.point(wall.end()) - start).dot(along)

  var mean = 0.0
  for index in wall.first..wall.end() {
    edge = survey.outline.edge(index)
    middle = (normal.dot(edge.from - start) + normal.dot(edge.to - start)) / 2.0
    mean += middle * (edge.step().dot(along) / span) + bulge(survey, index, span)
  }

  normal.dot(start) + mean
}

// Returns the best place for a wall in a range, or none if it would be dragged wherever it went.
pub fn best_offset(survey: Survey, draft: Draft, wall: Wall, range: Range) -> F64? {
  balanced = range.nearest(balanced_offset(survey, wall), draft.slack)
  if not is_dragged(survey, draft, wall, balanced) { return balanced }

  nearest = range.nearest(area_offset(survey, wall), draft.slack)
  if is_dragged(survey, draft, wall, nearest) { none } else { nearest }
}

// Returns the other places to try in a range if a wall's best is refused. They're the nearest to
// each pivot, since turning a wall about its end spares the neighbor there.
pub fn fallback_offsets(
  survey: Survey,
  draft: Draft,
  wall: Wall,
  range: Range,
  best: F64,
  pivots: [Point],
) -> List<F64> {
  claim every offset in result { not is_dragged(survey, draft, wall, offset) }

  normal = across(survey, wall)
  var offsets = List<F64>()
  for pivot in pivots {
    offset = range.nearest(normal.dot(pivot), draft.slack)
    if offset != best and not is_dragged(survey, draft, wall, offset) {
      offsets.push_unique(offset)
    }
  }

  offsets
}

// Pins are only ignored in order to find out whether they're what stopped a snap.
pub type Pins = kept | ignored

pub fn Pins.hold(self, draft: Draft, corner: Int) -> Bool {
  self == :kept and draft.outline.is_pinned(corner)
}

// Returns the offsets that keep a wall within the limit of all its traced points, and on those that
// are pinned.
pub fn own_range(survey: Survey, draft: Draft, wall: Wall, pins: Pins = :kept) -> Range {
  normal = across(survey, wall)
  var range = around(0.0, F64.infinity())
  for corner in wall.first..=wall.end() {
    reach = if pins.hold(draft, corner) { 0.0 } else { draft.max_move }
    range = range.intersect(around(normal.dot(survey.outline.point(corner)), reach))
  }

  for edge in wall.first..wall.end() {
    for point in survey.outline.dropped(edge) {
      range = range.intersect(around(normal.dot(point), draft.max_move))
    }
  }

  range
}

// Returns the part of a wall's own range where it also meets its neighbors within the limit.
pub fn open_range(survey: Survey, draft: Draft, wall: Wall, pins: Pins = :kept) -> Range {
  normal = across(survey, wall)
  own_range(survey, draft, wall, pins)
    .intersect(sliding_range(draft, wall.first, draft.side_at(wall.first - 1), normal))
    .intersect(sliding_range(draft, wall.end(), draft.side_at(wall.end()), normal))
}

// Returns the offsets that a corner can reach by sliding along a neighbor, within the limit.
pub fn sliding_range(draft: Draft, corner: Int, neighbor: Side, normal: Point) -> Range {
  traced = draft.outline.point(corner)
  line = neighbor.line else {
    course = draft.traced_segment(neighbor).step().unit()
    return around(normal.dot(traced), draft.max_move * normal.dot(course).abs())
  }

  // Getting to the neighbor's line uses up part of the limit.
  gap = line.gap_from(traced)
  slide = max(draft.max_move - gap.abs(), 0.0).sqrt() * (draft.max_move + gap.abs()).sqrt()
  around(normal.dot(traced + line.across() * gap), slide * normal.dot(line.along).abs())
}
