import ../tests/support/options { level_compass }
import ../tests/support/shapes { points, rectangle }
import ./compass { Compass, Heading }

fn snapped(first: Size, count: Size, heading: Heading, offset: F64) -> Side {
  Side { first, count, line: Line(level_compass, heading, offset) }
}

fn Draft.points(self) -> List<Point> { @all_sides().map(side => @corner(side.first)) }

// Tries one side, and checks that a refusal changes nothing.
fn refusal(traced: [Point], side: Side, max_move: F64, pinned: [Int] = []) -> Obstacle? {
  var draft = Draft(Outline(traced, pinned), max_move)
  obstacle = try draft.try_side(side)
  expect draft.points() == traced and draft.ring.find_any_clash() is none
  obstacle
}

test "a corner slides along an edge that isn't snapped" {
  var draft = Draft(Outline(points([(0, 0), (10, 0), (14, 8), (0, 8)]), []), 2.0)
  expect draft.try_side(snapped(0, 1, 0, 1.0)) is none
  expect draft.points() == points([(0, 1), (10.5, 1), (14, 8), (0, 8)])
}

test "two snapped sides meet where their lines do" {
  var draft = Draft(Outline(rectangle(), []), 1.0)
  expect draft.try_side(snapped(0, 1, 0, 0.1)) is none
  expect draft.try_side(snapped(1, 1, 90, -10.3)) is none
  expect draft.points() == points([(0, 0.1), (10.3, 0.1), (10.3, 6), (0, 6)])
}

test "a side that covers several edges drops the corners between them" {
  traced = points([(5, 0.5), (10, 0), (10, 6), (0, 6), (0, 0)])
  var draft = Draft(Outline(traced, []), 0.5)
  expect draft.try_side(snapped(4, 2, 0, 0.0)) is none
  expect draft.points() == points([(10, 0), (10, 6), (0, 6), (0, 0)])
  expect refusal(traced, snapped(4, 2, 0, 0.0), 0.4) == :too_far
}

test "a corner may move as far as the limit, unless it's pinned" {
  expect refusal(rectangle(), snapped(0, 1, 0, 0.5), 0.5) is none
  expect refusal(rectangle(), snapped(0, 1, 0, 0.51), 0.5) == :too_far
  expect refusal(rectangle(), snapped(0, 1, 0, 0.1), 0.5, [1]) == :pinned
}

test "a side may not cross, touch or squeeze another" {
  notched = points([(0, 0), (10, 0), (10, 6), (5, 1), (0, 6)])
  expect refusal(notched, snapped(0, 1, 0, 0.9), 9.0) is none
  expect refusal(notched, snapped(0, 1, 0, each(1.0, 1.1)), 9.0) == :would_cross
  expect refusal(rectangle(), snapped(0, 1, 0, each(4.6, 7.0)), 9.0) == :would_distort

  // Here it lands on the far wall.
  expect refusal(rectangle(), snapped(0, 1, 0, 6.0), 9.0) == :would_cross
}

test "a side may not come within rounding of a corner" {
  notched = points([(0, 0), (10, 0), (10, 6), (5, 1), (0, 6)])
  expect refusal(notched, snapped(0, 1, 0, 1.0 - 4e-13), 9.0) is none
  expect refusal(notched, snapped(0, 1, 0, 1.0 - 3e-13), 9.0) == :would_cross
}

test "a corner that was traced within rounding of a side doesn't stop it" {
  notched = points([(0, 0), (10, 0), (10, 6), (5, 1e-13), (0, 6)])
  expect refusal(notched, snapped(0, 1, 0, -1e-13), 9.0) is none
}

test "an edge may be cut to a quarter of its length, and no less" {
  expect refusal(rectangle(), snapped(0, 1, 0, 4.5), 9.0) is none
  expect refusal(rectangle(), snapped(0, 1, 0, 4.501), 9.0) == :would_distort
}

test "a corner may move as far as its longer edge is long, and no farther" {
  expect refusal(rectangle(), snapped(0, 1, 0, -10.0), 99.0) is none
  expect refusal(rectangle(), snapped(0, 1, 0, -10.001), 99.0) == :would_distort
}

test "a line only passes through a pinned corner if rounding explains the gap" {
  expect refusal(rectangle(), snapped(0, 1, 0, 1e-14), 0.5, [1]) is none
  expect refusal(rectangle(), snapped(0, 1, 0, 1e-12), 0.5, [1]) == :pinned
}

test "the two sides of a spike can't both be snapped" {
  var draft = Draft(Outline(points([(0, 0), (10, 0), (0, 0.2)]), []), 1.0)
  expect draft.try_side(snapped(0, 1, 0, 0.0)) is none
  expect draft.try_side(snapped(1, 1, 180, 0.0)) == :would_cross
}

test "a side may not jump over the rest of a thin outline" {
  crescent = points([(0, 0), (5, -0.2), (10, 0), (5, -0.1)])
  expect refusal(crescent, snapped(0, 2, 0, 0.0), 0.5) == :would_cross
}

test "a corner isn't drawn out to a spike, however generous the limit is" {
  expect refusal(points([(0, 0), (10, -1), (10, 0.01)]), snapped(0, 1, 0, -0.5), 1e9)
    == :would_distort
}

test "when sides that go in together clash, the shorter is taken out" {
  // The bottom wall is raised and the floor of the notch is lowered, each past the other.
  notched = points([(0, 0), (10, 0), (10, 6), (7, 6), (6, 1), (4, 1), (3, 6), (0, 6)])
  var draft = Draft(Outline(notched, []), 1.0)
  draft.try_together([snapped(0, 1, 0, 0.6), snapped(2, 1, 180, -6.1), snapped(4, 1, 180, -0.4)])
  expect draft.all_sides().filter(side => side.line is not none).map(side => side.first) == [0, 2]
}

test "a side displaces all that are in its way, or none" {
  // The bottom wall is raised past the lowered floors of two notches.
  notch = points([(4, 6), (3, 1), (2, 1), (1, 6)])
  back = notch.map(point => point + Point { x: 5.0, y: 0.0 }) + notch
  var draft = Draft(Outline(points([(0, 6), (0, 0), (10, 0), (10, 6)]) + back, []), 1.0)
  draft.try_together([snapped(2, 1, 90, -10.1), snapped(5, 1, 180, -0.4), snapped(9, 1, 180, -0.4)])
  before = copy draft

  (raised, stubborn) = (snapped(1, 1, 0, 0.6), each(5, 9))
  expect draft.try_displacing(raised, side => side.first != stubborn) is none
  expect draft.sides == before.sides and draft.ring.links == before.ring.links

  displaced = draft.try_displacing(raised, _ => true) else panic("they all give way")
  expect displaced.map(side => side.first).sorted() == [5, 9]
  expect draft.all_sides().filter(side => side.line is not none).map(side => side.first) == [1, 2]
}

test "sides that together turn the outline inside out are taken out" {
  crescent = points([(0, 0), (5, -0.2), (10, 0), (5, -0.1)])
  var draft = Draft(Outline(crescent, []), 0.5)
  draft.try_together([snapped(0, 2, 0, 0.0)])
  expect draft.points() == crescent
}

test "the end of a stretch may not slide out of reach of a point that it dropped" {
  traced = points([(0, 0), (10, 0), (10.2, 0), (10, 6), (0, 6)])
  var draft = Draft(Outline(traced, []).keeping([0, 1, 3, 4]), 0.3)
  expect draft.try_side(snapped(0, 1, 0, 0.23)) == :too_far
  expect draft.try_side(snapped(0, 1, 0, 0.22)) is none
}

fn snapped_rectangle(max_move: F64) -> Draft {
  var draft = Draft(Outline(rectangle(), []), max_move)
  draft.try_together([snapped(0, 1, 0, 0.0), snapped(2, 1, 180, -6.0)])
  draft
}

test "sides may move together where one alone would pass the other" {
  var draft = snapped_rectangle(9.0)
  expect not draft.try_moving([snapped(0, 1, 0, each(6.0, 7.0))])
  expect draft.try_moving([snapped(0, 1, 0, 7.0), snapped(2, 1, 180, -13.0)])
  expect draft.points() == points([(0, 7), (10, 7), (10, 13), (0, 13)])
}

test "if one side can't move, none does" {
  var draft = snapped_rectangle(0.5)
  expect not draft.try_moving([snapped(0, 1, 0, 0.5), snapped(2, 1, 180, -6.51)])
  expect draft.points() == rectangle() and draft.ring.links == Ring(rectangle()).links
}

test "a move may squeeze an edge, or draw a corner out, more than a snap may" {
  var draft = snapped_rectangle(99.0)
  expect draft.try_moving([snapped(0, 1, 0, each(5.9, -11.0))])
}
