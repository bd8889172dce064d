// Finds the blunt ends of thin wings and slots, which smoothing would otherwise sharpen to points.

import ./compass { angle_of, nearest_zero }
import ./cuts { Cuts }
import ./geometry { Point }
import ./trace { Span, Trace }
import ./way { Way }

// Each side of a wing is more than this many wobbles long.
const min_side = 4.0

// If the sides stay straight for this many wobbles, that shows more surely which way they run.
const ample_side = 12.0

// A side can't go this many wobbles around a corner and still seem straight.
const hidden_turn = 2.0

// A wing's end is at most this many wobbles from corner to corner.
const max_end = 2.5

// A wing's sides are within this many degrees of running opposite ways.
const max_taper = 25.0

// An end is the part that turns this many degrees away from the way that its wing points. The
// smaller angle would often take in a wobble of a side, so it's only used if the larger finds
// little or nothing.
const steep_end = 40.0
const slanted_end = 20.0

// An end may fall this many degrees short, so that rounding can't lose one that's just blunt.
const angle_rounding = 1e-4

// Finding an end needs the way that its wing points, which is measured along the sides up to that
// end. A guess may leave part of the end in the sides, so the end that it gives is found once more
// from its own sides. A wing that's traced around pixels needs that second round.
const refining_rounds = 2

// A straight side can't have many cuts in it. Looking any farther for its end would take quadratic
// time where the points are crowded.
const max_cuts_in_side = 8

// Returns the blunt ends. The cuts have to include one near the tip of each wing.
pub fn blunt_ends(trace: Trace, cuts: Cuts, wobble: F64) -> List<Span> {
  var ends = List<Span>(), is_taken = List.filled(trace.size(), false)
  for cut, tip in cuts.positions {
    room = cuts.span(cut - max_cuts_in_side, cut + max_cuts_in_side)
    end = blunt_end_near(trace, tip, room, wobble) else continue

    // Two cuts at one tip may not quite agree on where its end is.
    if any position in end.start..=end.end { is_taken[trace.wrap(position)] } { continue }
    for position in end.start..=end.end { is_taken[trace.wrap(position)] = true }
    ends.push(end)
  }

  ends
}

fn blunt_end_near(trace: Trace, tip: Int, room: Span, wobble: F64) -> Span? {
  // Sides that start at the tip have the end in them, which tilts the wing toward it, so that a
  // slanted end seems sharper than it is. So the bends beside the tip are tried as its corners too.
  before = bend_beside(trace, tip, :backward, room, max_end * wobble) else tip
  after = bend_beside(trace, tip, :forward, room, max_end * wobble) else tip
  for (start, end) in [(tip, tip), (before, tip), (tip, after), (before, after)] {
    if blunt_end_from(trace, Span { start, end }, room, wobble) is some(found) { return found }
  }

  none
}

// Returns the position where the trace bends the most, on its way from a tip to beyond a distance.
fn bend_beside(trace: Trace, tip: Int, way: Way, room: Span, distance: F64) -> Int? {
  far = try first_beyond(trace, tip, way, room, distance)
  span = Span { start: min(tip, far), end: max(tip, far) }
  if span.count() > 1 { trace.farthest(span) } else { none }
}

// Refines a guess at an end, and returns it if it's the blunt end of a thin wing.
fn blunt_end_from(trace: Trace, guess: Span, room: Span, wobble: F64) -> Span? {
  var wing = try wing_at(trace, guess, room, min_side * wobble)
  for _ in 0..refining_rounds {
    wing = try wing_at(trace, wing.find_end(trace, wobble), room, min_side * wobble)
  }

  end = Span { start: wing.out.end, end: wing.back.start }
  if end.count() == 0 or trace.chord(end).length() > max_end * wobble { return none }

  longer = wing_at(trace, end, room, ample_side * wobble) else wing
  if longer.is_thin(trace, wobble) { return end }
  if not wing.is_thin(trace, wobble) { return none }

  // If the longer sides have just turned the corners at the wing's base, they only seem to spread.
  does_spread = longer.is_straight(trace, wobble)
    and wing_at(trace, end, room, (ample_side + hidden_turn) * wobble) is some(beyond)
    and beyond.is_straight(trace, wobble)
  if does_spread { none } else { end }
}

// The sides that lead out to a possible end and back from it.
data Wing {
  out: Span,
  back: Span,
  ahead: Point,  // The step of length 1 in the way that it points.
  taper: F64,    // How many degrees its sides are from running opposite ways.
}

fn Wing.is_straight(self, trace: Trace, wobble: F64) -> Bool {
  max(trace.stray(@out), trace.stray(@back)) <= wobble
}

fn Wing.is_thin(self, trace: Trace, wobble: F64) -> Bool {
  @taper <= max_taper and @is_straight(trace, wobble)
}

// Follows the trace both ways from an end, until each side is longer than `length`. Returns none if
// there's no room for that, or the trace doesn't turn back.
fn wing_at(trace: Trace, end: Span, room: Span, length: F64) -> Wing? {
  out = Span { start: try first_beyond(trace, end.start, :backward, room, length), end: end.start }
  back = Span { start: end.end, end: try first_beyond(trace, end.end, :forward, room, length) }
  (outward, homeward) = (trace.course(out).along, trace.course(back).along)
  taper = nearest_zero(angle_of(outward) - angle_of(-homeward), 360.0).abs()
  if taper < 90.0 {
    Wing { out, back, ahead: (outward - homeward).unit(), taper }
  } else {
    none
  }
}

// Steps along the trace to the first position that's more than a distance from where it started.
fn first_beyond(trace: Trace, start: Int, way: Way, room: Span, distance: F64) -> Int? {
  var position = start + way.step
  while room.start <= position <= room.end {
    if trace.point(position).distance_to(trace.point(start)) > distance { return position }
    position += way.step
  }

  none
}

fn Wing.find_end(self, trace: Trace, wobble: F64) -> Span {
  (steep, slanted) = (@outermost(trace, steep_end), @outermost(trace, slanted_end))
  if steep.count() == 0 { return slanted }

  // A steep part that's much narrower than a slanted end is only a wobble in it.
  is_wobble = @width(trace, slanted) > 2.0 * @width(trace, steep)
  if is_wobble and trace.chord(slanted).length() <= max_end * wobble { slanted } else { steep }
}

fn Wing.width(self, trace: Trace, end: Span) -> F64 {
  trace.chord(end).step().dot(@ahead.turned_left()).abs()
}

// Returns the span between the points that stick out the most, ahead and to the left and ahead and
// to the right. Those are the same if no part of the end turns this far from the way ahead.
fn Wing.outermost(self, trace: Trace, degrees: F64) -> Span {
  whole = Span { start: @out.start, end: @back.end }
  aside = @ahead.turned_left() / (degrees - angle_rounding).to_radians().tan()
  left = trace.best(whole, point => point.dot(@ahead + aside))
  right = trace.best(whole, point => point.dot(@ahead - aside))
  Span { start: min(left, right), end: max(left, right) }
}
