// Finds the blunt ends of thin wings and slots, which smoothing would otherwise sharpen to points.

import ./compass { angle_of, nearest_zero }
import ./cuts { Cuts }
import ./geometry { Point }
import ./trace { Span, Trace }

// Each side of a wing is more than this many wobbles long.
const min_side = 4.0

// If the sides stay straight for this many wobbles, that shows more surely which way they run.
const ample_side = 12.0

// A wing's end is at most this many wobbles wide. One that's much over two can't be sharpened.
const max_end = 2.5

// A wing's sides are within this many degrees of running opposite ways.
const max_taper = 25.0

// An end is the part that turns this many degrees away from the way that its wing points. The
// smaller angle would often take in a wobble of a side, so it's only tried if the larger finds
// nothing.
const end_angles = [40.0, 20.0]

// A straight side can't have many cuts in it. Looking any farther for its end would take quadratic
// time where the points are crowded.
const max_cuts_in_side = 8

// Returns the blunt ends. The cuts have to include one near the tip of each wing.
pub fn blunt_ends(trace: Trace, cuts: Cuts, wobble: F64) -> List<Span> {
  var ends = List<Span>(), is_taken = List.filled(trace.size(), false)
  for cut, tip in cuts.positions {
    room = cuts.span(cut - max_cuts_in_side, cut + max_cuts_in_side)
    end = blunt_end_near(trace, tip, room, wobble) else continue

    // Two cuts at one tip may not quite agree on where its end is.
    if any position in end.start..=end.end { is_taken[trace.wrap(position)] } { continue }
    for position in end.start..=end.end { is_taken[trace.wrap(position)] = true }
    ends.push(end)
  }

  ends
}

fn blunt_end_near(trace: Trace, tip: Int, room: Span, wobble: F64) -> Span? {
  // The first sides have the end in them, so they only show roughly which way the wing points.
  var wing = try wing_at(trace, Span { start: tip, end: tip }, room, min_side * wobble)
  for _ in 0..2 {
    wing = try wing_at(trace, wing.outermost(trace), room, min_side * wobble)
  }

  end = Span { start: wing.out.end, end: wing.back.start }
  if end.count() == 0 or trace.chord(end).length() > max_end * wobble { return none }

  longer = wing_at(trace, end, room, ample_side * wobble) else wing
  straight = try [longer, wing].first_where(choice => choice.stray(trace) <= wobble)
  if straight.taper <= max_taper { end } else { none }
}

// The sides that lead out to a possible end and back from it.
data Wing {
  out: Span,
  back: Span,
  ahead: Point,  // The step of length 1 in the way that it points.
  taper: F64,    // How many degrees its sides are from running opposite ways.
}

fn Wing.stray(self, trace: Trace) -> F64 { max(trace.stray(@out), trace.stray(@back)) }

// Follows the trace both ways from an end, until each side is longer than `length`. Returns none if
// there's no room for that, or the trace doesn't turn back.
fn wing_at(trace: Trace, end: Span, room: Span, length: F64) -> Wing? {
  out = Span { start: try first_beyond(trace, end.start, -1, room, length), end: end.start }
  back = Span { start: end.end, end: try first_beyond(trace, end.end, 1, room, length) }
  (outward, homeward) = (trace.course(out).along, trace.course(back).along)
  taper = nearest_zero(angle_of(outward) - angle_of(-homeward), 360.0).abs()
  if taper < 90.0 {
    Wing { out, back, ahead: (outward - homeward).unit(), taper }
  } else {
    none
  }
}

// Steps along the trace to the first position that's more than a distance from where it started.
fn first_beyond(trace: Trace, start: Int, step: Int, room: Span, distance: F64) -> Int? {
  var position = start + step
  while room.start <= position <= room.end {
    if trace.point(position).distance_to(trace.point(start)) > distance { return position }
    position += step
  }

  none
}

// Returns the span between the points that stick out the most, ahead and to the left and ahead and
// to the right. If the wing comes to a point, those are the same.
fn Wing.outermost(self, trace: Trace) -> Span {
  whole = Span { start: @out.start, end: @back.end }
  var left = 0, right = 0
  for degrees in end_angles {
    aside = @ahead.turned_left() / degrees.to_radians().tan()
    left = trace.best(whole, point => point.dot(@ahead + aside))
    right = trace.best(whole, point => point.dot(@ahead - aside))
    if left != right { break }
  }

  Span { start: min(left, right), end: max(left, right) }
}
