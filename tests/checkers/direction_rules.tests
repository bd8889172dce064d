// Checks an estimated direction against the mean, and against the one that the caller could most
// easily have given.

import squaring { Options, Point, Squared, Stretch, square_up }
import ../../core/direction { mean_direction }
import ../../core/outline { Outline }
import ./pieces { pieces_of }
import ./plane { distance }

// At least as much is snapped or merged as with the direction of the longest nearly square edge or
// stretch.
pub fn expect_no_better_direction(traced: [Point], options: Options, squared: Squared) {
  limit = min(options.tolerance, if options.diagonals { 22.5 } else { 45.0 })
  pieces = pieces_of(squared).map(piece => measured(traced, piece))
  longest = pieces
      .filter(piece => piece.has_square_heading or piece.skew(squared) < limit - 1e-9)
      .map(piece => piece.length)
      .max()
    else return

  // Any of the longest will do, and so will a longer one that's right at the tolerance.
  expect pieces.any(piece => {
    if piece.length < longest or piece.skew(squared) > limit + 1e-9 { return false }

    given = square_up(traced, Options { ..options, direction: within_45(piece.degrees) })
    snapped_or_merged_length(traced, squared) >= snapped_or_merged_length(traced, given)
  })
}

// A mean direction that gets every edge and stretch snapped or merged stays. The mean is the
// package's own, and has its own tests.
pub fn expect_good_mean_stays(traced: [Point], options: Options, squared: Squared) {
  smoothed = Outline(pieces_of(squared).map(piece => traced[piece.first_edge]), [])
  mean = mean_direction(smoothed, options.tolerance, options.diagonals)
  if squared.direction == mean { return }

  given = square_up(traced, Options { ..options, direction: mean })
  expect pieces_of(given).any(piece => piece.fate is :outside_tolerance | :given_up(_, _))
}

data Measured { length: F64, degrees: F64, has_square_heading: Bool }

fn measured(traced: [Point], piece: Stretch) -> Measured {
  from = traced[piece.first_edge]
  to = traced[(piece.first_edge + piece.edge_count) % traced.size]
  Measured {
    length: distance(from, to),
    degrees: (to.y - from.y).atan2(to.x - from.x).to_degrees(),
    has_square_heading: piece.fate is :snapped(heading) | :given_up(heading, _)
      and heading % 90 == 0,
  }
}

fn Measured.skew(self, squared: Squared) -> F64 { within_45(@degrees - squared.direction).abs() }

fn within_45(degrees: F64) -> F64 { degrees - 90.0 * (degrees / 90.0).round() }

fn snapped_or_merged_length(traced: [Point], squared: Squared) -> F64 {
  pieces_of(squared)
    .filter(piece => piece.fate is :snapped(_) | :merged)
    .sum(piece => measured(traced, piece).length)
}
