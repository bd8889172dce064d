// An outline that's being tidied. It's a ring of sides, and each of its corners is worked out from
// the two sides that meet there.

part draft/corners, draft/changes, draft/rules, draft/blame, draft/redrawing
part proofs/tiling, proofs/drawing

import ./geometry { Point, Segment, Turn, turn }
import ./line { Line }
import ./outline { Outline }
import ./ring {
  Link, Ring, clash_in, clashing_bounds_overlap, edge_of, edges_clash, is_clear, is_clear_at,
  is_simple, stays_clear,
}

// An error up to this share of a length is put down to rounding.
const rounding = 32.0 * F64.epsilon()

// What stands in the way of a snap.
pub type Obstacle =
  | too_far        // A corner would move farther than the limit.
  | pinned         // A pinned corner would move, or leaves no room within the limit.
  | would_cross    // The outline would cross or touch itself.
  | would_distort  // An edge would be reversed, squeezed to a sliver or drawn out to a spike.

// An edge of the tidied outline, which stands for `count` traced edges. One that has no line isn't
// snapped, and stays on the line through its traced ends. It's a single edge, except in smoothing.
pub data Side { first: Size, count: Size, line: Line? }

pub fn Side.end(self) -> Int { @first + @count }

pub type Draft {
  pub readonly outline: Outline,
  pub readonly max_move: F64,
  pub readonly slack: F64,  // A point this near to a line is on it, as far as rounding can tell.
  winding: Turn,  // Which way around the traced outline runs.
  pub readonly sides: List<Side>,  // The side that each traced edge belongs to.
  ring: Ring,  // Each side's segment, in the slot of its first edge.
}
  claim @sides.size == @outline.corners.size and @ring.links.size == @sides.size
  claim any far in @outline.corners { identical(@slack, rounding * far.at.length()) }

// This holds between calls of the public methods.
pub spec fn Draft.is_valid(self) -> Bool { @is_drawn() and is_clear(@ring.links) }

spec fn Draft.has_terms_of(self, other: Draft) -> Bool {
  identical(@outline, other.outline)
    and identical(@max_move, other.max_move)
    and identical(@slack, other.slack)
}

pub fn Draft.new(outline: Outline, max_move: F64) -> Draft {
  claim if outline.is_simple() { result.is_valid() }
  claim every side in result.sides { side.is_traced() }

  points = outline.corners.map(corner => corner.at)
  largest = points.map(point => point.length()).max() else 0.0
  sides = List.filled_by(points.size, traced_side)

  ring = Ring(points)
  leftmost = ring.leftmost_slot()
  winding = turn(outline.point(leftmost - 1), outline.point(leftmost), outline.point(leftmost + 1))
  Draft { outline, max_move, slack: rounding * largest, winding, sides, ring }
}

// How far rounding may leave a line or a corner from where it was wanted. It may have been placed a
// slack away, and then rounded by another.
pub fn Draft.drift(self) -> F64 { 2.0 * @slack }

pub fn traced_side(edge: Size) -> Side { Side { first: edge, count: 1, line: none } }

pub spec fn Side.is_traced(self) -> Bool { @count == 1 and @line is none }

pub fn Draft.side_at(self, edge: Int) -> Side { @sides[@outline.wrap(edge)] }

// Returns the sides in order of their first edges.
pub fn Draft.all_sides(self) -> List<Side> {
  claim @is_listed_by(result)

  var all = List<Side>()
  for edge, side in @sides {
    if side.first == edge { all.push(side) }
  }

  all
}

pub spec fn Draft.is_listed_by(self, all: [Side]) -> Bool {
  (every side in all {
    side.first < @sides.size and identical(@sides[side.first], side)
  })
    and (every edge, side in @sides {
      side.first != edge or any found in all { found.first == edge }
    })
    and every j in 0..all.size {
      every i in 0..j { all[i].first < all[j].first }
    }
}

pub fn Draft.traced_segment(self, side: Side) -> Segment {
  Segment { from: @outline.point(side.first), to: @outline.point(side.end()) }
}

pub spec fn Draft.has_side(self, side: Side) -> Bool {
  side.first < @sides.size and identical(@sides[side.first], side)
}

// Says whether a traced corner is between two sides, and hasn't been dropped.
pub fn Draft.has_corner(self, corner: Int) -> Bool {
  @side_at(corner).first == @outline.wrap(corner)
}

fn Draft.with_neighbors(self, side: Side) -> [Side; 3] {
  [side, @side_at(side.first - 1), @side_at(side.end())]
}
