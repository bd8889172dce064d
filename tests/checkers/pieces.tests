// The checkers judge a stretch as one edge. A piece is a stretch, or an edge that isn't in one.

import squaring { Squared, Stretch }

// Returns the piece that a traced edge is in.
pub fn piece_at(squared: Squared, edge: Size) -> Stretch {
  for stretch in squared.stretches {
    if (edge - stretch.first_edge).floor_mod(squared.edges.size) < stretch.edge_count {
      return stretch
    }
  }

  Stretch { first_edge: edge, edge_count: 1, fate: squared.edges[edge].fate }
}

// Returns the pieces in order of their first edges.
pub fn pieces_of(squared: Squared) -> List<Stretch> {
  singles = List
    .filled_by(squared.edges.size, edge => piece_at(squared, edge))
    .filter(piece => piece.edge_count == 1)
  (squared.stretches + singles).sorted_by(piece => piece.first_edge)
}
