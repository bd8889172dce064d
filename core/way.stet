// The two ways to go around an outline.

// `step` is what's added to a position to get the next.
pub table Way | step: Int {
  forward     | 1
  backward    | -1
}

pub fn Way.opposite(self) -> Way {
  if self == :forward { :backward } else { :forward }
}

// Returns the corner that's passed on the way into an edge.
pub fn Way.entrance(self, edge: Int) -> Int {
  if self == :forward { edge } else { edge + 1 }
}
