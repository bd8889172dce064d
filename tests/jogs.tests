// A tiny jog is merged if there's room, whatever happens elsewhere on its wall.

import squaring { Options, square_up }
import ../shapes { points }

const level = Options { tolerance: 10.0, max_move: 0.3, direction: 0.0 }

// Returns the positions of the corners that survive.
fn survivors(corners: [(F64, F64)]) -> List<Size> {
  square_up(points(corners), level).corners.map(corner => corner.source)
}

test "a jog is merged though its wall bends too far at the other end" {
  room: List<(F64, F64)> = [(0, 0), (5, 0), (5, 0.02), (10, 0.02), (20, 1.5), (20, 9), (0, 9)]
  expect survivors(room) == [0, 3, 4, 5, 6]
}

test "a nick is merged though its wall bends too far at the other end" {
  expect survivors([(0, 0.05), (0.03, 0), (10, 0), (20, 1.5), (20, 9), (0, 9)]) == [0, 2, 3, 4, 5]
}

test "a nick is merged into the shorter wall if the longer can't be snapped" {
  expect survivors([(0, 0), (20, 2), (20.03, 2.05), (20.03, 9), (0, 9)]) == [0, 1, 3, 4]
}

test "a jog that's tiny beside a wall of several short runs is merged" {
  // The first run is the longest, but the jog after it is more than a quarter of its length.
  front = points([(0, 0), (1, 0), (1, 0.28), (1.9, 0.28), (1.9, 0.25), (2.8, 0.25)])
  expect square_up(front + points([(2.8, 9), (0, 9)]), level).corners.size == 4
}
