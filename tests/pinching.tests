// A corner that lands on an edge touches it, even if rounding leaves it a hair to one side.

import squaring { GivenUp, Options, square_up }
import ./support/shapes { points, rotated }

test "a wall isn't snapped onto the tip of a notch, whichever way the room faces" {
  degrees = F64(each(0..45))
  room = rotated(points([(0, 0), (10, 0.4), (10, 6), (5, 6), (2, 0.4), (0, 6)]), degrees)
  options = Options { tolerance: 10.0, max_move: 0.5, pinned: [1], direction: degrees }
  expect square_up(room, options).given_up()
    == [GivenUp { edge: 0, heading: 0, obstacle: :would_cross }]
}

test "a spike isn't folded flat" {
  spike = rotated(points([(4, 2), (0, 2), (5, 3), (5, 1)]), F64(each(0..45)))
  tidied = square_up(spike, Options { tolerance: 20.0, max_move: 1.0 }).points()
  width = (tidied[0] - tidied[1]).unit().turned_left().dot(tidied[2] - tidied[1]).abs()
  expect width > 0.1
}
