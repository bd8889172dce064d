// A wall doesn't lose its snap to a shorter one.

import squaring { Options, square_up }
import ../shapes { points }
import ./tracings { expect_each_tracing }

const usual = Options { tolerance: 10.0, max_move: 0.3 }
const level = Options { ..usual, direction: 0.0 }

test "a long front wins against a short side, wherever the tracing began" {
  (room, expected) = each(
    (
      [(0.0, 0.0), (20.0, 0.5), (20.5, 4.0), (3.0, 4.0)],
      [(0.18, 0.24), (19.963, 0.24), (20.5, 4.0), (3.0, 4.0)],
    ),
    (
      [(0.0, 0.0), (9.0, 0.5), (9.5, 5.0), (4.0, 5.0)],
      [(0.187, 0.234), (8.97, 0.234), (9.5, 5.0), (4.0, 5.0)],
    ),
  )

  options = each(usual, level)
  expect_each_tracing(points(room), options, points(expected))

  squared = square_up(points(room), options)
  expect squared.headings() == [0, none, 180, none]
  expect squared.given_up().map(snap => snap.edge) == [1, 3]
}
