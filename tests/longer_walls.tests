// A wall doesn't lose its snap to a shorter one.

import squaring { Options, Point, square_up }
import ./support/options { level, usual }
import ./support/shapes { points }
import ./support/tracings { expect_each_tracing }

fn long_room() -> List<Point> { points([(0, 0), (20, 0.5), (20.5, 4), (3, 4)]) }

fn leveled_long_room() -> List<Point> { points([(0.18, 0.24), (19.963, 0.24), (20.5, 4), (3, 4)]) }

fn short_room() -> List<Point> { points([(0, 0), (9, 0.5), (9.5, 5), (4, 5)]) }

test "a long front wins against a short side, wherever the tracing began" {
  (room, options, expected) = each(
    (long_room(), usual, leveled_long_room()),
    (long_room(), level, leveled_long_room()),
    (short_room(), level, points([(0.187, 0.234), (8.97, 0.234), (9.5, 5), (4, 5)])),
  )

  expect_each_tracing(room, options, expected, margin: 0.001, given_up: 2)

  squared = square_up(room, options)
  expect squared.headings() == [0, none, 180, none]
  expect squared.given_up().map(snap => snap.edge) == [1, 3]
}

test "the short room's front sets the direction if none is given, since that snaps more" {
  expected = points([(-0.249, -0.014), (9, 0.5), (9.517, 5.154), (4.105, 4.853)])
  front = 0.5.atan2(9.0).to_degrees()
  expect_each_tracing(short_room(), usual, expected, margin: 0.001, estimate: front, given_up: 1)
  expect square_up(short_room(), usual).headings() == [0, none, 180, 225]
}

test "a front wins as a whole, though each of its edges is shorter than the side" {
  front = List.filled_by(10, i => Point { x: 2.0, y: 0.05 } * F64(i))
  room = front + long_room()[1..]
  expect_each_tracing(room, level, leveled_long_room(), margin: 0.001, given_up: 2)
}

test "the longer side of a spike wins under the largest limit" {
  spike = points([(0, 0), (10, 0), (1, 0.2)])
  squared = square_up(spike, Options { ..level, max_move: F64.max_value(), max_jog: 0.0 })
  expect squared.headings() == [0, none, none]
}

test "a short wall gives way if it has dragged the end of a long one across another's path" {
  room = points([(0.471, 0.552), (4.504, 4.481), (6.806, 2.737), (8.672, 4.329), (3.103, 4.755)])
  headings = square_up(room, level).headings()
  expect headings[0] == 45 and headings[3] == 180
}

test "a wall may turn about the traced end that a short neighbor had moved" {
  tip = points([(2.872, 5.596), (2.969, 4.722), (2.696, 4.646), (2.54, 5.132)])
  traced = points([(0.679, 0.251), (0.586, 3.414), (0.7, 3.132)]) + tip
  expect square_up(traced, Options { ..level, max_jog: 0.0 }).headings()[2] == 45
}
