import ./tests/support/options { level, usual }
import ./tests/support/shapes { has_corners, points, rectangle, rotated }

fn Squared.fates(self) -> List<Fate> { @edges.map(edge => edge.fate) }

fn Squared.sources(self) -> List<Size> { @corners.map(corner => corner.source) }

test "README.md's example gives what it shows" {
  room = points([(0, 0.1), (10, -0.1), (10.2, 6), (5, 6.1), (-0.1, 5.9)])
  squared = square_up(room, Options { ..usual, pinned: [0] })
  expected = points([(0, 0.1), (10.082, 0.037), (10.119, 5.994), (0.037, 6.056)])
  expect squared.direction.is_near(-0.356, 0.001) and has_corners(squared.points(), expected, 0.001)
  expect squared.sources() == [0, 1, 2, 4] and squared.headings() == [0, 90, 180, 180, 270]
  expect squared.given_up() == []
}

test "a rough room comes out with right angles, whichever way it faces" {
  degrees = each(-40.0, 0.0, 17.0)
  room = rotated(points([(0, 0.1), (10, -0.1), (10.2, 6), (5, 6.1), (-0.1, 5.9)]), degrees)
  squared = square_up(room, usual)

  expect squared.direction.is_near(degrees, 1.0)
  expect squared.headings() == [0, 90, 180, 180, 270]
  expect squared.edges.map(edge => edge.tidied_edge) == [0, 1, 2, 2, 3]
  expect squared.sources() == [0, 1, 2, 4]
  expect squared.given_up() == []

  corners = squared.points()
  for i, corner in corners {
    expect (corners[(i + 1) % 4] - corner).dot(corners[(i + 3) % 4] - corner).abs() < 1e-12
  }
}

test "an outline that's already square comes back as it was" {
  far_away = Point { x: 500_000.1, y: 5_400_000.7 }
  room = rotated(rectangle(), each(0.0, 30.0, 45.0)).map(point => point + far_away)
  squared = square_up(room, Options { ..usual, max_move: each(0.0, 0.3) })
  expect squared.points() == room and squared.given_up() == []
}

test "a direction comes back as given, and headings are measured from it" {
  direction = each(90.0, -270.0)
  squared = square_up(points([(0, 0), (10, 0.2), (10, 6), (0, 6)]), Options { ..usual, direction })
  expect has_corners(squared.points(), points([(0, 0.1), (10, 0.1), (10, 6), (0, 6)]), 1e-9)
  expect squared.direction == direction and squared.headings() == [270, 0, 90, 180]
}

test "a cut corner is snapped to a diagonal, unless those are turned off" {
  room = points([(0, 0), (10, 0), (10, 4), (8, 6.1), (0, 6)])
  expect square_up(room, usual).fates()[2] == :snapped(135)
  expect square_up(room, Options { ..usual, diagonals: false }).fates()[2] == :outside_tolerance
}

test "walls beside a diagonal are exactly level and upright" {
  room = points([(0, 0), (10.1, 0), (10, 4), (8, 6.1 + 0.01 * F64(each(0..10))), (0, 6)])
  corners = square_up(room.map(point => point + Point { x: -10.0, y: 100.0 }), level).points()
  expect corners[1].x == corners[2].x and corners[3].y == corners[4].y
}

test "a snap that was given up is reported with its reason" {
  room = points([(0, 0), (10, 1), (10, 6), (0, 6)])
  expect square_up(room, level).given_up() == [GivenUp { edge: 0, heading: 0, obstacle: :too_far }]
  expect square_up(room, level).headings() == [none, 90, 180, 270]
  expect square_up(room, Options { ..level, pinned: [0, 1] }).fates()[0] == :given_up(0, :pinned)
}

test "a pin is the obstacle if the edge would have had room without it" {
  room = points([(0, 0), (10, 0.5), (10, 6), (0, 6)])
  expect square_up(room, level).fates()[0] == :snapped(0)
  expect square_up(room, Options { ..level, pinned: [each(0, 1)] }).fates()[0]
    == :given_up(0, :pinned)
}

test "a pin isn't the obstacle if the edge had no room anyway" {
  room = points([(0, 0), (10, 0.7), (10, 6), (0, 6)])
  expect square_up(room, Options { ..level, pinned: [each(0, 1)] }).fates()[0]
    == :given_up(0, :too_far)
}

test "a pin anywhere on an edge's wall can be its obstacle" {
  (rise, obstacle) = each((0.5, Obstacle.pinned), (0.7, Obstacle.too_far))
  room = points([(0, 0), (5, 0), (10, rise), (10, 6), (0, 6)])
  squared = square_up(room, Options { ..level, pinned: [each(0, 1, 2)] })
  expect squared.given_up() == [GivenUp { edge: 1, heading: 0, obstacle }]
}

test "one skewed wall doesn't cost the others their snaps" {
  room = points([(0, 0), (20, 2.8), (20, 12), (0, 12)])
  squared = square_up(room, Options { ..usual, max_move: 0.1 })
  expect squared.direction.is_near(0.0, 1e-12)
  expect squared.headings() == [none, 90, 180, 270]
}

test "a wall that's given up anyway doesn't turn the others" {
  room = points([(0, 0), (12, 0), (12, 11), (1.5, 11)])
  squared = square_up(room, Options { ..usual, max_move: 0.4 })
  expect squared.points() == room and squared.headings() == [0, 90, 180, none]
}

test "a wall that's pinned at both ends sets the direction" {
  room = points([(0, 0), (5, 0.2), (10, 0.1), (10, 6), (0, 6)])
  squared = square_up(room, Options { ..usual, pinned: [0, 2] })
  expect squared.direction.is_near(0.1.atan2(10.0).to_degrees(), 1e-12)
  expect squared.given_up() == [] and squared.sources() == [0, 2, 3, 4]
}

test "the direction that snaps the most length wins, though another snaps more edges" {
  // The long front is pinned level, and two short edges at the back are pinned at the median.
  room = points([(0, 0), (20, 0), (30, 10), (29, 9.95), (28, 9.9), (8.5, 8)])
  squared = square_up(room, Options { ..usual, pinned: [0, 1, 2, 3, 4, 5], diagonals: false })
  expect squared.headings() == [0, none, none, none, none, none]
}

test "the mean direction is kept if it costs no snap" {
  room = points([(0, 0), (20, 0.3), (20, 12), (0, 12)])
  expect square_up(room, usual).direction.is_near(0.3.atan2(63.7).to_degrees(), 1e-9)
}

// A room whose front steps up halfway along.
fn jogged_room(step: F64) -> List<Point> {
  points([(0, 0), (5, 0), (5, step), (10, step), (10, 6), (0, 6)])
}

test "a tiny jog is merged into its wall" {
  squared = square_up(jogged_room(0.25), usual)
  expect squared.points() == points([(0, 0.125), (10, 0.125), (10, 6), (0, 6)])
  expect squared.fates()[..3] == [:snapped(0), :merged, :snapped(0)]
}

test "a jog of exactly max_jog is merged, and a longer one isn't" {
  options = each(Options { ..level, max_jog: 0.25 }, Options { ..level, max_move: 0.25 })
  expect square_up(jogged_room(0.25), options).fates()[1] == :merged
  expect square_up(jogged_room(0.25.nextafter(1.0)), options).fates()[1] == :snapped(90)
}

test "a jog that's a quarter of its wall is merged, and a longer one isn't" {
  generous = Options { ..level, max_move: 2.0 }
  expect square_up(jogged_room(1.25), generous).fates()[1] == :merged
  expect square_up(jogged_room(1.25.nextafter(2.0)), generous).fates()[1] == :snapped(90)
}

test "a step is kept if it isn't tiny, or can't be merged within the limit" {
  (step, options) = each(
    (0.4, usual),
    (0.25, Options { ..usual, max_jog: 0.0 }),
    (2.0, Options { ..usual, max_move: 100.0 }),
    (0.7, Options { ..usual, max_jog: 1.0 }),
    (0.25, Options { ..usual, pinned: [0, 3] }),
  )

  squared = square_up(jogged_room(step), options)
  expect squared.points() == jogged_room(step)
  expect squared.headings() == [0, 90, 0, 90, 180, 270]
}

test "of two jogs that can't both be merged, the smaller is" {
  room = points([(0, 0), (6, 0), (6, 0.25), (11, 0.25), (11, 0.75), (16, 0.75), (16, 6), (0, 6)])
  expect square_up(room, Options { ..level, max_jog: 0.5 }).sources() == [0, 3, 4, 5, 6, 7]
}

test "a nicked corner is made sharp" {
  squared = square_up(points([(0, 0), (9.9, 0), (10, 0.2), (10, 6), (0, 6)]), usual)
  expect squared.points() == rectangle() and squared.fates()[1] == :merged
}

test "an edge between repeated points is merged" {
  squared = square_up(points([(0, 0), (0, 0), (10, 0), (10, 6), (0, 6), (0, 0)]), usual)
  expect squared.points() == rectangle() and squared.sources() == [1, 2, 3, 4]
  expect squared.headings() == [none, 0, 90, 180, 270, none]
  expect squared.edges[0] == Edge { fate: :merged, tidied_edge: 3 }
  expect squared.edges[5] == Edge { fate: :merged, tidied_edge: 3 }
}

test "an option that's out of range is refused" {
  room = rectangle()
  bad = each(-361.0, F64.nan(), F64.infinity())
  expect square_up(room, Options { ..usual, tolerance: bad }) fails :bad_tolerance
  expect square_up(room, Options { ..usual, tolerance: 45.1 }) fails :bad_tolerance
  expect square_up(room, Options { ..usual, max_move: bad }) fails :bad_max_move
  expect square_up(room, Options { ..usual, max_jog: bad }) fails :bad_max_jog
  expect square_up(room, Options { ..usual, direction: bad }) fails :bad_direction
  expect square_up(room, Options { ..usual, wobble: each(bad, -0.1, 0.31) }) fails :bad_wobble
}

test "each limit itself is allowed" {
  huge = points([(-1e150, -1e150), (1e150, -1e150), (1e150, 1e150), (-1e150, 1e150)])
  options = Options { tolerance: each(0.0, 45.0), max_move: 0.0, direction: each(-360.0, 360.0) }
  expect square_up(huge, options).headings() == [0, 90, 180, 270]
}

fn refusal(traced: [Point], options: Options) -> Text {
  _ = square_up(traced, options) catch e { return "{e}" }
  panic("it wasn't refused")
}

test "a refusal says what's wrong" {
  expect refusal(points([(0, 0), (4, 4), (4, 0), (0, 4)]), usual) == "edges 0 and 2 cross or touch"
}

test "of several faults, an option's is reported first, then a coordinate's and then a pin's" {
  var traced = points([(0, 0), (1, 1)]), options = level
  expect refusal(traced, options) == "an outline needs at least three different corners"

  options.pinned = [9]
  expect refusal(traced, options) == "there's no corner 9 to pin"

  traced[1].y = F64.infinity()
  expect refusal(traced, options) == "corner 1 needs coordinates from -1e150 to 1e150"

  options.max_move = -1.0
  expect refusal(traced, options) == "max_move has to be a finite number, 0 or more"

  options.tolerance = 50.0
  expect refusal(traced, options) == "tolerance has to be from 0 to 45 degrees"
}
