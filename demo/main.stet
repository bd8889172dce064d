// Tidies a traced house, whose coordinates are in meters, and says what became of each edge.

import squaring { Options, Point }

fn main() {
  traced = [
    // The front has a tiny jog.
    (0.0, 0.1),
    (5.0, -0.1),
    (5.05, 0.1),
    (12.0, 0.0),
    // This corner is cut at about 45 degrees.
    (12.1, 5.0),
    (10.0, 7.1),
    // This wall is slanted on purpose.
    (6.0, 7.0),
    (4.0, 11.0),
    (1.3, 11.1),
  ].map(((x, y)) => Point { x, y })

  squared = squaring.square_up(traced, Options { tolerance: 10.0, max_move: 0.3, pinned: [3] })

  Console.print("main direction: {squared.direction.to_fixed(1)} degrees")
  for corner in squared.corners {
    Console.print("corner {corner.source}: {corner.at.x.to_fixed(2)}, {corner.at.y.to_fixed(2)}")
  }

  for i, edge in squared.edges {
    fate = match edge.fate {
      :snapped(heading) => "snapped to {heading}"
      :merged => "merged"
      :smoothed => "smoothed"
      :outside_tolerance => "left alone"
      :given_up(heading, obstacle) => "not snapped to {heading} ({obstacle.name})"
    }

    Console.print("edge {i}: {fate}")
  }
}
