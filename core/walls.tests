import ../shapes { points }
import ./geometry { Point }

// Returns each wall's first edge, count and heading.
fn walls_of(traced: [Point], pinned: [Int] = []) -> List<(Int, Int, Int)> {
  compass = Compass { direction: 0.0, tolerance: 10.0, has_diagonals: true }
  Survey(Outline(traced, pinned), compass)
    .walls()
    .map(wall => { (Int(wall.first), Int(wall.count), Int(wall.heading)) })
}

test "edges with one heading make one wall, even across the start of the list" {
  traced = points([(4, 0.1), (10, 0), (10, 3), (0, 7), (0, 0)])
  expect walls_of(traced) == [(4, 2, 0), (3, 1, 270), (1, 1, 90)]
}

test "a pinned corner ends a wall" {
  traced = points([(4, 0.1), (10, 0), (10, 3), (0, 7), (0, 0)])
  expect walls_of(traced, [0]) == [(3, 1, 270), (0, 1, 0), (4, 1, 0), (1, 1, 90)]
}
