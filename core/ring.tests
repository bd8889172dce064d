type Spot = Int where 0 <= it < 25

fn point_at(spot: Spot) -> Point { Point { x: F64(spot % 5), y: F64(spot / 5) } }

fn plain_clash(corners: [Point], i: Size, j: Size) -> Bool {
  a = Segment { from: corners[i], to: corners[(i + 1) % corners.size] }
  b = Segment { from: corners[j], to: corners[(j + 1) % corners.size] }
  if (i + 1) % corners.size == j { return doubles_back(a.from, a.to, b.to) }
  if (j + 1) % corners.size == i { return doubles_back(b.from, b.to, a.to) }
  a.touches(b)
}

test "the search finds what trying every pair does" (spots: List<Spot>) {
  corners = spots.map(point_at)
  ring = Ring(corners)
  slots = List.filled_by(corners.size, i => i)
  for i in slots {
    expect ring.find_clash(i) == slots.find_where(j => j != i and plain_clash(corners, i, j))
  }
}

test "a search sees links that were changed or removed" {
  // This is a bow tie, until one link takes the place of the first two.
  corners = [0, 24, 4, 20].map(point_at)
  var ring = Ring(corners)
  expect ring.find_any_clash() == (0, 2)

  ring.set(0, Link { segment: Segment { from: corners[0], to: corners[2] }, next: 2 })
  ring.set(1, none)
  expect ring.find_any_clash() is none
}

test "the leftmost corner is found" (spots: List<Spot>) {
  corners = spots.map(point_at)
  if corners.find_min_by(corner => (corner.x, corner.y)) is some(slot) {
    expect Ring(corners).leftmost_slot() == slot
  }
}
