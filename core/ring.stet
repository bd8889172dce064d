// A closed chain of segments that can be edited, and searched for places where it meets itself.

import ./geometry { Bounds, Point, Segment, doubles_back }

// One segment of a ring, and the slot of the link that starts where this one ends.
pub data Link { segment: Segment, next: Size }

// A slot is empty if its link was removed. `tree` is a complete binary tree of the links' bounds,
// with its root at 1 and the slots as its leaves. Neighboring slots are close together on the page,
// so a search skips most of the ring.
pub type Ring { links: List<Link?>, tree: List<Bounds> }

const nowhere = Bounds {
  low: Point { x: F64.infinity(), y: F64.infinity() },
  high: Point { x: -F64.infinity(), y: -F64.infinity() },
}

// Makes the ring through these corners. Slot i holds the link that starts at corner i.
pub fn Ring.new(corners: [Point]) -> Ring {
  var leaves = 1
  while leaves < corners.size { leaves *= 2 }

  var ring = Ring { links: List.filled(corners.size, none), tree: List.filled(2 * leaves, nowhere) }
  for slot, from in corners {
    next = (slot + 1) % corners.size
    ring.set(slot, Link { segment: Segment { from, to: corners[next] }, next })
  }

  ring
}

pub fn Ring.set(edit self, slot: Size, link: Link?) {
  @links[slot] = link

  var node = @first_leaf() + slot
  @tree[node] = if link is some(present) { present.segment.bounds() } else { nowhere }
  while node > 1 {
    node /= 2
    bounds = @tree[2 * node].including(@tree[2 * node + 1])
    if bounds == @tree[node] { break }
    @tree[node] = bounds
  }
}

fn Ring.first_leaf(self) -> Size { @tree.size / 2 }

// Returns the first slot whose link crosses, touches or runs back over the link in this one.
pub fn Ring.find_clash(self, slot: Size) -> Size? {
  bounds = @tree[@first_leaf() + slot]

  var node = 1
  while node > 0 {
    if @tree[node].overlaps(bounds) {
      if node < @first_leaf() {
        node *= 2
        continue
      }

      other = node - @first_leaf()
      if other != slot and @clash(slot, other) { return other }
    }

    // The search moves to the next subtree on the right, or to 0 when there's none.
    while node % 2 == 1 { node /= 2 }
    if node > 0 { node += 1 }
  }

  none
}

// Returns two slots whose links clash, or none if the ring is a simple polygon.
pub fn Ring.find_any_clash(self) -> (Size, Size)? {
  for slot in 0..@links.size {
    if @find_clash(slot) is some(other) { return (slot, other) }
  }

  none
}

// Neighbors share a corner, so they only clash if they share more than that.
fn Ring.clash(self, first: Size, second: Size) -> Bool {
  a = @links[first] else panic("an empty slot overlaps nothing")
  b = @links[second] else panic("an empty slot overlaps nothing")
  if a.next == second {
    return doubles_back(a.segment.from, a.segment.to, b.segment.to)
  }

  if b.next == first {
    return doubles_back(b.segment.from, b.segment.to, a.segment.to)
  }

  a.segment.touches(b.segment)
}
