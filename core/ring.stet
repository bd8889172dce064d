// A closed chain of segments that can be edited, and searched for places where it meets itself.

import ./geometry { Bounds, Point, Segment, doubles_back }

// One segment of a ring, and the slot of the link that starts where this one ends.
pub data Link { segment: Segment, next: Size }

// Sums up the links in a run of slots. `leftmost` is the start with the least x, and then the least
// y.
type Node { bounds: Bounds, leftmost: Point }

const beyond = Point { x: F64.infinity(), y: F64.infinity() }
const nowhere = Node { bounds: Bounds { low: beyond, high: -beyond }, leftmost: beyond }

fn leaf(link: Link?) -> Node {
  segment = link?.segment else return nowhere
  Node { bounds: segment.bounds(), leftmost: segment.from }
}

fn parent(a: Node, b: Node) -> Node {
  is_a_first =
    a.leftmost.x < b.leftmost.x or (a.leftmost.x == b.leftmost.x and a.leftmost.y < b.leftmost.y)
  Node {
    bounds: a.bounds.including(b.bounds),
    leftmost: if is_a_first { a.leftmost } else { b.leftmost },
  }
}

// A slot is empty if its link was removed. `tree` is a complete binary tree, with its root at 1 and
// the slots as its leaves. Neighboring slots are close together on the page, so a search skips most
// of the ring.
pub type Ring { links: List<Link?>, tree: List<Node> }

// Makes the ring through these corners. Slot i holds the link that starts at corner i.
pub fn Ring.new(corners: [Point]) -> Ring {
  var leaves = 1
  while leaves < corners.size { leaves *= 2 }

  var ring = Ring { links: List.filled(corners.size, none), tree: List.filled(2 * leaves, nowhere) }
  for slot, from in corners {
    next = (slot + 1) % corners.size
    ring.set(slot, Link { segment: Segment { from, to: corners[next] }, next })
  }

  ring
}

pub fn Ring.set(edit self, slot: Size, link: Link?) {
  @links[slot] = link

  var node = @first_leaf() + slot
  @tree[node] = leaf(link)
  while node > 1 {
    node /= 2
    updated = parent(@tree[2 * node], @tree[2 * node + 1])
    if updated == @tree[node] { break }
    @tree[node] = updated
  }
}

fn Ring.first_leaf(self) -> Size { @tree.size / 2 }

// Returns the slot of the link that starts at the leftmost corner, or the lowest of those.
pub fn Ring.leftmost_slot(self) -> Size {
  var node = 1
  while node < @first_leaf() {
    node = if @tree[2 * node].leftmost == @tree[node].leftmost { 2 * node } else { 2 * node + 1 }
  }

  node - @first_leaf()
}

// Returns the first slot whose link crosses, touches or runs back over the link in this one.
pub fn Ring.find_clash(self, slot: Size) -> Size? {
  bounds = @tree[@first_leaf() + slot].bounds

  var node = 1
  while node > 0 {
    if @tree[node].bounds.overlaps(bounds) {
      if node < @first_leaf() {
        node *= 2
        continue
      }

      other = node - @first_leaf()
      if other != slot and @clash(slot, other) { return other }
    }

    // The search moves to the next subtree on the right, or to 0 when there's none.
    while node % 2 == 1 { node /= 2 }
    if node > 0 { node += 1 }
  }

  none
}

// Returns two slots whose links clash, or none if the ring is a simple polygon.
pub fn Ring.find_any_clash(self) -> (Size, Size)? {
  for slot in 0..@links.size {
    if @find_clash(slot) is some(other) { return (slot, other) }
  }

  none
}

// Neighbors share a corner, so they only clash if they share more than that.
fn Ring.clash(self, first: Size, second: Size) -> Bool {
  a = @links[first] else panic("an empty slot overlaps nothing")
  b = @links[second] else panic("an empty slot overlaps nothing")
  if a.next == second {
    return doubles_back(a.segment.from, a.segment.to, b.segment.to)
  }

  if b.next == first {
    return doubles_back(b.segment.from, b.segment.to, a.segment.to)
  }

  a.segment.touches(b.segment)
}
