// A closed chain of segments that can be edited, and searched for places where it meets itself.

part proofs/ring

import ./geometry { Bounds, Point, Segment, doubles_back }

// Says that no edge of a polygon runs back over the one before it, or touches any but its
// neighbors. The tests give the same answer either way around, so one way is enough.
pub spec fn is_simple(corners: [Point]) -> Bool {
  every i in 0..corners.size {
    every j in 0..corners.size {
      not edges_clash(corners, i, j) or not edges_clash(corners, j, i)
    }
  }
}

pub spec fn edges_clash(corners: [Point], i: Int, j: Int) -> Bool {
  require 0 <= i < corners.size, 0 <= j < corners.size

  a_leads = (i + 1) % corners.size == j
  b_leads = (j + 1) % corners.size == i
  i != j and may_clash(edge_of(corners, i), edge_of(corners, j), a_leads, b_leads)
}

pub spec fn edge_of(corners: [Point], i: Int) -> Segment {
  require 0 <= i < corners.size

  Segment { from: corners[i], to: corners[(i + 1) % corners.size] }
}

// One segment of a ring, and the slot of the link that starts where this one ends.
pub data Link { segment: Segment, next: Size }

// Sums up the links in a run of slots. `leftmost` is the start with the least x, and then the least
// y.
type Node { bounds: Bounds, leftmost: Point }

const beyond = Point { x: F64.infinity(), y: F64.infinity() }
const nowhere = Node { bounds: Bounds { low: beyond, high: -beyond }, leftmost: beyond }

fn leaf(link: Link?) -> Node {
  segment = link?.segment else return nowhere
  Node { bounds: segment.bounds(), leftmost: segment.from }
}

fn parent(a: Node, b: Node) -> Node {
  is_a_first =
    a.leftmost.x < b.leftmost.x or (a.leftmost.x == b.leftmost.x and a.leftmost.y < b.leftmost.y)
  Node {
    bounds: a.bounds.including(b.bounds),
    leftmost: if is_a_first { a.leftmost } else { b.leftmost },
  }
}

// A slot is empty if its link was removed. `tree` is a complete binary tree, with its root at 1 and
// the slots as its leaves. Neighboring slots are close together on the page, so a search skips most
// of the ring.
pub type Ring { pub readonly links: List<Link?>, tree: List<Node> }
  claim @tree.size >= 2 and @tree.size % 2 == 0 and @links.size <= @tree.size / 2
  claim every slot, link in @links { identical(@tree[@tree.size / 2 + slot], leaf(link)) }
  claim every node in 2..@tree.size { encloses(@tree[node / 2].bounds, @tree[node].bounds) }

// Makes the ring through these corners. Slot i holds the link that starts at corner i.
pub fn Ring.new(corners: [Point]) -> Ring {
  claim is_clear(result.links) == is_simple(corners)
  claim result.links.size == corners.size
  claim every slot, link in result.links { identical(link, link_of(corners, slot)) }

  var leaves = 1
  while leaves < corners.size { leaves *= 2 }

  var ring = Ring { links: List.filled(corners.size, none), tree: List.filled(2 * leaves, nowhere) }
  for slot in 0..corners.size { ring.set(slot, link_of(corners, slot)) }

  proof clear_if_simple(corners, ring.links)
  ring
}

pub fn link_of(corners: [Point], slot: Size) -> Link? {
  require slot < corners.size

  next = (slot + 1) % corners.size
  Link { segment: Segment { from: corners[slot], to: corners[next] }, next }
}

pub fn Ring.set(edit self, slot: Size, link: Link?) {
  claim identical(@links, (old @links).with_item_at(slot, link))

  var node = @first_leaf() + slot
  @links[slot] = link
  @tree[node] = leaf(link)
  while node > 1 {
    invariant every other in 2..@tree.size {
      other == node or encloses(@tree[other / 2].bounds, @tree[other].bounds)
    }

    node /= 2
    updated = parent(@tree[2 * node], @tree[2 * node + 1])
    if updated == @tree[node] { break }
    @tree[node] = updated
  }
}

fn Ring.first_leaf(self) -> Size { @tree.size / 2 }

// Returns the slot of the link that starts at the leftmost corner, or the lowest of those.
pub fn Ring.leftmost_slot(self) -> Size {
  var node = 1
  while node < @first_leaf() {
    node = if @tree[2 * node].leftmost == @tree[node].leftmost { 2 * node } else { 2 * node + 1 }
  }

  node - @first_leaf()
}

// Returns the first slot whose link crosses, touches or runs back over the link in this one.
pub fn Ring.find_clash(self, slot: Size) -> Size? {
  require slot < @links.size

  claim if result is none { is_clear_at(@links, slot) }

  bounds = @tree[@first_leaf() + slot].bounds

  var node = 1
  prove every other in 0..@links.size {
    if clash_in(@links, slot, other) { @has_clash_under(1, slot) }
  } by {
    clash_shows_at_root(self, @first_leaf() + other, slot)
  }

  while node > 0 {
    invariant if @has_clash_under(1, slot) {
      @has_clash_under(node, slot) or @has_clash_after(node, slot)
    }

    if @tree[node].bounds.overlaps(bounds) {
      if node < @first_leaf() {
        node *= 2
        continue
      }

      other = node - @first_leaf()
      if other != slot and clash(@links, slot, other) { return other }
    }

    // The search moves to the next subtree on the right, or to 0 when there's none.
    while node % 2 == 1 {
      invariant if @has_clash_under(1, slot) { @has_clash_after(node, slot) }

      node /= 2
    }

    if node > 0 { node += 1 }
  }

  none
}

// Returns the first slot whose link's bounds overlap these, and that passes a test.
// allow(deep-input): it goes only as deep as the tree, which is balanced.
pub fn Ring.find_near(self, bounds: Bounds, is_wanted: fn(Size) -> Bool, node: Size = 1) -> Size? {
  require node >= 1
  decreases 2 * @tree.size - node

  if not @tree[node].bounds.overlaps(bounds) { return none }
  if node < @first_leaf() {
    return @find_near(bounds, is_wanted, 2 * node) else @find_near(bounds, is_wanted, 2 * node + 1)
  }

  slot = node - @first_leaf()
  if is_wanted(slot) { slot } else { none }
}

// Returns two slots whose links clash, or none if the ring is a simple polygon.
pub fn Ring.find_any_clash(self) -> (Size, Size)? {
  claim if result is none { is_clear(@links) }

  for slot in 0..@links.size {
    if @find_clash(slot) is some(other) { return (slot, other) }
  }

  none
}

// Says that no two links clash.
pub spec fn is_clear(links: [Link?]) -> Bool {
  every i in 0..links.size {
    every j in 0..links.size { not clash_in(links, i, j) or not clash_in(links, j, i) }
  }
}

pub spec fn is_clear_at(links: [Link?], slot: Int) -> Bool {
  every other in 0..links.size { not clash_in(links, slot, other) }
}

pub spec fn clash_in(links: [Link?], first: Int, second: Int) -> Bool {
  first != second
    and links.get(first) is some(some(a))
    and links.get(second) is some(some(b))
    and a.segment.bounds().overlaps(b.segment.bounds())
    and may_clash(a.segment, b.segment, a.next == second, b.next == first)
}

// A test that panics doesn't show that the segments are apart.
spec fn may_clash(a: Segment, b: Segment, a_leads: Bool, b_leads: Bool) -> Bool {
  not (segments_clash(a, b, a_leads, b_leads) returns _) or segments_clash(a, b, a_leads, b_leads)
}

fn clash(links: [Link?], first: Size, second: Size) -> Bool {
  a = links[first] else panic("an empty slot overlaps nothing")
  b = links[second] else panic("an empty slot overlaps nothing")
  segments_clash(a.segment, b.segment, a.next == second, b.next == first)
}

// Neighbors share a corner, so they only clash if they share more than that.
fn segments_clash(a: Segment, b: Segment, a_leads: Bool, b_leads: Bool) -> Bool {
  if a_leads { return doubles_back(a.from, a.to, b.to) }
  if b_leads { return doubles_back(b.from, b.to, a.to) }
  a.touches(b)
}
