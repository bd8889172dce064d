// Why a search of the tree misses no clash.

part of ring

// Says that nothing overlaps the inner bounds without overlapping the outer.
spec fn encloses(outer: Bounds, inner: Bounds) -> Bool {
  (outer.low.x.is_nan() or outer.low.x <= inner.low.x)
    and (outer.low.y.is_nan() or outer.low.y <= inner.low.y)
    and (outer.high.x.is_nan() or outer.high.x >= inner.high.x)
    and (outer.high.y.is_nan() or outer.high.y >= inner.high.y)
}

// Says that a search of this node's subtree would find a clash with a slot.
spec fn Ring.has_clash_under(self, node: Int, slot: Int) -> Bool {
  require 0 <= slot < @links.size
  decreases 2 * @tree.size - node

  if not (1 <= node < @tree.size) { return false }
  if not @tree[node].bounds.overlaps(@tree[@first_leaf() + slot].bounds) { return false }
  if node >= @first_leaf() { return clash_in(@links, slot, node - @first_leaf()) }
  @has_clash_under(2 * node, slot) or @has_clash_under(2 * node + 1, slot)
}

// The same, for the subtrees that are searched after this node's.
spec fn Ring.has_clash_after(self, node: Int, slot: Int) -> Bool {
  require 0 <= slot < @links.size

  if node <= 1 { return false }
  (node % 2 == 0 and @has_clash_under(node + 1, slot)) or @has_clash_after(node / 2, slot)
}

proof fn clash_shows_at_root(ring: Ring, node: Int, slot: Int) {
  require 0 <= slot < ring.links.size, ring.has_clash_under(node, slot)
  claim ring.has_clash_under(1, slot)

  if node > 1 { clash_shows_at_root(ring, node / 2, slot) }
}

proof fn clear_if_simple(corners: [Point], links: [Link?]) {
  require links.size == corners.size <= 1 << 48
  require every slot, link in links { identical(link, link_of(corners, slot)) }
  claim is_clear(links) == is_simple(corners)

  prove every i in 0..corners.size {
    every j in 0..corners.size { clash_in(links, i, j) == edges_clash(corners, i, j) }
  } by {
    clashing_bounds_overlap(corners, i, j)
  }
}

pub proof fn clashing_bounds_overlap(corners: [Point], i: Size, j: Size) {
  require i < corners.size, j < corners.size
  claim if edges_clash(corners, i, j) {
    edge_of(corners, i).bounds().overlaps(edge_of(corners, j).bounds())
  }
}

// Only the links that have changed need to be searched.
pub proof fn stays_clear(before: [Link?], after: [Link?]) {
  require is_clear(before), after.size == before.size
  require every slot, link in after {
    link is none or identical(link, before[slot]) or is_clear_at(after, slot)
  }

  claim is_clear(after)

  prove every i, a in after {
    every j, b in after {
      if identical(a, before[i]) and identical(b, before[j]) {
        clash_in(after, i, j) == clash_in(before, i, j)
      }
    }
  }
}
