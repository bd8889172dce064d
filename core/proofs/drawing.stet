// Why a draft's ring always shows its sides, and why its corners then make a simple polygon.

part of draft

// This holds after each change, even one that breaks a rule and is about to be undone.
spec fn Draft.is_drawn(self) -> Bool { is_tiled(@sides) and @ring_matches_sides() }

spec fn Draft.ring_matches_sides(self) -> Bool {
  every slot, link in @ring.links { identical(link, @link(slot)) }
}

// Says that a change to `count` edges from `first` on may move the link in a slot.
spec fn Draft.is_moved_by(self, first: Size, count: Int, slot: Int) -> Bool {
  steps(first, slot, @sides.size) <= count or slot == @side_at(first - 1).first
}

spec fn Draft.redrew_only(self, before: Draft, first: Size, count: Int) -> Bool {
  @sides.size == before.sides.size and every slot, link in @ring.links {
    @is_moved_by(first, count, slot) or identical(link, before.ring.links[slot])
  }
}

// Says that of any two links that clash, one is in these slots.
spec fn Draft.clashes_only_at(self, slots: [Size]) -> Bool {
  every i in 0..@sides.size {
    every j in 0..@sides.size {
      if clash_in(@ring.links, i, j) and clash_in(@ring.links, j, i) {
        slots.has(i) or slots.has(j)
      }
    }
  }
}

// A corner depends only on the two sides that meet there.
proof fn same_corner(a: Draft, b: Draft, in_a: Int, in_b: Int) {
  require a.has_terms_of(b), 0 <= in_a <= 1 << 60, 0 <= in_b <= 1 << 60
  require a.outline.wrap(in_a) == b.outline.wrap(in_b)
  require identical(a.side_at(in_a), b.side_at(in_a)),
    identical(a.side_at(in_a - 1), b.side_at(in_a - 1))
  claim identical(a.corner(in_a), b.corner(in_b))

  prove a.outline.wrap(in_a - 1) == b.outline.wrap(in_b - 1)
  prove a.outline.wrap(in_a + 1) == b.outline.wrap(in_b + 1)
}

proof fn same_link(a: Draft, b: Draft, slot: Size) {
  require a.has_terms_of(b), identical(a.sides, b.sides)
  claim identical(a.link(slot), b.link(slot))
}

proof fn far_link_stays(before: Draft, after: Draft, first: Size, count: Size, slot: Size) {
  spec size = before.sides.size

  require after.has_terms_of(before), is_tiled(before.sides), first < size, slot < size
  require before.has_corner(first) or count == size
  require every edge, now in after.sides {
    steps(first, edge, size) < count or identical(now, before.sides[edge])
  }

  claim after.is_moved_by(first, count, slot) or identical(after.link(slot), before.link(slot))

  side = before.sides[slot]
  if not after.is_moved_by(first, count, slot) and side.first == slot {
    ends_at_corners(before.sides, slot)
    prove not side.covers(first, size)
    prove steps(first, before.outline.wrap(side.end() - 1), size) > count
    prove steps(first, before.outline.wrap(side.end()), size) > count
    same_corner(before, after, slot, slot)
    same_corner(before, after, side.end(), side.end())
  }
}

// Putting the sides back puts the ring back.
proof fn same_sides_same_ring(before: Draft, after: Draft) {
  require before.is_valid(), after.has_terms_of(before), after.ring_matches_sides()
  require every edge, side in after.sides { identical(side, before.sides[edge]) }
  claim after.is_valid()

  prove identical(after.ring.links, before.ring.links)
}

spec fn Draft.is_clear_around(self, side: Side) -> Bool {
  is_clear_at(@ring.links, side.first)
    and is_clear_at(@ring.links, @side_at(side.first - 1).first)
    and is_clear_at(@ring.links, @side_at(side.end()).first)
}

// After one side is put in, only it and its neighbors need to be searched for clashes.
proof fn clashes_are_near(before: Draft, after: Draft, side: Side) {
  spec size = after.sides.size

  require before.is_valid(), after.is_drawn(), after.redrew_only(before, side.first, side.count)
  require side.first < size, identical(after.sides[side.first], side)

  claim if after.is_clear_around(side) { after.is_valid() }

  ends_at_corners(after.sides, side.first)
  prove every slot, link in after.ring.links {
    link is none
      or identical(link, before.ring.links[slot])
      or slot == side.first
      or slot == after.side_at(side.first - 1).first
      or slot == after.side_at(side.end()).first
  }

  if after.is_clear_around(side) { stays_clear(before.ring.links, after.ring.links) }
}

proof fn clashes_start_near(before: Draft, after: Draft, side: Side, slots: [Size]) {
  require before.is_valid(), after.is_drawn(), after.redrew_only(before, side.first, side.count)
  require after.has_side(side), slots.size == 3, slots[0] == side.first
  require slots[1] == after.side_at(side.first - 1).first,
    slots[2] == after.side_at(side.end()).first

  claim after.clashes_only_at(slots)

  ends_at_corners(after.sides, side.first)
  prove every slot, link in after.ring.links {
    link is none or identical(link, before.ring.links[slot]) or slots.has(slot)
  }
}

// Says that a draft is as it was before, except that these of its sides may be back as traced.
spec fn Draft.has_released(self, before: Draft, released: [Side]) -> Bool {
  @has_terms_of(before)
    and (every side in released { before.has_side(side) })
    and every edge, now in @sides {
      identical(now, before.sides[edge])
        or (now.is_traced() and any side in released { side.first == before.sides[edge].first })
    }
}

// Says that just these sides have taken the place of those that started where they do.
spec fn Draft.has_moved(self, before: Draft, moved: [Side]) -> Bool {
  @is_moved_from(before) and every edge, now in @sides {
    if any side in moved { side.first == now.first } {
      any side in moved { identical(side, now) }
    } else {
      identical(now, before.sides[edge])
    }
  }
}

// After sides are moved, only they and their neighbors need to be searched for clashes.
proof fn moved_clashes_are_near(before: Draft, after: Draft, moved: [Side]) {
  require before.is_valid(), after.is_drawn(), after.has_moved(before, moved)

  spec are_clear = every side in moved { after.is_clear_around(side) }

  claim if are_clear { after.is_valid() }

  if are_clear {
    prove every slot, link in after.ring.links {
      link is none
        or identical(link, before.ring.links[slot])
        or is_clear_at(after.ring.links, slot)
    } by {
      link_stays_or_is_clear(before, after, moved, slot)
    }

    stays_clear(before.ring.links, after.ring.links)
  }
}

proof fn link_stays_or_is_clear(before: Draft, after: Draft, moved: [Side], slot: Size) {
  require is_tiled(after.sides), after.has_moved(before, moved), slot < after.sides.size
  require every side in moved { after.is_clear_around(side) }

  claim after.link(slot) is none
    or identical(after.link(slot), before.link(slot))
    or is_clear_at(after.ring.links, slot)

  own = after.sides[slot]
  if own.first == slot and not is_clear_at(after.ring.links, slot) {
    ends_at_corners(after.sides, slot)
    ends_at_corners(after.sides, after.outline.wrap(slot - 1))
    prove after.outline.wrap(after.side_at(slot - 1).end()) == slot
    prove after.side_at(after.side_at(own.end()).first - 1).first == slot
    same_corner(before, after, slot, slot)
    same_corner(before, after, own.end(), own.end())
  }
}

// Each listed side ends where the next in the list starts.
pub proof fn leads_to_next(draft: Draft, all: [Side], k: Size) {
  require is_tiled(draft.sides), draft.is_listed_by(all), k < all.size

  spec end = draft.outline.wrap(all[k].end())
  spec next = all[(k + 1) % all.size]

  claim end == next.first

  ends_at_corners(draft.sides, all[k].first)
}

pub proof fn ends_at_next(draft: Draft, all: [Side], k: Size) {
  require is_tiled(draft.sides), draft.is_listed_by(all), k < all.size
  claim identical(draft.segment(all[k]).to, draft.corner(all[(k + 1) % all.size].first))

  leads_to_next(draft, all, k)
  same_corner(draft, draft, all[k].end(), all[(k + 1) % all.size].first)
}

pub proof fn corners_are_simple(draft: Draft, all: [Side], corners: [Point]) {
  require draft.is_valid(), draft.is_listed_by(all), draft.has_corners(all, corners)
  claim is_simple(corners)

  prove every i in 0..all.size {
    every j in 0..all.size {
      if edges_clash(corners, i, j) { clash_in(draft.ring.links, all[i].first, all[j].first) }
    }
  } by {
    link_is_edge(draft, all, corners, i)
    link_is_edge(draft, all, corners, j)
    clashing_bounds_overlap(corners, i, j)
  }
}

pub spec fn Draft.has_corners(self, all: [Side], corners: [Point]) -> Bool {
  corners.size == all.size
    and every k, corner in corners { identical(corner, @corner(all[k].first)) }
}

proof fn link_is_edge(draft: Draft, all: [Side], corners: [Point], k: Size) {
  require draft.is_drawn(), draft.is_listed_by(all), draft.has_corners(all, corners), k < all.size

  spec next = all[(k + 1) % all.size]

  claim draft.ring.links[all[k].first] is some(link)
    and identical(link.segment, edge_of(corners, k))
    and link.next == next.first

  leads_to_next(draft, all, k)
  same_corner(draft, draft, all[k].end(), next.first)
}
