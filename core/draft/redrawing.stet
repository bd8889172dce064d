// Changes sides without checking the rules, and keeps the ring in step with them.

part of draft

// Puts a side in place of the whole sides that it covers, without asking whether it keeps the
// rules.
fn Draft.cover(edit self, side: Side) {
  require side.first < @sides.size, 1 <= side.count <= @sides.size
  require @has_corner(side.first), @has_corner(side.end())
  proved require @is_drawn()
  claim @is_drawn() and @has_terms_of(old self)
  claim every edge, now in @sides {
    identical(now, if side.covers(edge, @sides.size) { side } else { (old @sides)[edge] })
  }

  claim @redrew_only(old self, side.first, side.count)

  spec before = @sides
  @put(side.first, List.filled(side.count, side))
  proof stays_tiled(before, @sides, side)
}

// Puts a side's edges back as they were traced, and lists the sides that this moves.
fn Draft.release(edit self, side: Side, edit moved: List<Size>) {
  proved require @is_drawn(), any own in @sides { identical(own, side) }
  claim @is_drawn() and @has_terms_of(old self)
  claim every edge, now in @sides {
    identical(
      now,
      if side.covers(edge, @sides.size) { traced_side(edge) } else { (old @sides)[edge] },
    )
  }

  claim every slot in old moved { moved.has(slot) }
  claim every slot, link in @ring.links {
    moved.has(slot) or identical(link, (old @ring.links)[slot])
  }

  spec before = @sides
  proof ends_at_corners(@sides, side.first)
  @put(side.first, List.filled_by(side.count, i => traced_side(@outline.wrap(side.first + i))))
  proof stays_tiled(before, @sides, side)

  moved.push(@side_at(side.first - 1).first)
  for passed in 0..side.count + 1 {
    invariant moved.has(@side_at(side.first - 1).first)
    invariant every slot in 0..@sides.size {
      if steps(side.first, slot, @sides.size) < passed { moved.has(slot) }
    }

    moved.push(@outline.wrap(side.first + passed))
  }
}

fn Draft.move(edit self, moved: [Side]) {
  proved require @is_drawn(), @can_move_to(moved)
  claim @is_drawn() and @has_moved(old self, moved)

  for done, side in moved {
    invariant @is_drawn() and @has_moved(old self, moved[..done])

    proof ends_at_corners(@sides, side.first)
    @cover(side)
  }
}

// Gives a side to each edge from `first` on, and redraws all that this moves.
fn Draft.put(edit self, first: Size, run: [Side]) {
  proved require first < @sides.size, 1 <= run.size <= @sides.size
  proved require @is_drawn(), @has_corner(first) or run.size == @sides.size
  claim @has_terms_of(old self) and @ring_matches_sides()
  claim @redrew_only(old self, first, run.size)
  claim every edge, now in @sides {
    identical(now, run.get(steps(first, edge, @sides.size)) else (old @sides)[edge])
  }

  for i, side in run {
    invariant every edge, now in @sides {
      identical(now, run[..i].get(steps(first, edge, @sides.size)) else (old @sides)[edge])
    }

    @sides[@outline.wrap(first + i)] = side
  }

  @redraw(first, run.size)
  prove every slot in 0..@sides.size {
    @is_moved_by(first, run.size, slot) or identical(@link(slot), (old self).link(slot))
  } by {
    far_link_stays(old self, self, first, run.size, slot)
  }
}

// Brings the ring up to date for a run of edges, and for the side at each end of it.
fn Draft.redraw(edit self, first: Size, count: Size) {
  proved require first < @sides.size, count <= @sides.size
  claim identical(self, Draft { ..old self, ring: @ring })
  claim every slot, link in @ring.links {
    identical(
      link,
      if @is_moved_by(first, count, slot) { @link(slot) } else { (old @ring.links)[slot] },
    )
  }

  for passed in 0..count + 1 {
    invariant every slot, link in @ring.links {
      is_done = steps(first, slot, @sides.size) < passed
      identical(link, if is_done { (old self).link(slot) } else { (old @ring.links)[slot] })
    }

    slot = @outline.wrap(first + passed)
    proof same_link(old self, self, slot)
    @ring.set(slot, @link(slot))
  }

  before = @side_at(first - 1).first
  @ring.set(before, @link(before))
}

fn Draft.link(self, slot: Size) -> Link? {
  side = @side_at(slot)
  if side.first != slot { return none }
  Link { segment: @segment(side), next: @outline.wrap(side.end()) }
}

// This is the same as `segment`, but doesn't work the corners out again.
fn Draft.drawn(self, side: Side) -> Segment {
  @ring.links[side.first]?.segment else panic("each side is drawn")
}
