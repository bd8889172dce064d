// Groups traced edges into walls, each of which should become one straight edge.

part proofs/walls

import ./compass { Compass, Heading }
import ./outline { Outline }
import ./way { Way }

// A step is only tiny beside a wall that's this many times as long. Otherwise a generous limit
// would flatten the wings of a building.
const min_wall_to_jog = 4.0

// A wall of more edges than this is cut in its middle half, or else at the jog nearest to that.
// Cutting it near an end, again and again, would take quadratic time.
const max_edges_to_cut_anywhere = 64

// `count` consecutive edges, with no pinned corner between them. At least one has the wall's
// heading, and those that don't are jogs.
pub data Wall { first: Size, count: Size, heading: Heading }

pub fn Wall.end(self) -> Int { @first + @count }

// An outline, and the heading that each of its edges is within the tolerance of.
pub type Survey {
  pub readonly outline: Outline,
  pub readonly compass: Compass,
  pub readonly max_jog: F64,
  headings: List<Heading?>,
}
  claim @headings.size == @outline.edge_count()
  claim every edge, heading in @headings {
    heading == @compass.heading_of(@outline.edge(edge).step())
  }

pub fn Survey.new(outline: Outline, compass: Compass, max_jog: F64) -> Survey {
  headings =
    List.filled_by(outline.edge_count(), edge => { compass.heading_of(outline.edge(edge).step()) })

  Survey { outline, compass, max_jog, headings }
}

pub fn Survey.heading(self, edge: Int) -> Heading? { @headings[@outline.wrap(edge)] }

// Returns the distance between a wall's ends.
pub fn Survey.length(self, wall: Wall) -> F64 {
  @outline.point(wall.first).distance_to(@outline.point(wall.end()))
}

// Says whether either of a wall's ends is pinned.
pub fn Survey.has_pin(self, wall: Wall) -> Bool {
  @outline.is_pinned(wall.first) or @outline.is_pinned(wall.end())
}

// Says whether both of a wall's ends are pinned.
pub fn Survey.is_held(self, wall: Wall) -> Bool {
  @outline.is_pinned(wall.first) and @outline.is_pinned(wall.end())
}

pub fn Survey.is_jog(self, wall: Wall, edge: Int) -> Bool { @heading(edge) != wall.heading }

pub fn Survey.has_jog(self, wall: Wall) -> Bool {
  any edge in wall.first..wall.end() { @is_jog(wall, edge) }
}

// Says whether a step is small enough to be a slip of the hand, beside a wall of this length.
pub fn Survey.is_tiny(self, step: F64, wall_length: F64) -> Bool {
  step <= @max_jog and step * min_wall_to_jog <= wall_length
}

// Says that a wall can become one edge, without losing a pinned corner or a long edge.
pub spec fn Survey.can_merge(self, wall: Wall) -> Bool {
  wall.first < @outline.edge_count() and @can_merge_between(wall.first, wall.end(), wall.heading)
}

pub spec fn Survey.can_merge_between(self, start: Int, end: Int, heading: Heading) -> Bool {
  every edge in start..end {
    @suits(edge.floor_mod(@outline.edge_count()), heading, edge == start)
  }
}

pub spec fn Survey.suits(self, edge: Size, heading: Heading, is_first: Bool) -> Bool {
  (is_first or not @outline.is_pinned(edge))
    and (@heading(edge) == heading or @outline.edge(edge).length() <= @max_jog)
}

// Returns the walls. Each edge that has a heading is in exactly one, and any other is in at most
// one.
pub fn Survey.walls(self) -> List<Wall> {
  claim every wall in result { @can_merge(wall) }

  // Edges with one heading can't close a loop, so a run starts somewhere.
  var start = 0
  while @continues_run(start) { start += 1 }

  // The longest runs get the first chance to take in the jogs beside them.
  runs = @runs(start, start + @outline.edge_count()).sorted_by(run => -@length(run))
  var walls = List<Wall>(), is_taken = List.filled(@outline.edge_count(), false)
  for run in runs {
    if is_taken[run.first] { continue }
    for edge in run.first..run.end() { is_taken[@outline.wrap(edge)] = true }

    var wall = run
    @grow(edit wall, :forward, edit is_taken)
    @grow(edit wall, :backward, edit is_taken)
    walls.push(wall)
  }

  walls
}

// Returns the first edge beyond one end of a wall.
pub fn Wall.next(self, way: Way) -> Int {
  if way == :forward { @end() } else { @first - 1 }
}

// Says whether a wall's last edge this way is a jog, and so is a nick in its corner.
pub fn Survey.ends_in_jog(self, wall: Wall, way: Way) -> Bool {
  @is_jog(wall, wall.next(way) - way.step)
}

fn Survey.grow(self, edit wall: Wall, way: Way, edit is_taken: List<Bool>) {
  proved require @can_merge(wall)
  claim @can_merge(wall)

  loop {
    next = wall.next(way)
    count = @edges_to_take(wall, next, way, edge => is_taken[edge])
    for i in 0..count { is_taken[@outline.wrap(next + i * way.step)] = true }
    wall = @widened(wall, way, count)

    // A jog that doesn't lead back to the wall's heading is the end of the wall.
    if count == 0 or @ends_in_jog(wall, way) { return }
  }
}

// Returns a wall with the next tiny jog or nick added, if there is one. A nick that it already has
// is measured again, as the start of that jog.
pub fn Survey.with_next_jog(self, wall: Wall, way: Way, is_taken: pure fn(Size) -> Bool) -> Wall? {
  proved require @can_merge(wall)
  claim if result is some(wider) { @can_merge(wider) }

  var bare = wall
  while bare.count > 1 and @ends_in_jog(bare, way) {
    bare = match way {
      :forward => @part(bare, bare.first, bare.end() - 1)
      :backward => @part(bare, bare.first + 1, bare.end())
    }
  }

  wider = @widened(bare, way, @edges_to_take(bare, bare.next(way), way, is_taken))
  if wider.count > wall.count { wider } else { none }
}

// Returns a wall with more edges at one end.
pub fn Survey.widened(self, wall: Wall, way: Way, count: Size) -> Wall {
  proved require @can_merge(wall), @can_take(wall.next(way), count, way, wall.heading)
  claim @can_merge(result)

  proof same_after_wrapping(self, wall.first - count, wall.end(), wall.heading)
  first = if way == :forward { wall.first } else { @outline.wrap(wall.first - count) }
  Wall { first, count: wall.count + count, heading: wall.heading }
}

// Counts the edges from `next` that belong to a wall. They're either a tiny jog and an edge that
// carries on after it, or a tiny nick in the corner where the wall ends.
fn Survey.edges_to_take(
  self,
  wall: Wall,
  next: Int,
  way: Way,
  is_taken: pure fn(Size) -> Bool,
) -> Size {
  claim @can_take(next, result, way, wall.heading)

  var nick = 0, length = 0.0
  for passed in 0..@outline.edge_count() {
    invariant @can_take(next, passed, way, wall.heading)

    edge = next + passed * way.step
    if passed > 0 and @ends_nick(wall, length, edge, way) { nick = passed }
    if is_taken(@outline.wrap(edge)) or @outline.is_pinned(way.entrance(edge)) { break }
    if not @is_jog(wall, edge) { return passed + 1 }

    // The prover doesn't know that a length is never negative, so the edge is tested by itself too.
    step = @outline.edge(edge).length()
    length += step
    if not (step <= @max_jog and @is_tiny(length, @length(wall))) { break }
  }

  nick
}

// Says whether a run starts at this edge that a nick of this length is tiny beside. If that run
// went back the way that the wall came, the nick would be the end of something narrow.
fn Survey.ends_nick(self, wall: Wall, nick_length: F64, edge: Int, way: Way) -> Bool {
  if @continues_run(way.entrance(edge)) { return false }
  if @heading(edge) == (wall.heading + 180) % 360 { return false }

  var last = edge, length = @outline.edge(edge).length()
  while not @is_tiny(nick_length, length) {
    last += way.step
    if not @continues_run(way.entrance(last)) { return false }
    length += @outline.edge(last).length()
  }

  true
}

// Breaks up a wall that can't be snapped whole, at a jog if it has one. So pieces that meet, and
// have to share a line, have no jogs that could hold back their snaps. A single edge has no pieces.
pub fn Survey.pieces(self, wall: Wall) -> List<Wall> {
  proved require @can_merge(wall)
  claim every piece in result { @can_merge(piece) }

  if @longest_jog(wall) is some((start, end)) {
    around = [@part(wall, wall.first, start), @part(wall, end, wall.end())]
    return around.filter(piece => piece.count > 0) + @runs(start, end)
  }

  if wall.count == 1 { return [] }

  // It doesn't matter much where the cut is, since pieces that fit on one line are joined again.
  middle = wall.first + wall.count / 2
  [@part(wall, wall.first, middle), @part(wall, middle, wall.end())]
}

// Finds the longest jog that a wall may be cut at, and returns the corners at its ends. A tie goes
// to the jog nearest the middle.
fn Survey.longest_jog(self, wall: Wall) -> (Int, Int)? {
  claim if result is some((start, end)) { wall.first <= start < end <= wall.end() }

  var jogs = List<(Int, Int)>()
  for edge in wall.first..wall.end() {
    if not @is_jog(wall, edge) { continue }
    if edit jogs.last() is some(jog) and jog.1 == edge {
      jog.1 += 1
    } else {
      jogs.push((edge, edge + 1))
    }
  }

  middle = wall.first + wall.count / 2
  if wall.count > max_edges_to_cut_anywhere {
    innermost = try jogs.min_by(((start, end)) => max(start - middle, middle - end))
    quarter = wall.count / 4
    jogs.retain(((start, end)) => end > wall.first + quarter and start < wall.end() - quarter)
    if jogs.is_empty() { return innermost }
  }

  jogs.max_by(((start, end)) => {
    (@outline.point(start).distance_to(@outline.point(end)), -(start - middle).abs())
  })
}

fn Survey.part(self, wall: Wall, start: Int, end: Int) -> Wall {
  proved require @can_merge(wall), wall.first <= start <= end <= wall.end()
  claim @can_merge(result) by { same_after_wrapping(self, start, end, wall.heading) }

  Wall { first: @outline.wrap(start), count: end - start, heading: wall.heading }
}

// Returns each run of edges from `start` to `end` that share a heading.
fn Survey.runs(self, start: Int, end: Int) -> List<Wall> {
  claim every run in result { @can_merge(run) }

  var runs = List<Wall>()
  for edge in start..end {
    invariant every run in runs { @can_merge(run) }
    invariant if edge > start and @heading(edge - 1) is some(last) {
      runs.last() is some(run)
        and run.heading == last
        and @outline.wrap(run.end()) == @outline.wrap(edge)
    }

    heading = @heading(edge) else continue
    if edge > start and @continues_run(edge) {
      runs[runs.size - 1].count += 1
    } else {
      runs.push(Wall { first: @outline.wrap(edge), count: 1, heading })
    }
  }

  runs
}

// Says whether an edge has the heading of the one before it, with no pin between them.
pub fn Survey.continues_run(self, edge: Int) -> Bool {
  @heading(edge) is not none
    and @heading(edge) == @heading(edge - 1)
    and not @outline.is_pinned(edge)
}
