// Groups traced edges into walls, each of which should become one straight edge.

import ./compass { Compass, Heading }
import ./outline { Outline }

// `count` consecutive edges, with no pinned corner between them.
pub data Wall { first: Size, count: Size, heading: Heading }

pub fn Wall.end(self) -> Int { @first + @count }

// An outline, and the heading that each of its edges is within the tolerance of.
pub type Survey {
  pub readonly outline: Outline,
  pub readonly compass: Compass,
  headings: List<Heading?>,
}

pub fn Survey.new(outline: Outline, compass: Compass) -> Survey {
  headings =
    List.filled_by(outline.edge_count(), edge => { compass.heading_of(outline.edge(edge).step()) })

  Survey { outline, compass, headings }
}

pub fn Survey.heading(self, edge: Int) -> Heading? { @headings[@outline.wrap(edge)] }

// Returns the distance between a wall's ends.
pub fn Survey.length(self, wall: Wall) -> F64 {
  @outline.point(wall.first).distance_to(@outline.point(wall.end()))
}

// Returns the walls, longest first. Each edge that has a heading is in exactly one.
pub fn Survey.walls(self) -> List<Wall> {
  // Edges with one heading can't close a loop, so a run starts somewhere.
  var start = 0
  while @continues_run(start) { start += 1 }

  @runs(start, start + @outline.edge_count()).sorted_by(run => -@length(run))
}

// Breaks up a wall that can't be snapped whole. A single edge has no pieces.
pub fn Survey.pieces(self, wall: Wall) -> List<Wall> {
  if wall.count == 1 { return [] }

  // It doesn't matter much where the cut is, since pieces that fit on one line are joined again.
  middle = wall.first + wall.count / 2
  [@part(wall, wall.first, middle), @part(wall, middle, wall.end())]
}

fn Survey.part(self, wall: Wall, start: Int, end: Int) -> Wall {
  Wall { first: @outline.wrap(start), count: end - start, heading: wall.heading }
}

// Returns each stretch of edges from `start` to `end` that share a heading.
fn Survey.runs(self, start: Int, end: Int) -> List<Wall> {
  var runs = List<Wall>()
  for edge in start..end {
    heading = @heading(edge) else continue
    if edge > start and @continues_run(edge) {
      runs[runs.size - 1].count += 1
    } else {
      runs.push(Wall { first: @outline.wrap(edge), count: 1, heading })
    }
  }

  runs
}

fn Survey.continues_run(self, edge: Int) -> Bool {
  @heading(edge) is not none
    and @heading(edge) == @heading(edge - 1)
    and not @outline.is_pinned(edge)
}
