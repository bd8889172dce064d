// The walls that are waiting to be tried one at a time, and what has become of the others.

import ./draft { Draft, Obstacle, Side }
import ./walls { Survey, Wall }

pub data Queued {
  wall: Wall,
  length: F64,
  // It's a piece of a wall that would have fitted but for its pins.
  was_cut_by_pin: Bool = false,
  // It's a piece of a wall that its jogs would have dragged.
  was_held_back: Bool = false,
}

fn whole(survey: Survey, wall: Wall) -> Queued { Queued { wall, length: survey.length(wall) } }

fn is_longer(a: Queued, b: Queued) -> Bool { a.length > b.length }

// Each list has an entry for each edge.
pub type Backlog {
  waiting: Heap<Queued>,
  // The whole wall that an edge is in, until that's tried.
  untried: List<Wall?>,
  // The sides that went in together, ahead of their turn. They give way to a longer wall.
  pub readonly early: List<Side>,
  // Why an edge was refused even by itself.
  pub readonly obstacles: List<Obstacle?>,
}

pub spec fn Backlog.is_for(self, survey: Survey) -> Bool {
  can_merge_all(survey, @untried) and every item in @waiting.items() { survey.can_merge(item.wall) }
}

spec fn can_merge_all(survey: Survey, walls: [Wall?]) -> Bool {
  every entry in walls {
    if entry is some(wall) { survey.can_merge(wall) }
  }
}

// Starts with the walls that were left over when they were all tried together.
pub fn Backlog.new(survey: Survey, draft: Draft, walls: [Wall]) -> Backlog {
  proved require every wall in walls { survey.can_merge(wall) }
  claim result.is_for(survey)

  left_over = walls.filter(wall => draft.side_at(wall.first).line is none)
  var untried = List<Wall?>.filled(survey.outline.edge_count(), none)
  for wall in left_over { mark(survey, edit untried, wall, wall) }

  Backlog {
    waiting: Heap.of(left_over.map(wall => whole(survey, wall)), is_longer),
    untried,
    early: draft.sides,
    obstacles: List.filled(survey.outline.edge_count(), none),
  }
}

// Takes out the longest wall, which then counts as tried.
pub fn Backlog.pop(edit self, survey: Survey) -> Queued? {
  proved require @is_for(survey)
  claim @is_for(survey)
  claim if result is some(queued) { survey.can_merge(queued.wall) }

  queued = try @waiting.pop(is_longer)
  mark(survey, edit @untried, queued.wall, none)
  queued
}

// Adds a piece of a wall that has been tried.
pub fn Backlog.add_piece(edit self, piece: Queued) { @waiting.push(piece, is_longer) }

// Adds a wall whose snap was undone, as if it had never been tried.
pub fn Backlog.add_whole(edit self, survey: Survey, wall: Wall) {
  proved require @is_for(survey), survey.can_merge(wall)
  claim @is_for(survey)

  mark(survey, edit @untried, wall, wall)
  @waiting.push(whole(survey, wall), is_longer)
}

pub fn Backlog.give_up(edit self, edge: Size, obstacle: Obstacle) { @obstacles[edge] = obstacle }

pub fn Backlog.untried_wall_at(self, edge: Size) -> Wall? { @untried[edge] }

// Sets the entry for each of a wall's edges.
fn mark(survey: Survey, edit entries: List<Wall?>, wall: Wall, entry: Wall?) {
  claim if can_merge_all(survey, old entries) and can_merge_all(survey, [entry]) {
    can_merge_all(survey, entries)
  }

  for edge in wall.first..wall.end() { entries[survey.outline.wrap(edge)] = entry }
}
