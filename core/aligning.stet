// Puts snapped walls that are nearly collinear on one line, such as a front on each side of a
// porch.

import sorted { SortedMap }
import ./compass { Heading }
import ./draft { Draft, Side }
import ./placement { Range, is_sound, open_range, side_for, wall_at, wall_of }
import ./walls { Survey, Wall }

// A snapped wall, measured along and across an axis. `sign` is -1 if it runs against the axis, in
// which case its own line measures offsets the other way.
data Member { wall: Wall, sign: F64, offset: F64, start: F64, end: F64 }

fn Member.length(self) -> F64 { @end - @start }

pub fn align_walls(survey: Survey, edit draft: Draft) {
  proved require is_sound(survey, draft)
  claim is_sound(survey, draft)

  for axis in [0, 45, 90, 135] {
    members = draft.all_sides()
      .filter_map(side => member_of(draft, side, axis))
      .sorted_by(member => member.offset)

    var is_taken = List.filled(members.size, false)
    for leader in List.filled_by(members.size, i => i).sorted_by(i => -members[i].length()) {
      if is_taken[leader] { continue }
      is_taken[leader] = true

      var row = Row(survey, draft, members[leader])
      for other in nearly_collinear(survey, members, leader) {
        if not is_taken[other] and row.add(survey, draft, members[other]) { is_taken[other] = true }
      }

      row.line_up(survey, edit draft)
    }
  }
}

fn member_of(draft: Draft, side: Side, axis: Heading) -> Member? {
  (wall, line) = (try wall_of(side), try side.line)
  if line.heading % 180 != axis { return none }

  sign = if line.heading == axis { 1.0 } else { -1.0 }
  segment = draft.segment(side)
  from = sign * line.along.dot(segment.from)
  to = sign * line.along.dot(segment.to)
  Member { wall, sign, offset: sign * line.offset, start: min(from, to), end: max(from, to) }
}

// Returns the members that are only a tiny step from the leader's line, nearest first.
fn nearly_collinear(survey: Survey, members: [Member], leader: Size) -> List<Int> {
  offset = members[leader].offset
  length = members[leader].length()
  start = members.partition_point(
    m => m.offset < offset and not survey.is_tiny(offset - m.offset, length)
  )
  end = members.partition_point(m => survey.is_tiny(m.offset - offset, length))
  List.filled_by(end - start, i => start + i).sorted_by(i => (members[i].offset - offset).abs())
}

// Walls that can share a line.
type Row {
  // They're in order along it. They arrive in no such order, so a list would take quadratic time.
  members: SortedMap<u64, Member>,
  spread: Range,  // The offsets that they have now.
  range: Range,   // The offsets that all of them can reach.
}

fn Row.new(survey: Survey, draft: Draft, leader: Member) -> Row {
  spread = Range { low: leader.offset, high: leader.offset }
  var row = Row { members: SortedMap.new(), spread, range: leader.range(survey, draft) }
  _ = row.members.put(leader.place(), leader)
  row
}

fn Member.place(self) -> u64 { @start.ordered_bits() }

fn Member.range(self, survey: Survey, draft: Draft) -> Range {
  Range { low, high } = open_range(survey, draft, @wall)
  if @sign > 0.0 { Range { low, high } } else { Range { low: -high, high: -low } }
}

// Returns false if the wall doesn't fit in the row.
fn Row.add(edit self, survey: Survey, draft: Draft, member: Member) -> Bool {
  spread = Range { low: min(@spread.low, member.offset), high: max(@spread.high, member.offset) }
  if spread.high - spread.low > survey.max_jog { return false }

  before = @members.iter().less_than(member.place()).descending().first()
  after = @members.iter().at_least(member.place()).first()
  if before is some(entry) and not are_apart(entry.value, member, draft.slack) { return false }
  if after is some(entry) and not are_apart(member, entry.value, draft.slack) { return false }

  range = @range.intersect(member.range(survey, draft))
  if range.is_empty(draft.slack) { return false }

  _ = @members.put(member.place(), member)
  @spread = spread
  @range = range
  true
}

// The walls have to be farther apart along the line than across it. Otherwise they're the two sides
// of something narrow, and aligning them would pinch it shut.
fn are_apart(first: Member, second: Member, slack: F64) -> Bool {
  second.start - first.end > (second.offset - first.offset).abs() + slack
}

// Moves the walls toward their mean line. One that can't get there has no say in where that is, so
// the rest go back and start again without it.
fn Row.line_up(self, survey: Survey, edit draft: Draft) {
  proved require is_sound(survey, draft)
  claim is_sound(survey, draft)

  var members = @members.values(), range = @range
  while members.size > 1 {
    offset = range.nearest(mean_offset(members), draft.slack)
    var moved = List<Member>()
    for member in members {
      if member.move_to(offset, survey, edit draft) { moved.push(member) }
    }

    if moved.size == members.size { return }

    for member in reverse moved {
      if not member.move_to(member.offset, survey, edit draft) {
        panic("the last move can be undone")
      }
    }

    members = moved
    range = Range { low: -F64.infinity(), high: F64.infinity() }
    for member in members { range = range.intersect(member.range(survey, draft)) }
  }
}

// The longer walls count for more.
fn mean_offset(members: [Member]) -> F64 {
  var mean = 0.0, total = 0.0
  for member in members {
    total += member.length()
    mean += (member.offset - mean) * (member.length() / total)
  }

  mean
}

// Changes only the offset of a member's side. Returns false if that would break a rule.
fn Member.move_to(self, offset: F64, survey: Survey, edit draft: Draft) -> Bool {
  proved require is_sound(survey, draft)
  claim is_sound(survey, draft)

  wall = wall_at(draft, @wall.first) else panic("a member is snapped")
  draft.try_side(side_for(survey, wall, @sign * offset)) is none
}
