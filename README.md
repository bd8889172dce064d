# squaring
A Stet package that straightens a roughly traced outline, such as a building or a sketched room. It finds the main direction, snaps edges that are nearly square or diagonal to it, merges tiny jogs and aligns walls that are nearly collinear. It can also put square walls on a grid. No corner moves farther than you allow.

Add it with `stet add DIR local/squaring`, where DIR is this folder.

```stet
import local/squaring { Options, Point }

fn main() {
  traced = [(0.0, 0.1), (10.0, -0.1), (10.2, 6.0), (5.0, 6.1), (-0.1, 5.9)]
    .map(((x, y)) => Point { x, y })

  squared = squaring.square_up(traced, Options { tolerance: 10.0, max_move: 0.3, pinned: [0] })

  for point in squared.points() { Console.print("{point.x.to_fixed(2)}, {point.y.to_fixed(2)}") }
  for snap in squared.given_up() { Console.print("edge {snap.edge}: {snap.obstacle.name}") }
}
```
This prints the four corners of a rectangle, whose first is still at 0.00, 0.10. demo/main.stet is a longer example, with a jog, a diagonal and a snap that's given up.

## What you give it
An outline is one closed ring of points, in either order and any flat unit, so project latitudes and longitudes first. Edge i runs from point i to the next. A point may be repeated, as when the last is the first again. Angles are in degrees, from the x axis toward the y axis.

| Option | Meaning | Default |
|-|-|-|
| `tolerance` | How far an edge may be from a heading and still be snapped, from 0 to 45 | |
| `max_move` | The farthest that a corner may move | |
| `pinned` | The positions of the corners that mustn't move | None |
| `diagonals` | Whether 45, 135, 225 and 315 are headings too | `true` |
| `max_jog` | The longest jog that's merged, and the largest gap across which walls are aligned. 0 turns both off | `max_move` |
| `direction` | The main direction, if you know it. 0 squares the outline to the page | Estimated |
| `wobble` | How far your trace may stray from straight, from 0 to `max_move`. 0 turns smoothing off | 0 |
| `grid` | The spacing of a grid that square walls are moved to. 0 turns it off | 0 |

If you give no `direction`, at least as much length is snapped or merged as if you had given that of your longest nearly square edge or stretch. A merge or a diagonal snap counts as much as a square snap, and an edge that's given up or left outside the tolerance doesn't count. If the mean direction of your nearly square edges gets every edge and stretch snapped or merged, it stays. The direction is still a guess, and some other one may snap or merge more.

The call fails with a `Problem` if the outline has fewer than three different corners or already crosses or touches itself, or if a pin, an option or a coordinate is out of range. Coordinates go up to 1e150 either way.

## Dense and pixel traces
Each edge is judged by its own angle, so set `wobble` if your walls have many points, as from a pen or an image. Two or more neighboring edges are then a *stretch* if their points all lie within `wobble` of the segment between their two ends. The points inside are dropped, and that segment is squared as one edge. Your limit, your pins, the area that's kept and all positions still refer to the trace that you gave.

**For a trace around pixels, use a `wobble` of two pixels and a `max_move` of at least three.** With pixels of 0.1, that's 0.2 and 0.3. The steps along a slanted wall are up to 1.42 pixels deep, so much less leaves walls in pieces. For a pen, use the width of its wobble from one side to the other.

- **A real step of up to twice `wobble` may be smoothed away, and so may a gentle curve,** since a trace can't tell them from wobble. So may steps of under three times `wobble` that are as close as that to each other or to a corner. A short wall whose real step is smoothed away may be left slanted.
- A thin wing or slot keeps its blunt end if each of its sides is over four times `wobble` long, however many points they have. NOTES.md says what's thin and what's blunt. Squaring may still merge that end: if one side is outside the tolerance, the other may take the end in as a nick.
- A pinned point is never inside a stretch. More points are also kept wherever the outline would otherwise cross or touch itself, turn inside out or have fewer than three corners.
- A stretch has the angle of its two traced ends. So a wall that's only a few pixels long may fall outside the tolerance.

## Putting walls on a grid
With a `grid` of 0.1, a room that would come back as 4.01 by 2.99 usually comes back as 4 by 3. **The grid rounds each wall's place, and not lengths,** so that room may also become 4.1 by 2.9. It may part walls that were in line too, if one is held back.

The grid's lines run along the main direction and across it, and two of them meet at (0,0). So give a `direction` if several outlines should share one grid. A `grid` that's negative or not finite is refused as `:bad_grid`.

After snapping, merging and aligning, each wall that's snapped to a square heading moves sideways to the nearest grid line that runs its way. One that's halfway goes farther along the main direction, or along heading 90. Diagonal walls, and edges and stretches that aren't snapped, stay on their lines, and their ends slide to meet the walls. Only corners move: the direction, the fates, the stretches and which corners survive are as they are without a grid.

**A wall goes all the way to that line, or stays where it was and is listed in `off_grid`.** It stays if its move would:
- move a pinned corner
- take a corner farther than `max_move` from where you traced it, or leave a dropped point that far from its edge. Snapping has used some of that limit, and the grid may move a square corner another 0.71 of its spacing
- make the outline cross or touch itself, or reverse an edge or leave it no length, as when both sides of a narrow slot have the same nearest line
- slide a corner over 32 times as far from the origin as your farthest point, where rounding is too coarse

If the walls can all go together, they do. Otherwise they go one at a time, longest first, until none that's left can. That may, rarely, leave some that could only have gone together. Unlike a snap, the grid may squeeze an edge to a sliver or draw a corner out to a spike, within your limit.

## What you get back
- `corners` is the tidied outline, with the position that each corner had in yours. `points()` gives just the points.
- `direction` is the main direction, which headings are measured from.
- `edges` has an entry for each of your edges, with the tidied edge that it's now part of, and its fate. `headings()` and `given_up()` list the snaps that were made and given up.
- `stretches` has each stretch's `first_edge`, `edge_count` and `fate`, in order of their first edges. One may run past your last point. `headings()` gives a smoothed edge its stretch's heading, and `given_up()` has a stretch once, under its first edge.
- `off_grid` has the number of each tidied edge that isn't a square wall on a grid line, in rising order, so it's what is left to measure by hand. Tidied edge k runs from `corners[k]` to the next. With `grid` 0 it's empty.

| Fate | The edge |
|-|-|
| `:snapped(heading)` | runs along that heading. Neighbors with one heading become one edge, unless the corner between them is pinned |
| `:merged` | was in a tiny jog or had no length, and is gone |
| `:outside_tolerance` | stays on the line where it was traced, though its ends may slide along it |
| `:given_up(heading, obstacle)` | stays on its line too |
| `:smoothed` | is part of a stretch, which has one of the four fates above. A stretch's line is the one through its traced ends |

Neighboring edges with one heading are a wall. A wall is tried whole and then in pieces, and each piece takes in any snapped neighbor that has its heading.

A jog isn't merged if its wall would then lie more than a quarter of `max_move` from the line that keeps your outline's area. It goes to the wall on its other side, or else stays and is snapped like any other edge. Like any other, it can then be in the way of a neighbor's snap. A wall with a pinned corner is exempt, and aligning or the grid may still move a wall farther.

| Obstacle | Why the snap was given up |
|-|-|
| `:pinned` | The edge doesn't fit within `max_move`, but it or a wall that it was tried in would have fitted without its pins. Or the last piece was pinned at both ends, so that no limit would do |
| `:too_far` | The edge doesn't fit within `max_move`, and pins aren't the reason |
| `:would_cross` | The edge fits, but the outline would cross or touch itself, if only to within rounding |
| `:would_distort` | The edge fits, but it or a neighbor would be squeezed to a sliver or drawn out to a spike |

Longer walls win when snaps conflict. The search is greedy, so it may give up a snap that some other arrangement would have allowed, or that later snaps made room for. An obstacle is what the edge met when it was tried.

Aligning only moves a wall toward walls that it ends up in line with.

Take care with parts that are about as small as your limit:
- A snap may squeeze a pointed wing almost shut, and merging a nick may cost a narrow outline several percent of its area.
- Rounding decides whether a step of exactly `max_jog` is merged.

## What's proved, checked and tested
The claims are on `square_up` in squaring.stet, apart from the one about the mean direction, which is on `tidy_near` in core/tidying.stet. Their terms are in promises.stet and at the tops of core/ring.stet and core/proofs/stretches.stet.

**Proved,** for every call that returns an answer, with any `wobble` and `grid`, and with distances and angles as F64 arithmetic gives them:
- No surviving corner is farther than `max_move` from the point that it came from.
- Every pinned point is a corner of the tidied outline, exactly where it was.
- No two edges of the tidied outline cross or touch, except that neighbors share their corner. The proof covers every pair of edges, but trusts the package's own test of whether two edges meet (`segments_clash` in core/ring.stet). That this test is right is only tested.
- An edge or a stretch is only reported as snapped to a heading that it was within the tolerance of.
- Headings are measured from your `direction` if you give one, and none is diagonal if you turn those off.
- If you give no `direction`, and the first estimate gets every edge and stretch snapped or merged, no other direction replaces it. The proof covers the step that chooses between directions. That it starts from the mean, and that you get its choice, is only tested.
- An edge or a stretch is only reported as merged if it's no longer than `max_jog`. A stretch is measured straight from end to end.
- The corners come in the order that you traced them, and none comes twice.
- There's exactly one entry for each of your edges, and it names the tidied edge whose two corners it lay between.
- An edge is reported as smoothed exactly if it has a length and is in a stretch that's listed. With `wobble` 0 there are no stretches.
- Every point inside a stretch is within `wobble` of the segment between the stretch's traced ends.
- `off_grid` only has numbers of tidied edges, in rising order. With `grid` 0 it's empty.

These rules limit what may happen to your outline. They don't say that anything gets straightened, or that a wall goes to the best place within your limit. They cover the fates in `edges` and `stretches`, but the lists that `headings()` and `given_up()` make from those are only tested. It isn't proved that a call ends, or that it never panics. The proofs rely on some internal checks, which panic if a bug has broken them.

**Checked on every call,** with a proof that the check can't be skipped:
- An edge or a stretch that's outside the tolerance or given up stays on the line through its traced ends, to within rounding. That's about 7e-15 of your farthest point's distance from the origin, or of how far the corner slid if that's more.
- A jog isn't merged if that would put an unpinned wall more than a quarter of `max_move` from the line that keeps the area. The proof only covers snapping and merging, since aligning or the grid may then move the wall farther. That the check uses the right line and the right limit is only tested.
- With a grid, both ends of every tidied edge that isn't in `off_grid` are on one grid line, to within about 3e-14 of your farthest point's distance from the origin. That the grid's lines run along and across `direction` is only tested, and so is that walls do get moved to them.

**Only tested,** on examples and on random outlines, against a separate checker in tests/checkers/:
- Snapped edges and stretches run along their headings, to within rounding. That grows with your farthest point's distance from the origin, and is about 1e-14 of it.
- No corner ends up within rounding of another edge, unless it was traced that close. The proof above only rules out touching exactly.
- A point that's dropped, by smoothing or otherwise, is within `max_move` of the edge that replaces it. At least three corners are left, and the outline runs the same way around as before.
- Without a grid, a wall that took in a jog is within a quarter of `max_move` of the line that keeps the area, unless it has a pin or shares its line with another wall.
- An edge that's given up was within the tolerance, and one that's reported as outside it wasn't.
- An obstacle agrees with the pins and with the room that the edge had. The checker allows for any place where the edge's neighbors may have been when it was tried, and doesn't tell `:would_cross` from `:would_distort`. It doesn't work out the room for `:too_far` on or beside a stretch.
- Stretches are listed in order, don't overlap, have no pin inside and have at least two edges with a length. They have the same ends from another starting point or the other way around, apart from the ties in NOTES.md.
- Two neighbors that would make a stretch are only left apart if a rule forbids it. The checker is generous about what may be the end of a wing.
- The direction, the fates, the stretches and which corners survive are the same with a grid as without. It's proved of the grid step alone (`put_on_grid`) that it moves no line but a square wall's, and changes no wall's edges or heading.
- A square wall goes to its nearest grid line. If it's in `off_grid`, it hasn't moved, and moving it alone would break a rule. Every other edge stays on its line, and is listed.
- An estimated direction snaps or merges at least as much length as that of the longest edge or stretch that's nearly square to it.
- Valid outlines are accepted, and others are refused for the right reason.

**Only tested on examples,** and on random houses, terraces, fronts and wings:
- The direction is a good one, and snaps, merges and alignments do get made.
- Jogs that only fit together are merged together, a wall that can't take them all takes the nearer ones, and those that it leaves go to the wall on their other side.
- Walls that are aligned were at most `max_jog` apart once they were snapped, and only move toward those that end up in line with them.
- Longer walls win, a wall keeps the area, and the limits in NOTES.md on jogs, gaps, slivers and spikes are where it says.
- A wall that's halfway between grid lines goes the right way, the longer of two that conflict gets its line, and walls that can all go together do.
- Stretches end at the real corners of pen and pixel traces, and thin wings keep their ends.

## Speed
An outline of 100,000 corners takes about a second, and a comb of 400,000 whose teeth all have to be aligned takes about four (test/large.stet). Each direction that's tried takes that long again, and without a `direction` a large curve may need three or four. Smoothing adds under a second for 100,000 points, and saves time where it drops most of them. A grid adds about half a second for 100,000 corners, and makes the spiral below take three or four times as long. Two kinds of outline are known to take time that grows with the square of their size:
- Thousands of long edges whose bounding boxes overlap. At 20,000 corners a tight spiral takes about 3 seconds, a star 5, and a slanted comb with very long teeth 10.
- Thousands of walls that are nearly in line but can't be aligned, as when they're pinned. That takes about 4 seconds at 20,000 corners.
