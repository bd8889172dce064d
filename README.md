# squaring
Traced buildings and sketched rooms come out with corners of 88 degrees and walls that wobble. This Stet package straightens them, and never moves a corner farther than you allow.

It finds the outline's main direction, and *snaps* each edge that's nearly square or diagonal to that direction, so that the edge runs exactly along such a *heading*. Neighboring edges with one heading become one *wall*. It also merges away tiny steps and nicks, which are called *jogs*, and aligns walls that are nearly in line. If you ask, it smooths a dense trace first, and puts the walls on a grid at the end.

## Squaring up an outline
Add the package with `stet add DIR local/squaring`, where DIR is this folder. Then call `square_up` with your points, an angle tolerance and the farthest that a corner may move.

```stet
import local/squaring { Options, Point }

fn main() {
  traced = [(0.0, 0.1), (10.0, -0.1), (10.2, 6.0), (5.0, 6.1), (-0.1, 5.9)]
    .map(((x, y)) => Point { x, y })

  squared = squaring.square_up(traced, Options { tolerance: 10.0, max_move: 0.3, pinned: [0] })

  Console.print("direction: {squared.direction.to_fixed(3)} degrees")
  for point in squared.points() { Console.print("{point.x.to_fixed(3)}, {point.y.to_fixed(3)}") }
  Console.print("snaps given up: {squared.given_up().size}")
}
```
```text
direction: -0.356 degrees
0.000, 0.100
10.082, 0.037
10.119, 5.994
0.037, 6.056
snaps given up: 0
```
The five points have become a rectangle, and the pinned one hasn't moved. demo/main.stet is a longer example, with a jog, a diagonal and a snap that's given up.

### What you get back
- `corners` is the tidied outline, with the position that each corner had in yours. `points()` gives just the points.
- `direction` is the main direction, which headings are measured from.
- `edges` has an entry for each of your edges, with its fate and the tidied edge that it's now part of. Tidied edge k runs from `corners[k]` to the next corner.
- `headings()` and `given_up()` list the snaps that were made and those that were given up.
- `stretches` and `off_grid` are empty unless you ask for smoothing or a grid.

| Fate | What became of the edge |
|-|-|
| `:snapped(heading)` | It runs along that heading. It's one edge with any neighbor that does too, unless the corner between them is pinned. |
| `:merged` | It was in a tiny jog or had no length, and is gone. |
| `:outside_tolerance` | It's near no heading. It stays on the line where it was traced, though its ends may slide along it. |
| `:given_up(heading, obstacle)` | It's near that heading but couldn't be snapped, so it stays on its line too. |
| `:smoothed` | It's part of a stretch, which has one of the four fates above. |

### What you give it
An outline is one closed ring of points, with no holes. It may run either way around, and may repeat a point, as when the last is the first again. Edge i runs from point i to the next. Any flat unit will do, so project latitudes and longitudes first. Angles are in degrees, from the x axis toward the y axis.

| Option | Meaning | Default |
|-|-|-|
| `tolerance` | An edge may be this far from a heading and still be snapped. It's from 0 to 45. | Required |
| `max_move` | No corner moves farther than this limit. | Required |
| `pinned` | The points at these positions don't move at all. | None |
| `diagonals` | If this is true, 45, 135, 225 and 315 are headings too. | `true` |
| `max_jog` | Jogs this long are merged, and walls this far out of line are aligned. 0 turns both off. | `max_move` |
| `direction` | Give the main direction if you know it. 0 squares the outline to the page. | Estimated |
| `wobble` | Your trace may stray this far from straight, up to `max_move`. 0 turns smoothing off. | 0 |
| `grid` | Square walls are moved to a grid with this spacing. 0 turns it off. | 0 |

The call fails with a `Problem` if the outline has fewer than three different corners or already crosses or touches itself. It also fails if a pin, an option or a coordinate is out of range, as with `:bad_grid` for a `grid` that's negative or not finite. Coordinates go up to 1e150 either way.

## What's proved and what's only tested
The claims are on `square_up` in squaring.stet, apart from the one about the direction, which is in core/tidying.stet.

**These rules are proved** for every call that returns an answer, with distances and angles as F64 arithmetic gives them. A *stretch* is a run of edges that smoothing treats as one, and it's measured straight from end to end.
- No surviving corner is farther than `max_move` from the point that it came from.
- Every pinned point is a corner of the tidied outline, exactly where it was.
- No two tidied edges cross or touch, except that neighbors share their corner. The proof trusts the package's own test of whether two edges meet (`segments_clash`), which is only tested.
- An edge or a stretch is only reported as snapped to a heading that it was within the tolerance of, and only as merged if it's no longer than `max_jog`.
- Headings are measured from your `direction` if you give one, and none is diagonal if you turn those off.
- If the first estimate of the direction gets everything snapped or merged, no other replaces it. That this estimate is the mean, and that you get the direction that was chosen, is only tested.
- The corners come in the order that you traced them, and none comes twice. Each of your edges has exactly one entry, which names the tidied edge whose corners it lay between.
- An edge is reported as smoothed exactly if it has a length and is in a listed stretch. Every point inside a stretch is within `wobble` of the segment between its traced ends. With `wobble` 0 there are no stretches.
- `off_grid` only has numbers of tidied edges, in rising order. With `grid` 0 it's empty.

These rules limit what may happen to your outline. They don't say that anything gets straightened, or that a wall goes to the best place. It isn't proved that a call ends or that it never panics, and the proofs rely on some internal checks that panic if a bug has broken them.

**These rules are checked on every call,** with a proof that the check can't be skipped.
- An edge or a stretch that's outside the tolerance or given up stays on the line through its traced ends. Rounding may take it off by about 7e-15 of your farthest point's distance from the origin, or of how far its corner slid if that's more.
- A jog isn't merged if that would drag an unpinned wall more than a quarter of `max_move` from the line that keeps the area. Aligning or the grid may then move the wall farther. That the check uses the right line and limit is only tested.
- With a grid, both ends of each edge that isn't in `off_grid` are on one grid line, to within about 3e-14 of your farthest point's distance from the origin. That those lines follow `direction` is only tested.

**Everything else is only tested,** including the lists that `headings()` and `given_up()` make. These rules are tested on examples and on random outlines, against separate checkers.
- Snapped edges and stretches run along their headings, to within about 1e-14 of your farthest point's distance from the origin.
- No corner ends up within rounding of another edge, unless it was traced that close.
- A point that's dropped is within `max_move` of the edge that replaces it. At least three corners are left, and the outline runs the same way around as before.
- An edge that's given up was within the tolerance, and one that's reported as outside it wasn't.
- An obstacle agrees with the pins and with the room that the edge had. The checker allows for any place where the neighbors may have been, doesn't tell `:would_cross` from `:would_distort`, and doesn't work out the room for `:too_far` on or beside a stretch.
- Stretches have the same ends however the outline is traced, apart from the ties in NOTES.md. They're joined wherever they may be, though the checker is generous about what may be the end of a wing.
- A grid only moves corners, and each square wall goes to its nearest line unless that would break a rule.
- An estimated direction does as well as the longest nearly square edge's.
- Valid outlines are accepted, and others are refused for the right reason.

That the work gets done, and done well, is tested on examples and on random houses, fronts and wings. That covers the choice of a direction, whether snaps, merges and alignments get made, and the finer rules below and in NOTES.md.

## Details and warnings
### The main direction
If you give no `direction`, the package starts from the mean direction of your nearly square edges. That stays if it gets every edge and stretch snapped or merged. Otherwise other directions are tried, and at least as much length is snapped or merged as if you had given that of your longest nearly square edge or stretch. A merge or a diagonal snap counts as much as a square snap. The direction is still a guess, and some other one may snap or merge more.

### Snaps that are given up
A wall is tried whole and then in pieces, and longer walls win when snaps conflict. The search is greedy, so it may give up a snap that some other arrangement would have allowed, or that later snaps made room for. An obstacle is what the edge met when it was last tried, with its neighbors as they lay then.

| Obstacle | Why the snap was given up |
|-|-|
| `:pinned` | The edge doesn't fit within `max_move`, but it or a wall that it was tried in would have fitted without its pins. Or the last piece was pinned at both ends, so that no limit would do. |
| `:too_far` | The edge doesn't fit within `max_move`, and pins aren't the reason. |
| `:would_cross` | The edge fits, but the outline would cross or touch itself, if only to within rounding. |
| `:would_distort` | The edge fits, but it or a neighbor would be squeezed to a sliver or drawn out to a spike. |

### Jogs and aligning
A jog that would drag its wall too far from the line that keeps the area goes to the wall on its other side. Failing that, it stays and is snapped like any other edge, and can then be in the way of a neighbor's snap. Aligning only moves a wall toward walls that it ends up in line with.

Take care with parts that are about as small as your limit.
- A snap may squeeze a pointed wing almost shut, and merging a nick may cost a narrow outline several percent of its area.
- Rounding decides whether a step of exactly `max_jog` is merged.
- A merge that only just fits may depend on where the tracing began.

### Dense and pixel traces
Each edge is judged by its own angle, so set `wobble` if your walls have many points, as from a pen or an image. Two or more neighboring edges are then a stretch if their points all lie within `wobble` of the segment between their two ends. The points inside are dropped, and that segment is squared as one edge. Your limit, your pins, the area that's kept and all positions still refer to the trace that you gave.

**For a trace around pixels, use a `wobble` of two pixels and a `max_move` of at least three.** The steps along a slanted wall are up to 1.42 pixels deep, so much less leaves walls in pieces. For a pen, use the width of its wobble from one side to the other.

- **A real step of up to twice `wobble` may be smoothed away, and so may a gentle curve,** since a trace can't tell them from wobble. So may steps of under three times `wobble` that are as close as that to each other or to a corner. A short wall that loses a real step may be left slanted.
- A stretch has the angle of its two traced ends, so a wall that's only a few pixels long may fall outside the tolerance.
- A thin wing or slot keeps its blunt end if each of its sides is over four times `wobble` long. Squaring may still merge that end as a nick, if one side is outside the tolerance.
- Neighbors that would make a stretch are only left apart to keep a pin, a blunt end or three corners, or to stop the outline from crossing or touching itself or turning inside out.

`stretches` has each stretch's `first_edge`, `edge_count` and `fate`, in order of their first edges. They don't overlap, and one may run past your last point. `headings()` gives a smoothed edge its stretch's heading, and `given_up()` has a stretch once, under its first edge.

### Putting walls on a grid
With a `grid` of 0.1, a room that would come back as 4.01 by 2.99 usually comes back as 4 by 3. **The grid rounds each wall's place, and not lengths,** so that room may also become 4.1 by 2.9. It may also part walls that were in line, if one is held back.

The grid's lines run along the main direction and across it, and two of them meet at (0,0). So give a `direction` if several outlines should share one grid.

Each square wall moves sideways to its nearest grid line. Other edges stay on their lines, and their ends slide to meet the walls. The direction, the fates, the stretches and which corners survive are as they are without a grid.

**A wall goes all the way to its grid line, or stays where it was.** It stays if the move would break your limit or a pin, make the outline cross or touch itself, or reverse an edge or leave it no length. That happens when both sides of a narrow slot have the same nearest line. Snapping has used some of your limit, and the grid may move a square corner by another 0.71 of its spacing.

If the walls can all go together, they do. Otherwise they go one at a time, longest first, until none that's left can. That may, rarely, leave some that could only have gone together. Unlike a snap, the grid may squeeze an edge to a sliver or draw a corner out to a spike, within your limit.

`off_grid` has the number of each tidied edge that isn't a square wall on a grid line, so it's what is left to measure by hand.

### Speed
An outline of 100,000 corners takes about a second, and a comb of 400,000 whose teeth all have to be aligned takes about four. Each direction that's tried takes that long again, and a large curve may need three or four. For 100,000 points, smoothing adds under a second and a grid about half a second. Two kinds of outline are known to take time that grows with the square of their size.
- One has thousands of long edges whose bounding boxes overlap. At 20,000 corners a tight spiral takes about 3 seconds, a star 5, and a slanted comb with very long teeth 10. A grid makes the spiral take three or four times as long.
- The other has thousands of walls that are nearly in line but can't be aligned, as when they're pinned. That takes about 4 seconds at 20,000 corners.
