# Reviews

## 2027-01-08, at dc7f0d4
I found two bugs. Each input here has tolerance 10 and `max_move` 0.3, and the other options at their defaults, unless it says otherwise.

### Bug 1: Walls that were right, and in line, are moved for an alignment that isn't made
**Input:** (0,0) (6,0) (6,-2) (8,-2) (8,0) (14,0) (14,-2) (16,-2) (16,-0.25) (28,-0.25) (28,-0.15) (17,-0.15) (17,6) (0,6). That's an exactly square house with two porches and a thin garden wall. Edges 0 and 4 are at y = 0, and edge 8 is at y = -0.25.

**Right answer:** If edge 8 stays where it is, edges 0 and 4 stay at y = 0, and the outline comes back as traced. NOTES.md says that a wall is placed where it keeps the area, and that aligned walls go to their mean line. For these two, both rules give y = 0.

**What it did:** Edges 0 and 4 both go to y = -0.125, and edge 8 stays at y = -0.25. So no walls are in line that weren't before. The house is 6.125 deep instead of 6, and its area goes from 111.35 to 112.85. Every edge is reported as snapped, so nothing warns of it. It's the same from every starting point, both ways around, and with direction 0.

### Bug 2: The longest wall loses its snap to a short one, depending on where the trace began
**Input:** (0,0) (20,0.5) (20.5,4) (3,4), with direction 0 or with none. The front, edge 0, is 20 long. Its neighbor, edge 1, is 3.5 long. Either can be snapped, but not both.

**Right answer:** README.md says that longer walls win when snaps conflict. So the front is snapped and edge 1 is given up, which gives (0.18,0.24) (19.963,0.24) (20.5,4) (3,4). With direction 0, the program gives just that if the trace begins at (20.5,4) or at (3,4).

**What it did:** It gives (0,0) (20.25,0.506) (20.25,4) (3,4). The shortest wall is snapped, and the front is left crooked and given up as `:too_far`. Four of the eight ways to trace the outline give this answer. With direction 0, lowering the tolerance to 5 gets the front snapped. (0,0) (9,0.5) (9.5,5) (4,5) loses its front in the same way.

### For the owner to decide
These follow the written rules, but could hurt a user. The first three have direction 0 and `grid` 0.1.
- **A room of 4.01 by 2.99 doesn't always become 4 by 3,** as README.md's example suggests, since each wall goes to its own nearest line. (0.045,0.055) (4.055,0.055) (4.055,3.045) (0.045,3.045) becomes 4.1 by 2.9, with an empty `off_grid`.
- **The grid can part walls that were traced in line.** In (0,0) (20,0) (20,12.03) (14,12.03) (14,5) (6,5) (6,12.03) (0,12.03), with point 2 pinned, one end stays at 12.03 and is listed, and the other goes to 12.
- **The grid can leave a sliver,** as NOTES.md asks about. With `max_jog` 0, the cut corner of (0,0) (4.04,0) (4.04,2.95) (3.95,3.04) (0,3.04) shrinks from 0.127 to 0.014.
- **It can leave a spike too, if the limit is generous.** Give (0,0.4) (10,0.4) (10,0.5) tolerance 0.001, `max_move` 100, `max_jog` 0, direction 0 and `grid` 1. Its first corner goes to (-40,0).
- **Smoothing can make an exactly square room crooked.** With `wobble` 0.2, the left side of (0,0) (5.3,0) (5.3,1.5) (0.3,1.5) (0.3,0.5) (0,0.5) becomes one edge that leans 11 degrees and is reported as outside the tolerance. With `wobble` 0 it comes back as traced. README.md warns that such a step may go, but not that its wall may be left slanted.

### What I tried
I used a caller and a checker of my own, which aren't committed. Apart from the above, these found nothing.
- 400,000 random outlines, each with and without a grid, checked for crossing (in exact arithmetic), winding, dropped points, headings, the tolerance, wrong refusals and the grid's rules. They had pins, repeated points, ties, map coordinates and options at their limits.
- Two million more, checked for panics and wrong merges. They had ragged fronts, points a rounding error apart, or scales from 1e-320 to 1e140.
- Over 100,000 outlines built from known houses, traced by their corners, by pen and around pixels, at many angles. Some had thin wings, cut corners, a skewed wall or walls to align. Two noisy wings lost their ends as nicks, which README.md allows.
- 1,500 small outlines traced both ways around. Eleven changed shape, several of them with an edge right at the tolerance.
- 23 kinds of large outline, with eight sets of options, at 50,000 and 200,000 points. The slowest took 10 seconds. A star of 20,000 corners, which README.md lists as slow, took 8 with a grid.

I didn't build a case of README.md's walls that are left off the grid because they could only have gone together.
