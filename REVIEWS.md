# Reviews

Bugs 1 to 4 have since been fixed. What was left for the owner to decide stays as it was, and README.md warns of it.

## 2027-01-08, at dc7f0d4
I found two bugs. Each input here has tolerance 10 and `max_move` 0.3, and the other options at their defaults, unless it says otherwise.

### Bug 1: Walls that were right, and in line, are moved for an alignment that isn't made
**Input:** (0,0) (6,0) (6,-2) (8,-2) (8,0) (14,0) (14,-2) (16,-2) (16,-0.25) (28,-0.25) (28,-0.15) (17,-0.15) (17,6) (0,6). That's an exactly square house with two porches and a thin garden wall. Edges 0 and 4 are at y = 0, and edge 8 is at y = -0.25.

**Right answer:** If edge 8 stays where it is, edges 0 and 4 stay at y = 0, and the outline comes back as traced. NOTES.md says that a wall is placed where it keeps the area, and that aligned walls go to their mean line. For these two, both rules give y = 0.

**What it did:** Edges 0 and 4 both go to y = -0.125, and edge 8 stays at y = -0.25. So no walls are in line that weren't before. The house is 6.125 deep instead of 6, and its area goes from 111.35 to 112.85. Every edge is reported as snapped, so nothing warns of it. It's the same from every starting point, both ways around, and with direction 0.

### Bug 2: The longest wall loses its snap to a short one, depending on where the trace began
**Input:** (0,0) (20,0.5) (20.5,4) (3,4), with direction 0 or with none. The front, edge 0, is 20 long. Its neighbor, edge 1, is 3.5 long. Either can be snapped, but not both.

**Right answer:** README.md says that longer walls win when snaps conflict. So the front is snapped and edge 1 is given up, which gives (0.18,0.24) (19.963,0.24) (20.5,4) (3,4). With direction 0, the program gives just that if the trace begins at (20.5,4) or at (3,4).

**What it did:** It gives (0,0) (20.25,0.506) (20.25,4) (3,4). The shortest wall is snapped, and the front is left crooked and given up as `:too_far`. Four of the eight ways to trace the outline give this answer. With direction 0, lowering the tolerance to 5 gets the front snapped. (0,0) (9,0.5) (9.5,5) (4,5) loses its front in the same way.

### For the owner to decide
These follow the written rules, but could hurt a user. The first three have direction 0 and `grid` 0.1.
- **A room of 4.01 by 2.99 doesn't always become 4 by 3,** as README.md's example suggests, since each wall goes to its own nearest line. (0.045,0.055) (4.055,0.055) (4.055,3.045) (0.045,3.045) becomes 4.1 by 2.9, with an empty `off_grid`.
- **The grid can part walls that were traced in line.** In (0,0) (20,0) (20,12.03) (14,12.03) (14,5) (6,5) (6,12.03) (0,12.03), with point 2 pinned, one end stays at 12.03 and is listed, and the other goes to 12.
- **The grid can leave a sliver,** as NOTES.md asks about. With `max_jog` 0, the cut corner of (0,0) (4.04,0) (4.04,2.95) (3.95,3.04) (0,3.04) shrinks from 0.127 to 0.014.
- **It can leave a spike too, if the limit is generous.** Give (0,0.4) (10,0.4) (10,0.5) tolerance 0.001, `max_move` 100, `max_jog` 0, direction 0 and `grid` 1. Its first corner goes to (-40,0).
- **Smoothing can make an exactly square room crooked.** With `wobble` 0.2, the left side of (0,0) (5.3,0) (5.3,1.5) (0.3,1.5) (0.3,0.5) (0,0.5) becomes one edge that leans 11 degrees and is reported as outside the tolerance. With `wobble` 0 it comes back as traced. README.md warns that such a step may go, but not that its wall may be left slanted.

### What I tried
I used a caller and a checker of my own, which aren't committed. Apart from the above, these found nothing.
- 400,000 random outlines, each with and without a grid, checked for crossing (in exact arithmetic), winding, dropped points, headings, the tolerance, wrong refusals and the grid's rules. They had pins, repeated points, ties, map coordinates and options at their limits.
- Two million more, checked for panics and wrong merges. They had ragged fronts, points a rounding error apart, or scales from 1e-320 to 1e140.
- Over 100,000 outlines built from known houses, traced by their corners, by pen and around pixels, at many angles. Some had thin wings, cut corners, a skewed wall or walls to align. Two noisy wings lost their ends as nicks, which README.md allows.
- 1,500 small outlines traced both ways around. Eleven changed shape, several of them with an edge right at the tolerance.
- 23 kinds of large outline, with eight sets of options, at 50,000 and 200,000 points. The slowest took 10 seconds. A star of 20,000 corners, which README.md lists as slow, took 8 with a grid.

I didn't build a case of README.md's walls that are left off the grid because they could only have gone together.

## 2027-01-08, a second review, at 7546980
I found two more bugs. The code hasn't changed, so bugs 1 and 2 are still open. Each input again has tolerance 10 and `max_move` 0.3, and the other options at their defaults, unless it says otherwise.

### Bug 3: A building with a slight bend gets a direction that none of its walls has, and loses its right angles
**Input:** (0,0) (30,0) (40,1.5) (40,9.5) (30,8) (0,8). That's an exactly square block of 30 by 8, with an extension of 10 that bends away by 8.5 degrees.

**Right answer:** Direction 0, which is the dominant direction that SPEC.md asks for: four of the six edges, with 76 of the outline's 96 in length, are exactly square to it. So the outline comes back as traced, with those four snapped and edges 1 and 3 given up. The program gives just that with direction 0, and finds that direction itself with tolerance 5.

**What it did:** It gives direction 1.79 and (0.125,0) (30,0) (40.124,1.519) (39.876,9.481) (30,8) (-0.125,8). Both walls of 30 are given up as `:too_far`, and only the two ends of 8 are snapped. The block's two right angles become 88.2 and 91.8 degrees, which is the fault that the package is meant to cure. It's the same from every starting point, both ways around, and with `wobble` 0.2. In 1,000 copies with up to 0.05 of noise, neither long wall was ever snapped.

One bent wall is enough. (0,8) (0,0) (17,0) (17,12) (1,16) gets direction -3.58, and its exactly square walls of 17 and 12 are given up. These answers fit NOTES.md's line on how the direction is estimated, but I count them as a bug since the outline comes back less square than it went in.

### Bug 4: Smoothing sharpens a thin wing whose blunt end is slanted
**Input:** With `wobble` 0.2, (0,0) (10,0) (10,6) (5.2,6) (5.2,8.6) (5.2,9) (5,9.4) (5,6) (0,6). The wing is 0.2 wide, and (5.2,8.6) is just one more point on its straight side.

**Right answer:** README.md and NOTES.md say that this wing keeps its end. Its sides are parallel, and 3 and 3.4 long where over 0.8 is needed. Its end is 0.45 long where 0.5 is allowed, and turns 26.6 degrees where 20 is needed. So the outline comes back as traced, less (5.2,8.6). The program gives just that if that point is left out, or with `wobble` 0.

**What it did:** Edges 3 to 5 become one stretch, so the corner (5.2,9) is dropped and the wing comes to a point. It's then snapped to a needle 0.02 wide at its base, (5.019,5.987) (5,9.7) (5,6.013), and the whole house is turned by 0.3 degrees. The corner is lost from every starting point, both ways around, with `max_jog` 0 and with direction 0.

Of 140 such wings with ends of 21 to 24 degrees, traced with a point every 0.02 to 0.5, 133 lost a corner. Slots lose it too. It can also happen with no extra point, as in (0,0) (10,0) (10,6) (5.15,6) (5.15,7) (5,7.4) (5,6) (0,6).

### For the owner to decide
These follow the written rules, but could hurt a user.
- **A snap can squeeze a pointed wing almost shut,** since there's no least gap. In (0,0) (10,0) (10,6) (5.2,6) (5,9.4) (5,6) (0,6), the wing's base goes from 0.2 wide to 0.02, and the exactly square house is turned by 0.3 degrees. With direction 0 it comes back as traced.
- **Merging a nick can still cost a narrow outline 7% of its area.** With tolerance 5, (0,0) (2,0) (2,21) (1.9,21) becomes (0,0) (1.927,0) (1.927,21.299). A wall that was right moves just under a quarter of the limit, and the area goes from 22.05 to 20.52.
- **A step of exactly `max_jog` is merged or not by where it is on the page,** because of rounding. (0,0) (5,0) (5,0.3) (10,0.3) (10,9) (0,9) loses its step, but keeps it if 1 is added to every y.

### What I tried
I imported the package into a caller of my own, which isn't committed. Apart from the above, these found no bug and no panic.
- 50,000 houses with one or more slanted walls, to see whether the estimated direction snaps as much as the true one.
- Exactly square plans, with tiny steps, pins, map coordinates and `wobble`, and noisy plans with up to three pins at their true corners.
- Over 50,000 exact plans with cut corners, bays, steps, thin walls and tapered wings, most with extra points along their edges.
- 2,500 houses traced from pixels in three ways: by every pixel corner, by the middles of pixel edges, and by pixel centers.
- 17,000 outlines with and without repeated points, comparing the corners, `off_grid`, `headings()` and `given_up()`.
- Changing one thing at a time on 10,000 to 57,000 outlines: turning, shifting or scaling them, turning `direction` by right angles, raising the limit, and squaring the answer again. Some changed shape, and I only read the smallest of those. They had ties, values right at a limit, parts about as thin as the limit, or two alignments that competed.
- 14 kinds of very dense curve, slope and staircase, with four sets of options, at up to 100,000 points. The slowest took 3 seconds.
- The gap that the first review left. In 6,000 plain plans with several walls off the grid, no two or three could have gone to it together. So I have no case of it either.
