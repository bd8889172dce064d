# Notes

## Rules that must always hold
They're measured against the trace that I gave, with any `wobble` and any `grid`. In rules 6 to 9 and 15, a stretch counts as one edge, which is the segment between its traced ends.
1. No corner that survives moves farther than my limit.
2. A corner that I pinned is still there, exactly where it was.
3. A point that's dropped, by smoothing or otherwise, was within my limit of the edge that replaces it.
4. The tidied outline never crosses or touches itself, and no snap or move to the grid brings it within rounding of doing so.
5. Each of my edges is accounted for once: snapped, merged, smoothed, left alone or given up.
6. An edge outside my angle tolerance is never snapped, and one that's reported as snapped really runs along its heading.
7. An edge that's neither snapped nor merged stays on the line where I traced it.
8. No edge that's longer than `max_jog` is merged.
9. A jog or a nick isn't merged if that would put its wall more than a quarter of my limit from where it would keep my area, unless the wall has a pinned corner.
10. Aligning only moves a wall toward walls that it ends up in line with.
11. Smoothing only drops points that are within `wobble` of the segment between their stretch's traced ends, and with `wobble` 0 there are no stretches.
12. Smoothing keeps a thin wing's or slot's blunt end, however many points I traced along its straight sides.
13. A grid moves a square wall all the way to its nearest grid line or not at all, and takes no other edge off its line. The direction, the fates, the stretches and which corners survive are as they are without it.
14. With a grid, every tidied edge that isn't in `off_grid` lies on a grid line, to within rounding. With `grid` 0, nothing goes to a grid and `off_grid` is empty.
15. If I give no direction, at least as much of my outline's length is snapped or merged as if I had given that of my longest nearly square edge. If several are the longest, any of them will do. If the mean direction gets every edge snapped or merged, it stays.

## Other rules
These are the ones that neither SPEC.md nor README.md gives.

### The direction
- The mean is weighted by length. If it costs a snap, the directions of the median wall and of the longest wall that's pinned at both ends are tried too. The one that snaps or merges the most length wins, and then the one that moves the corners least.
- The longest nearly square edge's direction only replaces that if it snaps or merges more length. It's tried even if no snap was given up. An edge is nearly square if it's within the tolerance of a square heading, by the mean or by the direction that has won so far.

### Snapping
- Of several equal points in a row, the last survives, and takes over any pin on the others.
- An edge that's within the tolerance of two headings gets the nearer.
- An edge that isn't snapped never turns, even if that costs a neighbor its snap. A snap may leave any gap that's wider than rounding.
- A wall is placed where it keeps the outline's area, as far as the limit, the pins and its neighbors allow. The area of its jogs and nicks is left out of that, unless rule 9 needs it counted. Each piece of a wall takes in any snapped neighbor that has its heading.
- A wall that has no jogs and doesn't fit undoes the snaps of shorter walls that are in its way, and they're tried again after it. A merge never undoes a snap, and a wall that was handed another's steps keeps its own snap.
- A snap is `:would_distort` if it would leave an edge with less than a quarter of its length, or move a corner farther than the longer of its two edges is long. It's `:would_cross` if it would turn the outline inside out, and `:too_far` if it would break rule 3 on its own stretch or a neighbor. A pin that only holds a neighbor isn't the obstacle.
- A snap that was given up isn't tried again, though its edge may still be taken into a wall if it's no longer than `max_jog`.

### Merging and aligning
- A jog, or a gap between walls, is only tiny if it's also at most a quarter of the length of the wall that takes it in. A nick in a corner has to be that small beside both of its walls.
- A tiny jog may be merged whatever its angle. But the short end of something narrow, between two walls that run opposite ways, is never merged.
- A jog or a nick that's left after snapping is offered again to the snapped walls beside it, longest first. A wall may take in just some of its steps, and an edge that isn't snapped takes in none.
- Rule 9 measures the whole wall, with every jog and nick that it has taken in. It's never itself a reason to give up a snap.
- If steps that rule 9 left are in the way of their wall's snap, they're offered to the wall on their other side before it's given up. That's skipped if they have over 32 edges, or that wall is partway through being snapped in pieces.
- Walls only share a line if every two of them were within `max_jog` of each other. They also have to be farther apart along it than across it, so a narrow neck is never pinched shut. Those nearest to the longest get the first chance.
- Aligned walls go to their mean line, weighted by length. One that can't reach it stays where it is and isn't offered another, and the line is chosen again without it.
- A merge or an alignment that can't be made isn't reported.

### Smoothing
- A wing or slot is thin if its end is at most 2.5 times `wobble` from corner to corner, however it slants, and its sides are each over four times `wobble` long, straight to within `wobble` and within 25 degrees of running opposite ways. An end is blunt if it turns at least 20 degrees from the way that the wing points.
- A side's length is measured along the trace for as far as that's straight to within `wobble`, so a densely traced wing that's a little too short may keep its end too. Sides that only run close near the tip, and then spread gently, don't make a wing.
- Of two stretches that would cross, touch or come within rounding, the shorter is cut up. If they're equally long, or several cross, the choice may depend on where I began tracing.
- A tiny stretch that doubles back may be merged though one of its edges is longer than `max_jog`. That edge is reported as smoothed.
- A stretch's first edge has a length. Its count includes the edges of no length inside it and at its end, which are still merged and have no heading.

### The grid
- A wall that's halfway between two grid lines goes farther along the main direction, or along heading 90. Being within rounding of halfway counts, as with 0.35 on a grid of 0.1.
- Of equally long walls, the nearest to its line goes first. Next is the one whose middle is farthest along the main direction, and then along heading 90.
- A wall is held back if its corner would slide over 32 times as far from the origin as my farthest point, since rules 6 and 14 can't be kept to within rounding there.
