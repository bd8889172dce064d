# Notes

## Open questions
None.

## Rules that must always hold
They're measured against the trace that I gave, with any `wobble` and any `grid`.
1. No corner that survives moves farther than my limit.
2. A corner that I pinned is still there, exactly where it was.
3. An edge or a stretch outside my angle tolerance is never snapped.
4. The tidied outline never crosses or touches itself, and no snap or move to the grid brings it within rounding of doing so.
5. Each of my edges is accounted for once: snapped, merged, smoothed, left alone or given up.
6. An edge or a stretch that's reported as snapped really runs along its heading.
7. A point that's dropped, by smoothing or otherwise, was within my limit of the edge that replaces it.
8. An edge that isn't snapped, merged or smoothed stays on the line where I traced it. A stretch that's neither snapped nor merged stays on the line through its traced ends.
9. No edge or stretch that's longer than `max_jog` is merged. A stretch is measured by its segment alone.
10. A jog or a nick isn't merged if that would put its wall more than a quarter of my limit from where it would keep my area, unless the wall has a pinned corner.
11. A point that smoothing drops is within `wobble` of the segment between its stretch's traced ends.
12. With `wobble` 0, nothing is smoothed and there are no stretches.
13. With a grid, every tidied edge that isn't in `off_grid` lies on a grid line, to within rounding.
14. A grid only moves corners. The direction, the fates, the stretches and which corners survive are as they are without it.
15. A square wall goes all the way to its nearest grid line, or stays on its own. No other edge leaves its line.
16. With `grid` 0, no wall is moved to a grid and `off_grid` is empty.
17. If I give no direction, at least as much of my outline's length is snapped or merged as if I had given that of my longest nearly square edge or stretch. If several are the longest, any of them will do.
18. Smoothing keeps a thin wing's or slot's blunt end, however many points I traced along its straight sides.
19. Aligning only moves a wall toward walls that it ends up in line with.
20. If the mean direction gets every edge and stretch snapped or merged, it stays.

## Other rules
- An outline is one closed ring. There are no holes and no open paths.
- An edge that's within the tolerance of two headings gets the nearer.
- An edge that isn't snapped never turns. Its corners slide along it, even if that costs a neighbor its snap.
- A tiny jog may be merged whatever its angle. It gets no heading, and is reported as merged.
- A jog, or a gap between walls, is only tiny if it's also at most a quarter of the length of the wall that takes it in. A nick in a corner has to be that small beside both of its walls.
- A jog or a nick that's left after snapping is offered again to the snapped walls beside it, longest first. An edge that isn't snapped never takes one in.
- Rule 10 measures the whole wall, with the area of every jog and nick that it has taken in. It only holds back merges: it's never itself a reason to give up a snap, and aligning or the grid may move a wall farther.
- A wall that can't take in all of its steps may take in fewer. The rest are offered to the wall on their other side, and those that neither takes are snapped like any other edge.
- A wall that has no jogs and doesn't fit undoes the snaps of shorter walls that are in its way, and they're tried again after it. A merge never undoes a snap, and a wall that was handed another's steps keeps its own snap.
- A step that stays may cost a snap. A neighbor that could only be snapped by reversing it is given up.
- If steps that rule 10 left are in the way of their wall's snap, they're offered before it's given up. That's skipped if they have over 32 edges, or the other wall is partway through being snapped in pieces.
- The short end of something narrow, between two walls that run opposite ways, is never merged.
- A snap is given up as `:would_distort` if it would leave an edge with less than a quarter of its length, or move a corner farther than the longer of its two edges is long.
- A snap that would turn the outline inside out is given up as `:would_cross`. A corner that was traced within rounding of another edge may stay that close.
- A snap may leave any gap that's wider than rounding. There's no option for the least gap.
- A pin is the obstacle if the wall would have fitted without it or is pinned at both ends, and not if it only holds a neighbor.
- An obstacle is the one that the edge met when it was last tried, with its neighbors as they lay then.
- A snap that was given up isn't tried again, though its edge may still be taken into a wall if it's no longer than `max_jog`.
- A merge or an alignment that can't be made isn't reported. Only snaps are.
- Walls only share a line if every two of them were within `max_jog` of each other. Those nearest to the longest get the first chance.
- A wall that can't reach the line that it was to share stays where it is, and isn't offered another. The line is then chosen again without it.
- Walls are only aligned if they're farther apart along their line than across it, so a narrow neck is never pinched shut.
- A wall is placed where it keeps the outline's area, as far as the limit, the pins and its neighbors allow. The area of its jogs and nicks themselves is left out of that, unless rule 10 needs it counted. Aligned walls go to their mean line, weighted by length.
- The estimated direction is a mean of the nearly square edges, weighted by length. If that costs a snap, the directions of the median wall and of the longest wall that's pinned at both ends are tried too. The one that snaps or merges the most length wins, and then the one that moves the corners least.
- The direction of the longest nearly square edge only replaces that if it snaps or merges more length. It's tried even if no snap was given up, since an edge that's left outside the tolerance is a lost snap too. An edge is nearly square if it's within the tolerance of a square heading, by the mean or by the direction that has won so far.
- Of several equal points in a row, the last survives, and takes over any pin on the others.
- Once a stretch is made, these rules treat it as one edge. The area that they keep is that of the whole trace, with the dropped points counted.
- Stretches don't overlap, and have no pinned point inside. Two neighbors that would make a stretch are joined, unless that would drop a pin, sharpen a blunt end, or make the outline cross or touch itself, turn inside out or have fewer than three corners.
- A wing or slot is thin if its end is at most 2.5 times `wobble` from corner to corner, however it slants, and its sides are each over four times `wobble` long, straight to within `wobble` and within 25 degrees of running opposite ways. An end is blunt if it turns at least 20 degrees from the way that the wing points.
- A tiny stretch that doubles back may be merged though one of its edges is longer than `max_jog`. That edge is reported as smoothed.
- A side's length is measured along the trace for as far as that's straight to within `wobble`, so a densely traced wing that's a little too short may keep its end too. Sides that only run close near the tip, and then spread gently, don't make a wing.
- Of two stretches that would cross, the shorter is cut up. If they're equally long, or several cross, the choice may depend on where I began tracing.
- Smoothing counts coming within rounding as touching, as a snap does.
- A stretch's first edge has a length. Its count includes the edges of no length inside it and at its end, which are still merged and have no heading.
- A snap is given up as `:too_far` if it would leave a point that smoothing dropped beyond my limit, on its own stretch or on a neighbor.
- A wall that can't reach its grid line without breaking a rule that must always hold stays where it was, and is listed in `off_grid`.
- The grid may leave a sliver or a spike that a snap would be given up for, though no edge vanishes or is reversed.
- If all the square walls can go to the grid together, they do. Otherwise they go one at a time, and those that are held back are tried again until none can move.
- The longest wall goes to the grid first. Of equally long ones it's the nearest to its line, and then the one whose middle is farthest along the main direction, and then along heading 90.
- A wall that's within rounding of halfway between two grid lines is halfway, as 0.35 is on a grid of 0.1.
- A wall that's held back doesn't hold back those that it was aligned with, so the grid may part them.
- A square wall that can't move isn't in `off_grid` if it's on a grid line already. An edge that isn't snapped is always in it.
- A wall is held back if its corner would slide over 32 times as far from the origin as my farthest point, since rules 6 and 13 can't be kept to within rounding there.
