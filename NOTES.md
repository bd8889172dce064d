# Notes

## Open questions
- **May a tiny jog be merged if it's outside the angle tolerance?** Taken as yes. It gets no heading, so it isn't snapped, and it's reported as merged. `max_jog: 0.0` turns merging off.
- **May an edge that isn't snapped turn when its neighbors move?** Taken as no, since it could then end up square after all. Its corners slide along it, and the price is that a neighbor's snap is sometimes given up.
- **Is an outline one closed ring?** Taken as yes. There are no holes and no open paths.

## Rules that must always hold
1. No corner that survives moves farther than my limit.
2. A corner that I pinned is still there, exactly where it was.
3. An edge outside my angle tolerance is never snapped.
4. The tidied outline never crosses or touches itself.
5. Each of my edges is accounted for once: snapped, merged, left alone or given up.
6. An edge that's reported as snapped really runs along its heading.
7. A corner that's dropped was within my limit of the edge that replaces it.
