# Notes

## Open questions
None.

## Rules that must always hold
1. A seat is marked clear only when every required point is visible from it, and no backstage lamp is.
2. Each blocked view names a panel that really crosses the line.
3. A suggested curtain position stays on its track.
4. A suggestion never takes a point of the dancing from a seat that sees it now.
5. The seat counts equal the plain version's exactly, even where a line grazes an edge.
6. The map and the report explain every restricted seat.
7. The crew can slide every curtain to its suggested place without running it into a fixed panel, a point or a lamp that it was clear of as it hung.
8. No report is made from files in which a point lies on a fixed panel that has seats on both sides.

## Other rules
- A line that just touches a panel's rim is blocked, so two panels that meet leave no crack.
- If several panels cross a line, the first in the files is named, and any fixed panel before any curtain.
- A curtain is tried where it hangs, at each whole step from there, and at both ends of its track. So one that's stopped by something stops at the last whole step, which may leave a gap.
- The dancing outranks the lamps, even where that leaves fewer clear seats than as hung. One far side seat can hold a curtain open, even if it's restricted anyway.
- The files need at least one seat and one point. A name can't be used twice among the points, the lamps, the panels and curtains, or the seats of one section.
- A panel with no area, a curtain that starts off its track and a name with a control character are refused.
- Seats share a note only if they lose the same points to the same panels, and see the same lamps.
- On the map, a section that would cover an earlier one is moved down the page. A seat that's within about 0.25 m of an earlier one of its section, as seen from above, goes in a further frame with that section's name. A label with no room is left out, and pointing at the thing still shows its name.
- The map replaces its file, unless that's one of the inputs.
