# Notes

## Rules that must always hold
Each act is judged with only its own things, and the curtains. Files with no heading are one act. The rules hold of the curtains where they end up, even with `--even`.

1. A seat is marked clear for the evening if and only if, in every act, it sees all of that act's points and none of its lamps.
2. Each blocked view names a panel that stands in that act, and really crosses the line.
3. One curtain setting is suggested for all the acts, and it stays on its tracks.
4. A suggestion never takes a point of the dancing from a seat that sees it now, in any act.
5. The seat counts equal the plain version's exactly, for the evening and for each act, even where a line grazes an edge.
6. The map and the report explain every restricted seat, and agree with each other.
7. The crew can slide every curtain to its suggested place without running it into a fixed panel, a point or a lamp of any act that it was clear of as it hung. A point or a lamp at the height of its hem counts, but a floor there doesn't. A curtain that hangs in an upright fixed panel of any act never sets off in a direction that brings its middle nearer to that panel's plane.
8. No report is made from files in which a point lies on a fixed panel that shares an act with it and has seats on both sides, or isn't upright and has a seat below its plane, even for another act.
9. The map never replaces an input. It replaces another file only if that is empty, or can be read and begins with `<svg`.

## Other rules
### The files
- They need at least one seat. If several acts have no point, the first is named.
- A curtain's name has to differ from every other curtain's and panel's, and a seat's from the others of its section.
- A panel with no area, a curtain that starts off its track, a name with a control character and a heading with an empty or repeated name are refused.
- Empty cells at the end of a row are a spreadsheet's padding, in a heading too. So `act,Lake,` names one act and `act,` ends the heading, but `act,,Lake` is refused.
- A mistake in the files is reported before a map's file is refused.

### The curtains
- A curtain that's stopped by something stops at the last whole step, which may leave a gap. `--even` may still put it in that gap.
- The dancing outranks the lamps, even where that leaves fewer clear seats than as hung. One far side seat can hold a curtain open, even if it's restricted anyway.
- The left curtain of a pair is the one that's on the left as they hang, even if the search takes it past the center. A curtain may touch x = 0 and have a partner. If both lie wholly in x = 0, the first in the files is the left one.

### The report and the map
- Seats share a note only if, in every act, they lose the same points to the same panels, and see the same lamps.
- Whether a reason is the same in every act goes by its words alone, even if they name a different cloth in each. So with just one act, no reason has the act's name before it, though files that name that act still get the table of acts.
- On the map, a seat that's within about 0.25 m of an earlier one of its section, as seen from above, goes in a further frame with that section's name.
- A label with no room is left out, and pointing at the thing still shows its name. Where two things are at one spot of the plan, that's the one on top.
- As the map's file, a name such as /dev/stdout counts as a link to what it stands for. So it's refused if that's an ordinary file with other contents.
