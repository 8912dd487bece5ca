# Notes

## Open questions
- **May a few seats give up some dancing, so that many lose sight of a lamp?** SPEC.md asks for both, and doesn't rank them. Here the dancing always comes first, so one far side seat can hold a curtain open. To see what taking such a seat off sale would gain, leave it out of the file.
- **Is a seat clear if it sees all the dancing, and also a lamp?** SPEC.md only says what a clear seat must see. Here it isn't clear, since it sees into the wings.

## Rules that must always hold
1. A seat is marked clear only when every required point is visible from it, and no backstage lamp is.
2. Each blocked view names a panel that really crosses the line.
3. A suggested curtain position stays on its track.
4. A suggestion never takes a point of the dancing from a seat that sees it now.
5. The seat counts equal the plain version's exactly, even where a line grazes an edge.
6. The map and the report explain every restricted seat.

## Other rules
- A line that just touches a panel's rim is blocked, so two panels that meet leave no crack.
- A panel doesn't hide a point that lies on it, such as a foot on the floor.
- If several panels cross a line, the first in the files is named, and any fixed panel before any curtain.
- A curtain is tried where it hangs, at each whole step from there, and at both ends of its track. Nothing checks whether it would bump into scenery or another curtain.
- The files need at least one seat and one point. A name can't be used twice among the points, the lamps, the panels and curtains, or the seats of one section.
- A panel with no area, a curtain that starts off its track and a name with a control character are refused.
- Seats share a note only if they lose the same points to the same panels, and see the same lamps.
- On the map, a section that would cover an earlier one is moved down the page. A seat that's within about 0.25 m of an earlier one of its section, as seen from above, goes in a further frame with that section's name. A label with no room is left out, and pointing at the thing still shows its name.
- The map replaces its file, unless that's one of the inputs.
