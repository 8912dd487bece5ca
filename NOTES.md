# Notes

## Open questions
- **May a few seats give up some dancing, so that many lose sight of a lamp?** SPEC.md asks for both, and doesn't rank them. Here the dancing always comes first, so one far side seat can hold a curtain open. To see what taking such a seat off sale would gain, leave it out of the file.
- **Is a seat clear if it sees all the dancing, and also a lamp?** SPEC.md only says what a clear seat must see. Here it isn't clear, since it sees into the wings.

## Rules that must always hold
1. A seat is marked clear only when every required point is visible from it, and no backstage lamp is.
2. Each blocked view names a panel that really crosses the line.
3. A suggested curtain position stays on its track.
4. A suggestion never takes a point of the dancing from a seat that sees it now.
5. The seat counts equal the plain version's exactly, even where a line grazes an edge.
6. The map and the report explain every restricted seat.
