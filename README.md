# sightlines
Finds the seats that lose the dancers' feet or see into the wings, suggests where to hang the side curtains in each theater, and draws a seating map that explains each restricted view.

    stet build -o tmp/sightlines
    tmp/sightlines examples/swan-lake.csv examples/opera-house.csv --map tmp/opera-house.svg

```text
Seats                        As hung  Adjusted
Clear                              0       354
Lose some dancing                  0        37
See a lamp                       358         4
Lose dancing and see a lamp       46         9

Curtains, as the audience sees them:
   left leg 1: slide 2.3 m right, to hang from x = -7.7 to -5.2
   ...

1. Stalls A1, A2, A3, A4
   Hidden by stage lip: Odette's pointe work, the cygnets' feet
   Lamps in sight: right boom 1
   ...
```

Each seat is counted in just one row. On the map, a restricted seat has the number of its note, and a browser shows the reasons when you point at it. For the next town, give examples/town-hall.csv in place of the opera house.

| Option | What it does |
|-|-|
| `--map FILE` | Draws the seating map, as an SVG |
| `--act NAME` | Gives the report and the map of just that act, with the evening's curtains |
| `--even` | Evens up each pair of legs, where that's safe |
| `--keep-curtains` | Leaves the curtains where they hang |
| `--step METERS` | Sets the distance between the curtain positions to try, which is 0.05 by default |
| `--plain` | Works out the report one line at a time, with no vectors. The curtain search and `--even` still use them |

The map replaces a file only if that's empty or begins with `<svg`, as these maps do. Any other ordinary file, even through a link, is left untouched, and there's no report. **Anyone's SVG may be replaced,** since nothing more than its start is looked at.

It exits with 1 for a mistake in the files, 2 for a wrong option, an unknown act, a file that can't be read or one that the map may not replace, and 3 if the map or the report can't be written. It stops with 101, and writes neither, if its own check finds a fault in the curtain search. Restricted seats aren't an error.

## The files
They're CSV with no header, in UTF-8, with lines that end in LF or CR LF. Any row can go in any file, so keep one for the ballet and one for each theater. A line that starts with `#` is a comment.

Lengths are in meters, from -500 to 500, with at most three decimals. X runs to the audience's right, Y runs upstage, and Z is the height above the stage.

| Row | What it is |
|-|-|
| `seat,SECTION,NAME,X,Y,Z` | The eyes of someone in a seat |
| `point,NAME,X,Y,Z` | A place that every seat should see |
| `lamp,NAME,X,Y,Z` | A backstage place that no seat should see |
| `panel,NAME,X,Y,Z,X,Y,Z` | An upright rectangle, by two opposite corners |
| `panel,NAME,X,Y,Z,X,Y,Z,X,Y,Z` | A parallelogram at any slope, by one corner and the two next to it |
| `curtain,NAME,X,Y,Z,X,Y,Z,X,X` | An upright rectangle where it hangs now, and the two ends of its track, which runs straight across the stage |
| `act,NAME` or `act,NAME,NAME,…` | A heading, which puts the points, lamps and panels under it in just those acts |
| `act` | The end of a heading |

Three corners that make an exact right angle at the second or the third are refused, since a rectangle's corners in that order make another shape. Put the corner with the right angle first. **Corners that are only nearly square aren't caught,** even if they miss by a millimeter, and are read as a slanted parallelogram.

Only panels and curtains block a view. To find who loses the feet, add the front of the stage as a panel, as examples/opera-house.csv does.

A panel doesn't hide what lies exactly on it, and the files don't say which side of it a point is on. So they're refused if a point lies on a fixed panel or its rim, in an act that they share, and either there are seats strictly on each side of that panel's plane, or the panel isn't upright and any seat is strictly below its plane. That catches a foot at height 0 with eyes below the stage, and also a point on a ceiling. Move the point a little off the panel, on the side where it belongs. These aren't refused, and the panel doesn't hide them from either side:
- A point on an upright panel that has no seats on one side, such as a moon on the backcloth.
- A point on any other panel that has no seat below it, such as a foot on the floor of a low stage.
- A lamp on any panel, so put one a little behind its wall.
- A point on a curtain.

## A ballet in acts
    tmp/sightlines examples/swan-lake-in-acts.csv examples/opera-house.csv --map tmp/evening.svg

```text
Seats                        As hung  Adjusted
Clear                              0       349
Lose some dancing                  0        42
See a lamp                       353         4
Lose dancing and see a lamp       51         9

Clear in each act  As hung  Adjusted
Garden                   0       371
Lake                     0       354
...

4. Stalls B1, B2
   Lamps in sight: right boom 1
   Lake: Hidden by stage lip: the cygnets' feet
```

A heading lasts until the next one or the end of its file, and what's under none is in every act. Seats and curtains can't be under one. An act may be named again, in any file, and acts are in the order that they're first named. Each needs a point. Two points, two lamps or two panels may share a name if they share no act.

Each act is judged with only its own things, and the curtains. The first table and the map count the evening: a seat loses dancing if it does in any act, and sees a lamp if it does in any act. In a note, the lines that are word for word the same in every act come first, and the rest follow act by act. The map's plan has every act's things, and pointing at one that's under a heading names its acts. Below the plan is each act's number of clear seats.

With `--act`, the report and the map look as they do with no headings. All of the files are still checked, and all of the acts still decide the curtains.

## How the curtains are chosen
There's one setting for the whole evening. Below, the things of every act count, a seat is clear only if it's clear all evening, and a hidden point or a lamp in sight counts once for each act in which it's so.

A position is suggested only if the crew can slide the curtain there, without running it into a fixed panel, a point or a lamp, even for an instant. It runs into a thing when any spot of that thing, its rim included, is strictly inside the curtain's rim. A point or a lamp at exactly the height of the hem is run into too, just as one slightly higher is. That rule has these limits:
- A foot below the hem isn't run into, even by a millimeter. So give a curtain's hem as no higher than the feet.
- There's no clearance. A floor under the hem, or a wall that the edge just touches, isn't run into. A point or a lamp has no size, so a straight curtain passes one that's a millimeter upstage of it. To keep a curtain farther off, add a panel or give a shorter track.
- If a curtain already runs into an upright fixed panel as it hangs, it may back away, but may not set off in a direction that brings its middle nearer to that panel's plane. Upright means exactly vertical, whether two corners give it or three.
- Nothing else that it already runs into limits it at all: a raked floor, a wall that leans by a millimeter, a flat that's parallel to the track, a panel whose plane has the curtain's middle in it, a point or a lamp.
- Curtains don't limit each other.

The dancing comes first. Each curtain gets out of its way as far as it can, without taking any point from a seat that sees it now. One that can't get clear, because its track is too short or something is in its way, hangs where it hides the fewest lines from a seat to a point, not counting those that are hidden anyway. Among the positions that keep all of that dancing, the search looks for the most clear seats, then the fewest lamps in sight over all the seats, and then the least sliding. It tries every move of one curtain, and some moves of two, until none helps. So it may miss a better setting, for the dancing or for the lamps, that needs two or more to move together.

## Evening up the legs
    tmp/sightlines examples/swan-lake-in-acts.csv examples/opera-house.csv --even

Two curtains are a pair if, as they hang now, each is exactly the other's mirror image in x = 0, and neither reaches across that line. Their names, their tracks and which corners the files give don't matter. In the files' order, each curtain takes the first partner that's still free.

With `--even`, the setting is chosen as above, and then the pairs are evened one at a time, in the order of their first curtains. Either the left one mirrors the right one's place, or the right one mirrors the left one's. The way that leaves more seats clear all evening is taken, with the other curtains where they've got to so far. On a tie, it's the way that puts each farther toward its own wing. The mirrored place needn't be a whole step from where the curtain hangs. A curtain with no partner stays where the search put it.

A way is never taken if it's off the track, if the crew can't slide the curtain there, or if it takes a point from a seat that sees it now. **If that rules out both ways, the pair stays uneven,** where the search put it.

Evening up may cost clear seats, or dancing that the search had gained. In the example it leaves 346 clear, and not 349. The report and the map give each curtain's whole slide, and are of the curtains where they end up. With `--keep-curtains`, the option changes nothing.

## Speed
On four cores, a tour of 20 theaters takes about 0.6 s, or 30 ms for each, and at most 16 MB. Each has 1,500 to 6,000 seats, 2,000 points, 120 lamps, 206 panels and 16 curtains, and gets its curtains adjusted, its report and its map. About half of that time goes to writing 450 MB of reports and maps, and syncing the maps. A finer `--step` costs little more. `--plain` takes 12 to 48 s for one of these theaters. With four acts of 2,000 points each, the tour takes about three times as long, and at most 40 MB. With the legs hung in pairs, `--even` adds up to a fifth to the time, and up to a third to the memory.

    python3 bench/tour.py tmp/tour tmp/sightlines
    ACTS=4 python3 bench/tour.py tmp/tour tmp/sightlines
    PAIRS=1 EVEN=1 python3 bench/tour.py tmp/tour tmp/sightlines

- Seats and points are sorted into blocks of 64 neighbors, and a box around a block or a panel settles most lines at once. Vectors test the rest in 32-bit floats, and a line that passes too near an edge for those is tested again in whole numbers.
- The positions at which a curtain crosses a line make one unbroken span. The search works out those spans, and never tries the positions one by one.
- The report and the map are made in pieces on several cores, and written as they're ready.

## What's proved
The proofs cover the work between reading the files and writing the answer. Reading the rows, and turning the results into the report's words and the map's marks, are only tested. The proofs don't rule out a crash, and don't say that the suggested setting is a good one.

These hold both for the vector version, which runs by default, and for `--plain`, with or without `--even`:
- Each act is judged with just the things under its headings or under none, and the curtains.
- A seat is marked clear for the evening if and only if, in every act, it sees all of that act's points and none of its lamps.
- Every other seat has a note. For each act, that has all of its hidden points and all the lamps in its sight, and nothing else. A note lists just the seats that have it, and seats share one only if it's true of each of them.
- The panel that's blamed for a point stands in that act, crosses the line to it, and is the first that does, with the fixed panels before the curtains.
- Each count is the true number of such seats, for the evening and for each act, both as hung and as adjusted. The two versions give the same counts.
- A suggested curtain has both edges on its track, and keeps its size, height and angle.
- At no instant on its way there does it run into a fixed panel, a point or a lamp of any act that it was clear of as it hung, even a point or a lamp at its hem. Nor is its middle ever nearer to the plane of an upright fixed panel that it hung in. It may still run into another curtain.
- With `--act`, the notes and counts are true of that one act, and the curtains are the evening's. Finding the act by its name is only tested.
- No report or map is made if a point lies on a fixed panel that shares an act with it and has seats on both sides or a seat below its plane, even with `--act` for another act.

With `--even`, a curtain either stays where the search put it, or goes to the mirror image of where the search put a curtain that mirrors it as they hang. That the two end up even is only tested.

Those rest on these, which are proved too:
- The test of a line against a panel is exact. It finds a crossing if and only if some spot between the eye and the target is on the panel or its rim. The line's two ends don't count, and a panel seen edge-on hides nothing.
- In the views and the counts, the shortcuts under Speed never change that test's answer, anywhere within the 500 m limits.
- The test of whether a sliding curtain runs into something is exact, at any angle and slope. The search is given each whole step and each end of the track that the crew can reach, and no other position.
- The check for a point on a panel with seats on both sides, or with a seat below it, finds one if and only if there is one. It finds the first such point, and the first such panel for it.
- Two opposite corners make an upright rectangle, and a panel's number leads to that panel's name.

Two smaller things are proved as well. Where a curtain hangs counts as less sliding than any other position, and the quick way to read a length gives just what the standard library's does.

## What's checked on every run
That a suggestion never takes a point from a seat that sees it now, in any act. The search isn't proved, so its answer is checked before it's used, and after any evening up. The check is proved to find a lost point if and only if there is one. That the search and the evening up always pass it is only tested.

## What's only tested
- That the search suggests just what a plain one does, which tries every position in reach on every line of every act. So that curtains move only for a gain, and that no move of one curtain to a position in reach shows more dancing, or hides the lamps better for the same dancing, are only tested too.
- That `--even` finds every pair, evens each one that has a safe way, and takes the better way. It's compared with a plain version that surveys the whole house for each way. `--plain` wouldn't show a slip there, since it shares that code.
- That 32-bit rounding never changes the positions at which the search thinks that a curtain crosses a line. It's compared with whole numbers on 128,000 lines that graze or nearly graze a curtain, at any slope and up to the limits. A slip there could give a worse suggestion or fail the check, but couldn't make a view or a count wrong. `--plain` wouldn't show it, since it shares the search.
- That both versions group the seats into the same notes, in the same order, and so print the same bytes. They're compared on generated scenes full of grazing lines, and on a house of 6,000 seats.
- That the numbers don't overflow in the test of what a curtain runs into, which would stop the run. It's tried with every corner at the 500 m limits.
- That the map replaces just the files that it may. It's proved that only saving the map changes a file, and that it checks first, but the check itself is tested. It would miss a file that another program saves there while the map is being written.
- Reading the files, apart from the lengths. That includes which heading a thing is under, which names clash, which corners are in the wrong order, and the messages and exit codes for those that are refused.
- The words and marks in the report and the map, which lines are the same in every act, that no seat's mark covers the middle of another, and that a name can't add markup. The seats' marks and the notes are compared byte for byte with plain versions, on awkward names.

The claims on the whole job are in src/assessment.stet and at the top of src/main.stet. The terms that they use are in src/ballet.stet, src/evening.stet, src/views.stet, src/restrictions.stet, src/obstacles.stet and src/sides.stet. Those on `--even` are in src/pairs.stet and src/mirroring.stet.
