# sightlines
A touring ballet puts the same scenery into very different theaters. This command finds the seats that can't see all of the dancing, or that can see a backstage lamp. It suggests where to hang the side curtains, which are called legs, and explains each view that's still restricted.

What each seat sees is proved to be worked out exactly, and each suggested curtain is proved to stay on its track. Reading the files, choosing a good setting, wording the report and drawing the map are only tested. [How sure you can be](#how-sure-you-can-be) says just what that covers.

## A first example
One file describes the ballet, and another the theater. Lengths are in meters. X runs to the audience's right, Y runs upstage, and Z is the height above the stage.

examples/small-ballet.csv has two points that everyone should see:

```text
# point,NAME,X,Y,Z
point,Odette's feet,0,5,0.05
point,the great lift,0,5,2.9
```

examples/small-hall.csv has three seats, the front of the stage, a lamp that nobody should see, and one leg:

```text
# seat,SECTION,NAME,X,Y,Z
seat,Stalls,A1,0,-2,-0.1
seat,Stalls,B1,-2,-6,1
seat,Stalls,B2,2,-6,1
# panel,NAME, and two opposite corners
panel,stage lip,-9,0,-1,9,0,0
# lamp,NAME,X,Y,Z
lamp,boom,10,10,2
# curtain,NAME, two opposite corners, and the X of each end of its track
curtain,right leg,4.5,2,0,8.5,2,8,2,12
```

Build the program and run it on both files:

    stet build -o tmp/sightlines
    tmp/sightlines examples/small-ballet.csv examples/small-hall.csv --map tmp/map.svg

This is the whole report:

```text
Seats                        As hung  Adjusted
Clear                              1         2
Lose some dancing                  0         1
See a lamp                         1         0
Lose dancing and see a lamp        1         0

Curtains, as the audience sees them:
   right leg: slide 1.2 m left, to hang from x = 3.3 to 7.3

1. Stalls A1
   Hidden by stage lip: Odette's feet
```

The table counts each seat once, with the curtains as they hang now and as they're adjusted. Sliding the leg hides the lamp from everyone. The eyes in A1 are below the stage, so that seat still loses the feet, and it gets a numbered note.

Open tmp/map.svg in a browser to see the seating map. A restricted seat has the number of its note, and pointing at it shows the reasons.

For a full house, give examples/swan-lake.csv with examples/opera-house.csv or examples/town-hall.csv.

## Options
| Option | What it does |
|-|-|
| `--map FILE` | Draws the seating map, as an SVG |
| `--act NAME` | Gives the report and the map of just that act |
| `--even` | Makes each pair of legs mirror each other, where that's safe |
| `--keep-curtains` | Leaves the curtains where they hang, even with `--even` |
| `--step METERS` | Sets the distance between the curtain positions to try, which is 0.05 by default |
| `--plain` | Works out the report slowly, one line of sight at a time, as a check. The curtains are still chosen the fast way |

| Exit code | What it means |
|-|-|
| 0 | The report was made, even if some seats are restricted |
| 1 | The files have a mistake |
| 2 | An option or an act is wrong, a file can't be read, or the map may not replace its file |
| 3 | The map or the report couldn't be written |
| 101 | The program found a fault in its own curtain search, and wrote nothing |

## Writing the files
The files are CSV with no header, in UTF-8, with lines that end in LF or CR LF. Any row can go in any file, and a line that starts with `#` is a comment. A length is from -500 to 500, with at most three decimals.

| Row | What it is |
|-|-|
| `seat,SECTION,NAME,X,Y,Z` | The eyes of someone in a seat |
| `point,NAME,X,Y,Z` | A place that every seat should see |
| `lamp,NAME,X,Y,Z` | A backstage place that no seat should see |
| `panel,NAME,X,Y,Z,X,Y,Z` | An upright rectangle, by two opposite corners |
| `panel,NAME,X,Y,Z,X,Y,Z,X,Y,Z` | A parallelogram at any slope, by one corner and the two next to it |
| `curtain,NAME,X,Y,Z,X,Y,Z,X,X` | An upright rectangle where it hangs now, and the two ends of its track, which runs straight across the stage |
| `act,NAME` or `act,NAME,NAME,…` | A heading, which puts the points, lamps and panels under it in just those acts |
| `act` | The end of a heading |

Only panels and curtains block a view, so add the front of the stage as a panel to find who loses the feet. A line of sight that just touches a rim is blocked. If several things are in its way, the report names the first in the files, and any panel before any curtain.

When you give a rectangle by three corners, put the one with the right angle first. An exact right angle at the second or the third is refused. **Corners that are only nearly square aren't caught,** even if they miss by a millimeter, and they're read as a slanted parallelogram.

### Points that lie on a panel
A panel doesn't hide what lies exactly on it, and the files don't say which side of it a point is on. So a point on a panel or its rim, in an act that they share, is refused in two cases:
- There are seats strictly on each side of the panel's plane.
- The panel isn't upright, and a seat is strictly below its plane. That catches a foot at height 0 with eyes below the stage, and also a point on a ceiling.

Move such a point a little off the panel, to the side where it belongs. Any other point on a panel is accepted, such as a moon on the backcloth or a foot on a low stage. So is a point on a curtain, or a lamp on any panel. The panel doesn't hide those from either side, so put a lamp a little behind its wall.

### A ballet in acts
    tmp/sightlines examples/swan-lake-in-acts.csv examples/opera-house.csv

A heading lasts until the next one or the end of its file, and whatever is under no heading is in every act. Seats and curtains can't be under one. An act may be named again in any file, and the acts are in the order that they're first named. Each act needs a point. Two points, two lamps or two panels may share a name if they share no act.

Each act is judged with only its own things and the curtains. The first table and the map count the whole evening, so a seat loses dancing or sees a lamp if it does in any act. A second table gives each act's clear seats. In a note, the lines that are the same in every act come first, and the rest follow act by act.

**Check the table of acts.** A slip in an act's name, even a capital letter, or a remark in its place, makes a new act. The scenery under it is then missing from the real act, and a blocked seat may be marked clear.

With `--act`, the report and the map look as they do with no headings. All of the files are still checked, and all of the acts still decide the curtains.

## How the curtains are chosen
There's one setting for the whole evening, and the dancing comes first. Each curtain gets out of its way as far as it can, and never takes a point from a seat that sees it now. One that can't get clear hangs where it hides the fewest lines from a seat to a point, not counting those that are hidden anyway.

Among the positions that keep all of that dancing, the search looks for the most seats that are clear all evening, then the fewest lamps in sight over all the seats, and then the least sliding. A hidden point or a lamp in sight counts once for each act in which it's so.

A curtain is tried where it hangs, at each whole step from there, and at both ends of its track. The search tries every move of one curtain, and some moves of two, until none helps. So **it may miss a better setting,** for the dancing or for the lamps, that needs two or more to move together.

### What stops a curtain
The crew has to be able to slide each curtain to its place without running it into a panel, a point or a lamp of any act. It runs into a thing when any spot of that thing, rim included, is strictly inside the curtain's rim. A point or a lamp at exactly the height of the hem counts too. The rule has these limits:
- A foot that's even a millimeter below the hem isn't run into, so give the hem as no higher than the feet.
- There's no clearance. A curtain may pass over a floor, touch a wall with its edge, or miss a point or a lamp by a millimeter. To keep it farther off, add a panel or give a shorter track.
- A curtain that already hangs in an upright panel may back away, but may not set off so that its middle gets nearer to that panel's plane. Upright means exactly vertical, whether two corners give it or three.
- Nothing else that it already hangs in limits it at all. That goes for a raked floor, a wall that leans by a millimeter, a flat that's parallel to the track, a panel whose plane has the curtain's middle in it, a point and a lamp.
- Curtains don't limit each other, so one may be sent through another.

### Evening up the legs
Two curtains are a pair if they hang as exact mirror images in x = 0, and neither reaches across that line. Their names, their tracks and which corners the files give don't matter. In the files' order, each curtain takes the first partner that's still free.

With `--even`, the search runs as usual, and then the pairs are evened one at a time, in the order of their first curtains. Either leg may move to mirror the other, to a place that needn't be a whole step away. The way that leaves more seats clear all evening is taken, with the other curtains where they've got to so far. On a tie, the legs go toward their own wings. The report and the map show each curtain's whole slide, and are of the curtains where they end up.

A way is safe if it stays on the track, the crew can slide the curtain there, and it takes no point from a seat that sees it now.
- **If just one way is safe, it's taken whatever that costs.** Evening up may lose clear seats, or hide dancing that the search had gained, so compare with a run without `--even`.
- **If neither is safe, the pair stays uneven, and the report doesn't remark on it.** It stays where the search put it, as does a curtain with no partner.

## The map
The plan shows every act's things, and pointing at one that's under a heading names its acts. Each act's number of clear seats is below the plan.
- **Give the stalls first.** A section that would cover an earlier one is moved down the page, without the panels among its seats.
- The map replaces an ordinary file, even through a link, only if that's empty or begins with `<svg`. Otherwise the file is untouched, and there's no report. **Anyone's SVG may be replaced,** since only its start is looked at.
- `--map out > out` loses the report, since the map replaces the file that it's going to.

## Speed
On four cores, a theater with 1,500 to 6,000 seats, 2,000 points, 120 lamps, 206 panels and 16 curtains takes about 30 ms and at most 16 MB. About half of that time goes to writing its report and its map. These take longer:
- With four acts of 2,000 points each, it takes about three times as long, and at most 40 MB. 500 acts in a large house took 6 s and 1.6 GB.
- A fine `--step` can be slow. With 16 curtains stuck in front of the dancing, a run took 5 s by default and 55 s at 0.001.
- With the legs hung in pairs, `--even` adds up to a fifth to the time, and up to a third to the memory.
- `--plain` takes 12 to 48 s for one of these theaters.

`python3 bench/tour.py tmp/tour tmp/sightlines` times a tour of 20 such theaters. Put `ACTS=4` or `PAIRS=1 EVEN=1` before it to time acts or `--even`.

## How sure you can be
Stet's compiler proves some rules for every possible input, and the rest are tested on samples. `stet prove --thorough` checks the proofs, and `stet test --thorough --scripts` runs the tests.

### What's proved
The proofs cover the work between reading the files and writing the answer, with or without `--plain` and `--even`. They don't rule out a crash, and they don't say that the suggested setting is a good one.
- A seat is marked clear if and only if, in every act, it sees all of that act's points and none of its lamps. Each act has just its own things, and the curtains.
- Every other seat has a note with all of its hidden points and all the lamps in its sight, and nothing else. A note lists just the seats that have it, and is true of each.
- The panel or curtain that's blamed for a point is in that act, and is the first that really crosses the line.
- Each count is the true number of such seats, for the evening and for each act, as hung and as adjusted. `--plain` gives the same counts.
- The test of a line against a panel is exact, and in the views and the counts, no shortcut changes its answer. The line's two ends don't count, and a panel that's seen edge-on hides nothing.
- A suggested curtain stays on its track, and keeps its size, height and angle. Its way there obeys "What stops a curtain", at any angle and slope. The search is given each whole step and each end of the track that the crew can reach, and no other position.
- With `--even`, a curtain either stays where the search put it, or mirrors where the search put a curtain that mirrors it as they hang.
- With `--act`, the notes and the counts are true of that act, and the curtains are the evening's.
- No report or map is made if a point lies on a panel in one of the two cases above, even with `--act` for another act. The check finds such a point if and only if there is one, and picks the first.
- Only saving the map changes a file, and it checks that file first.

### What's checked on every run
A suggestion never takes a point from a seat that sees it now, in any act. The search isn't proved, so its answer is checked after any evening up, and the run stops if it fails. The check is proved to find a lost point if and only if there is one. That the search always passes it is only tested.

### What's only tested
- **Reading the files** is tested, with its messages and exit codes. That includes the headings, names that clash, corners in the wrong order, and finding the act for `--act`. Just two parts are proved: that a length is read as the standard library reads it, and that two opposite corners make an upright rectangle.
- **The words and marks** of the report and the map are tested. The notes and the seats' marks are compared byte for byte with plain versions, on awkward names. Tests also check that a name can't add markup, and that no seat's mark covers the middle of another.
- **The search** is compared with a plain one that tries every position on every line. Tests also check that curtains move only for a gain, and that no move of one curtain is better.
- **Evening up** is compared with a plain version, to check that it finds every pair, evens each one that has a safe way, and takes the better way.
- **Rounding in the search** is compared with whole numbers on 128,000 lines that graze a curtain. A slip could give a worse suggestion or fail the check, but couldn't make a view or a count wrong. `--plain` wouldn't show it, or any other slip in the search or in `--even`, since it shares that code.
- **The order and grouping of the notes** are compared with `--plain`'s, on generated scenes and on a house of 6,000 seats.
- **Overflow** in the test of what a curtain runs into would stop the run, so that's tried with every corner at the 500 m limits.
- **The check on the map's file** is tested. It would miss a file that another program saves there while the map is being written.

## Where things are in src/
| For | Look in |
|-|-|
| The command | main.stet, and map_file.stet for saving the map |
| The whole job, and the main claims about it | assessment.stet |
| Reading the files | reader.stet, which makes the types in scene.stet and ballet.stet, and sides.stet for points on panels |
| What a seat sees, plainly | geometry.stet and views.stet |
| The same with vector instructions, in blocks of 64 | survey.stet, sights.stet and shadows.stet |
| The notes and the counts | restrictions.stet and evening.stet |
| Choosing the curtains | curtains.stet, then dancing.stet, masking.stet for the lamps, and harm.stet for the check |
| What stops a curtain | obstacle_rule.stet for the rule, and obstacles.stet for the code |
| `--even` | pairs.stet and mirroring.stet |
| The report and the map | report.stet and seat_map.stet |

A module's tests are beside it, and its longer proofs are in src/proofs/. The command's tests are in main.tests and src/command/, and the plain_*.tests files hold the slow versions that tests compare with. NOTES.md lists the rules that must always hold, and some finer points.
