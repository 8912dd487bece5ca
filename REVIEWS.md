# Reviews

## 2027-01-09, after `--even`
**No bug found.**

### What was tried
- About 32,000 generated scenes, against a separate model in exact arithmetic. It checked the counts, every note, the map's marks and words, the tracks, what's in a curtain's way, that no seat loses a point, that no move of one curtain is better, and each choice of `--even`, also with `--act` and `--plain`. The scenes had grazing lines, ties, awkward names, slanted and doubled curtains, and corners at the 500 m limits. About 200 had over 1,000 seats, over 1,000 points, over 100 panels or over 65,000 positions on a track. There was no difference and no panic.
- Large inputs, with and without `--even`: 100,000 seats took 3 s, 100 curtains that can't get clear of the dancing 8 s, and 30 acts with 16 such curtains 11 s. 50,000 points, 6,000 panels, 2,000 lamps and 1,000 m tracks at `--step 0.001` each took under 1 s.
- Odd quoting, text and numbers; a file given twice, cut short or piped in; a map that's a link to an input; six runs writing one map; and a write that fails partway, which left the old map as it was.

### For the owner to decide
README.md or NOTES.md allows each of these, but each could hurt a user. The worst come first. Where no seat is given, begin the file with `seat,Stalls,A1,0,-8,1`.

1. **Should `--even` hide a dancer again to even a pair?** If only one way is safe, it's taken whatever it costs, and the report doesn't show the cost. Here the search opens the right leg by 1.05 m, and the seat is clear. The left leg's track is too short to match that, so `--even` closes the right one again, and no seat sees the entrance.

       point,entrance,6,4,1.4
       curtain,left,-4,2,0,-8,2,8,-2,-8
       curtain,right,4,2,0,8,2,8,2,12

2. **Should `--map` refuse to replace a file that isn't a map?** If the map's name is forgotten, as in `sightlines --map scenery.csv examples/swan-lake.csv examples/opera-house.csv`, scenery.csv is overwritten with no warning. The report then leaves that scenery out. With `panel,tree,-1,1,0,1,1,6` in the file, it gave 354 clear seats, and not 33.

3. **Should a misspelled act be caught?** If any point is under no heading, as in the example ballet, a slip in a heading makes a new act. Here the willow hides the entrance, but the seat is marked clear. The only sign is an extra row in the table of acts, which `--act Lake` leaves out. A no-break space after the name makes a new act too, and its row looks just like the real one.

       point,lift,0,5,2.9
       act,Lake
       point,entrance,3,6,1
       act,lake
       panel,willow,2,4,0,3,4,2

4. **Should a point on a panel be refused when all the seats are behind it?** If every eye is below the stage, as in a file of just the front stalls, a foot at height 0 is seen through the floor and the seat is marked clear. At height 0.001 it's hidden. Likewise, a lamp on the back of a flat is reported as in sight.

       seat,Stalls,A1,0,-8,-0.3
       point,foot,0,4,0
       panel,floor,-7,0,0,7,0,0,-7,10,0

5. **Should the report say when a curtain already runs into something?** This one overlaps the wall by a millimeter, so the crew is told to slide it 1.85 m through the wall. With the wall at x = 8, it's left where it hangs.

       point,entrance,7,4,1.4
       panel,wall,7.999,0,0,7.999,10,9
       curtain,right,4,2,0,8,2,8,4,12

6. **Should curtains in one plane stop each other?** The inner one is sent right through the outer one, to hang from x = 6.85 to 8.85.

       point,lift,0,4,1.4
       lamp,a,6,5,2
       lamp,b,11.5,5,2
       curtain,inner,2,2,0,4,2,8,2,12
       curtain,outer,4.5,2,0,5.5,2,8,4.5,5.5

7. **Should the report say when `--even` leaves a pair uneven?** This is the open question in NOTES.md. Here the legs end at x = -3.45 and 4.5, with no remark. It's also silent when two legs miss being a pair by a millimeter of height.

       point,entrance,4.5,4,1.4
       lamp,boom,-4.5,5,2
       lamp,boom 2,11,5,2
       curtain,left,-4,2,0,-8,2,8,-2,-8
       curtain,right,4,2,0,8,2,8,2,12

8. **Is the search good enough where two curtains have to move together?** Here it leaves both, with a lamp in sight. With the front one from x = 3.1 and the back one from 7.4, the seat is clear. It missed a clear setting in 36 of about 18,000 such scenes.

       point,lift,0,5,2.9
       lamp,a,5,8,2
       lamp,b,8,8,2
       lamp,c,10,8,2
       curtain,front,6,2,0,8,2,8,3,8
       curtain,back,6,4,0,7,4,8,5,9

Putting the dancing before the lamps left fewer clear seats than as hung in about 1 in 200 of the generated scenes, as NOTES.md says that it may.

## 2027-01-09, a second look
**No bug found.** This looked where the review above didn't.

### What was tried
- 180 cases on the 20 theaters of bench/tour.py, with and without acts, `--even` and a fine step. The report and the map were the same on one, three and four cores. Moving everything by 470 m left the report as it was, and shuffling the seats left the counts and the curtains. Hanging the curtains as suggested gave the same notes with `--keep-curtains`. Without `--even`, a second search from there moved nothing. Six runs of a build without AVX-512 gave the same bytes too.
- About 140,000 damaged copies of the examples, with stray quotes, line ends, odd Unicode and moved rows. None caused a panic. For the 35,000 that were accepted, the map was well-formed XML, and its notes had the report's words.
- A map sent to standard output, a pipe, a folder and a full disk; a closed output; and files in Latin-1 and UTF-16. Each worked or was refused.
- README.md's times and memory, which hold for the tour. Also about 21,000 timed searches at `--step 0.001` (see 13), 2,000 acts (see 14), 5,000 seats at one spot and 20,000 sections.
- There was no browser, so the map still hasn't been seen as a picture. By the widths of DejaVu Sans, no note ran off the page in nine maps, some with names in capitals.

### For the owner to decide
As above, the worst come first, and where no seat is given, begin the file with `seat,Stalls,A1,0,-8,1`.

9. **Should a curtain stop at a foot that's at height 0?** A foot in the curtain's plane is only on its hem, so it isn't run into, and a curtain doesn't hide what's on it. Here the crew is told to hang the leg from x = 4.2 to 7.2, right on the dancer, and the seat is marked clear. With the foot at height 0.001, the leg stays where it is.

       point,foot,5,2,0
       lamp,boom,5.5,5,2
       curtain,right,7,2,0,10,2,8,3,12

10. **Should a panel whose three corners don't make a right angle be pointed out?** If a rectangle's corners are given in order around it, they make a slanted parallelogram that leaves half of it open. This flat is meant to be 4 m square, and the seat sees the point through it and is marked clear. With `-2,3,4` first, the point is hidden.

        point,lift,0,5,1
        panel,flat,-2,3,0,-2,3,4,2,3,4

    Three decimal commas in an upright panel's row are taken the same way. `panel,willow,1,5,4,0,3,5,4,2,5` is accepted, and doesn't hide `point,entrance,3,6,1`, as `panel,willow,1.5,4,0,3.5,4,2.5` does.

11. **Should an act's name that starts with `#` be refused?** A remark beside the row that ends a heading makes a new act, as a misspelling does in 3. Here the willow is left out of the Lake, and the seat is marked clear.

        act,Lake
        point,entrance,3,6,1
        act,# the rest is in every act
        point,bow,0,2,1
        panel,willow,2,4,0,3,4,2

12. **Should the map say that a section was moved?** The panels among its seats stay behind. Put the Circle's rows before the Stalls' in examples/opera-house.csv, and give it with swan-lake.csv. The pillars are then drawn in the Circle, whose seats they don't block. Stalls J7, which is right behind one, is drawn 13 m farther back, with nothing to say so.

13. **Should README.md warn that a fine `--step` can be slow?** It says that one "costs little more". With many curtains that can't get clear of a close grid of points, this took 4 s by default, 12 s at `--step 0.01` and 39 s at `--step 0.001`, or 135 s on one core. The counts differed by one seat. It isn't listed as a bug, since it has 16 curtains scattered over the stage, and was the slowest of 474 like it. About 17,000 likelier layouts of legs and sliding flats, with 1,500 seats, each took about a second or less.

        python3 bench/tour.py tmp/tour
        grep -v ^curtain tmp/tour/theater-17.csv > tmp/slow.csv
        python3 - >> tmp/slow.csv <<'END'
        import random
        r = random.Random(242)
        for i in range(2000): print(f"point,{i},{(i%200-100)*.054:.3f},{8+i//200*.1:.1f},1.5")
        for i in range(16):
            x, y, w = r.uniform(-6,4), r.uniform(1,7), r.uniform(.5,4)
            print(f"curtain,{i},{x:.2f},{y:.2f},0,{x+w:.2f},{y:.2f},8,{x-r.uniform(0,5):.2f},{x+w+r.uniform(0,5):.2f}")
        END
        tmp/sightlines tmp/slow.csv --step 0.001

14. **Will anyone make an act of each cue?** That's the way to let dancers hide each other, but each act takes about 3 MB in a house of 6,000 seats, even with just five points and five panels of its own. With `--even` and `--map`, 500 acts took 4 s and 1.6 GB, and 2,000 took 20 s and 6.3 GB.

15. **Should `--map out > out` be refused?** The map replaces the file that the report is going to, so the report is lost, and the exit code is 0.
