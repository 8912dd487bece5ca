#!/bin/sh
# Compares the real vector instructions with the plain version where rounding matters most. Every
# place is on a coarse grid or a millimeter off it, so a great many lines graze a panel's rim.
set -eu

for spacing in 0.003 3.331 166.665; do
  awk -v spacing=$spacing '
    function below(n) { seed = seed * 16807 % 2147483647; return seed % n }
    function coordinate(cell) { return sprintf(",%.3f", cell * spacing + (below(4) ? 0 : 0.001)) }
    function place(y) { return coordinate(below(7) - 3) coordinate(y) coordinate(below(7) - 3) }
    BEGIN {
      seed = 1
      for (i = 0; i < 2000; i++) print "seat,Stalls," i place(below(7) - 3)
      for (i = 0; i < 50; i++) print "point," i place(below(7) - 3) "\nlamp," i place(below(7) - 3)
      for (i = 0; i < 6; i++) print "panel," i place(i - 3) coordinate(-3) coordinate(3) coordinate(3) coordinate(3) coordinate(3) coordinate(below(6) - 3)
    }' > grid.csv

  "$PROGRAM" grid.csv > fast
  "$PROGRAM" grid.csv --plain > plain
  cmp fast plain
  grep -q 'Hidden by' fast
  grep -q 'Lamps in sight' fast
done
