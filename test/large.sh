#!/bin/sh
# Runs a house larger than any ballet visits: 6,000 seats, 400 points, 40 lamps, 100 panels and 12
# curtains. The fast survey has to print just what the plain one does.
set -eu

awk 'BEGIN {
  for (tier = 0; tier < 3; tier++) for (row = 0; row < 40; row++) for (n = 0; n < 50; n++) {
    x = (n - 24.5) * 0.53
    printf "seat,Tier %d,%d-%d,%.3f,%.3f,%.3f\n", tier, row, n,
      x, -4 - 9 * tier - 0.9 * row + x * x / 90, -0.2 + 5 * tier + 0.11 * row
  }
  for (i = 0; i < 400; i++)
    printf "point,moment %d,%.3f,%.3f,%.3f\n", i, i * 37 % 101 / 12.5 - 4, 1 + i * 53 % 97 / 12, i % 3 * 1.2 + 0.05
  for (i = 0; i < 40; i++)
    printf "lamp,lamp %d,%.3f,%.3f,%.3f\n", i, i % 2 ? 11.5 : -11.5, 3 + int(i / 2) % 5 * 2, 1 + int(i / 10)
  print "panel,stage lip,-15,0,-1,15,0,0"
  print "panel,left wall,-9,0,0,-20,0,14"
  print "panel,right wall,9,0,0,20,0,14"
  print "panel,balcony,-15,-12,3.5,15,-12,3.5,-15,-50,7.6"
  for (i = 0; i < 96; i++)
    printf "panel,post %d,%.3f,%.3f,0,%.3f,%.3f,%.3f\n", i,
      (i % 2 ? 1 : -1) * (7 + i / 20), 9 - i / 3, (i % 2 ? 1 : -1) * (7.05 + i / 20), 9.02 - i / 3, 1 + i % 5
  for (i = 0; i < 12; i++) {
    side = i % 2 ? 1 : -1
    y = 1 + int(i / 2) * 1.8
    printf "curtain,leg %d,%d,%.3f,0,%d,%.3f,12,%d,%d\n", i, side * 11, y, side * 14, y, side * 4, side * 15
  }
}' > house.csv

"$PROGRAM" house.csv --keep-curtains > fast
"$PROGRAM" house.csv --keep-curtains --plain > plain
cmp fast plain
grep -q 'Hidden by stage lip' fast
grep -q 'Lamps in sight' fast

# Once the legs are adjusted, no seat in this house sees a lamp.
"$PROGRAM" house.csv --map map.svg > fast
"$PROGRAM" house.csv --map plain.svg --plain > plain
cmp fast plain
cmp map.svg plain.svg
grep -q '^See a lamp  *1551  *0$' fast
[ "$(grep -c '<title>Tier ' map.svg)" = 6000 ]

# The cores share the search and the writing, and that changes nothing. On these short tracks, the
# legs can't all get out of the dancers' way.
awk -F, -v OFS=, '$1 == "curtain" { s = $3 < 0 ? -1 : 1; $3 = s * 3; $6 = s * 6; $9 = s * 2; $10 = s * 7 } 1' \
  house.csv > short.csv
for file in house.csv short.csv; do
  "$PROGRAM" $file --step 0.01 --map map.svg > fast
  STET_CORES=1 "$PROGRAM" $file --step 0.01 --map alone.svg > alone
  cmp fast alone
  cmp map.svg alone.svg
done
grep -q 'Hidden by leg' fast

# If every seat is given the same place, each has a frame of its own on the map.
awk -F, -v OFS=, '$1 == "seat" { $4 = 0; $5 = -9; $6 = 1 } 1' house.csv > stacked.csv
timeout 20 "$PROGRAM" stacked.csv --map map.svg > fast
[ "$(grep -c '<rect class="section"' map.svg)" = 6000 ]

# A wall runs upstage in each wing, so no leg gets farther in than 10 m, even by the finest step.
printf 'panel,left wing,-10,0,0,-10,12,2\npanel,right wing,10,0,0,10,12,2\n' > wings.csv
"$PROGRAM" house.csv wings.csv --step 0.001 > fast
grep -q 'slide 1 m left, to hang from x = 10 to 13$' fast
sed -n 's/.*from x = \(.*\) to \(.*\)/\1 \2/p' fast > edges
[ "$(awk '$1 >= 10 || $2 <= -10' edges | wc -l)" = 12 ]

# The front rows are below the stage, so the feet can't be put right on a floor.
printf 'panel,floor,-15,0,0.05,15,0,0.05,-15,12,0.05\n' > floor.csv
code=0
"$PROGRAM" house.csv floor.csv --map refused.svg > fast 2> err || code=$?
[ "$code" = 1 ]
[ ! -s fast ]
[ ! -e refused.svg ]
grep -q '"moment 0" lies on the panel "floor"' err

# The same house in four acts, each with a cloth and its own dancers, who have the same names. Every
# other lamp and post is in just two acts.
awk -F, -v OFS=, '
  $1 == "point" { n++; print "act,Act " (n % 4 + 1); $2 = "moment " int((n - 1) / 4); print; print "act"; next }
  $1 == "lamp" || $2 ~ /^post/ { if (++m % 4 < 2) { print "act,Act " (m % 2 + 1) ",Act " (m % 3 ? 3 : 4); print; print "act"; next } }
  { print }
  END { for (act = 1; act <= 4; act++) print "act,Act " act "\npanel,cloth,-9," 9 + act ",0,9," 9 + act ",9" }
' house.csv > acts.csv
"$PROGRAM" acts.csv --map map.svg > fast
"$PROGRAM" acts.csv --map plain.svg --plain > plain
STET_CORES=1 "$PROGRAM" acts.csv --map alone.svg > alone
for other in plain alone; do
  cmp fast $other
  cmp map.svg $other.svg
done
grep -q '^   Act 4: Hidden by stage lip' fast

# One act's report has that act's row of the evening's, and the evening's curtains.
"$PROGRAM" acts.csv --act 'Act 3' > one
[ "$(awk '$1 == "Clear" { print $2, $3 }' one)" = "$(awk '/^Act 3 / { print $3, $4 }' fast)" ]
[ "$(grep '^   leg' one)" = "$(grep '^   leg' fast)" ]

# With a dancer in one wing and the booms nearer in the other, the search leaves the legs uneven.
{
  awk -F, -v OFS=, '$1 == "lamp" && $3 < 0 { $3 = -10.5 } 1' acts.csv
  printf 'act,Act 2\npoint,entrance,7.5,9,1.4\n'
} > lopsided.csv
count_uneven() {
  sed -n 's/^   leg .*from x = \(.*\) to \(.*\)/\1 \2/p' "$1" | paste - - | awk '$1 != -$4' | wc -l
}

"$PROGRAM" lopsided.csv > uneven
"$PROGRAM" lopsided.csv --even --map map.svg > fast
"$PROGRAM" lopsided.csv --even --map plain.svg --plain > plain
cmp fast plain
cmp map.svg plain.svg
[ "$(count_uneven uneven)" = 5 ]
[ "$(count_uneven fast)" = 0 ]

# The evened report has the counts and the notes of a house whose legs already hang there.
sed -n 's/^   \(leg .*\):.*from x = \(.*\) to \(.*\)/\1,\2,\3/p' fast > edges
awk -F, -v OFS=, '
  NR == FNR { from[$1] = $2; to[$1] = $3; next }
  $1 == "curtain" { $3 = from[$2]; $6 = to[$2] } 1
' edges lopsided.csv > rehung.csv
"$PROGRAM" rehung.csv --keep-curtains > kept
for report in fast kept; do
  awk '/^(Clear  |Lose|See|Act)/ { print $NF } /^1\. /, 0' $report > $report.facts
done
cmp fast.facts kept.facts
