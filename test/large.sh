#!/bin/sh
# Runs the built program on a house that's larger than any ballet visits. It checks the fast survey
# against the plain one, and all cores against one, and tries stacked seats, obstacles, a refused
# floor, acts and --even at that size. The checks are listed at the end. Each makes its own files
# in a folder of its own, and one that fails is named.
set -eu
. "$(dirname "$0")/expect.sh"

# Prints 6,000 seats, 400 points, 40 lamps, 100 panels and 12 curtains.
house() {
  awk 'BEGIN {
    for (tier = 0; tier < 3; tier++) for (row = 0; row < 40; row++) for (n = 0; n < 50; n++) {
      x = (n - 24.5) * 0.53
      printf "seat,Tier %d,%d-%d,%.3f,%.3f,%.3f\n", tier, row, n,
        x, -4 - 9 * tier - 0.9 * row + x * x / 90, -0.2 + 5 * tier + 0.11 * row
    }
    for (i = 0; i < 400; i++)
      printf "point,moment %d,%.3f,%.3f,%.3f\n", i, i * 37 % 101 / 12.5 - 4, 1 + i * 53 % 97 / 12, i % 3 * 1.2 + 0.05
    for (i = 0; i < 40; i++)
      printf "lamp,lamp %d,%.3f,%.3f,%.3f\n", i, i % 2 ? 11.5 : -11.5, 3 + int(i / 2) % 5 * 2, 1 + int(i / 10)
    print "panel,stage lip,-15,0,-1,15,0,0"
    print "panel,left wall,-9,0,0,-20,0,14"
    print "panel,right wall,9,0,0,20,0,14"
    print "panel,balcony,-15,-12,3.5,15,-12,3.5,-15,-50,7.6"
    for (i = 0; i < 96; i++)
      printf "panel,post %d,%.3f,%.3f,0,%.3f,%.3f,%.3f\n", i,
        (i % 2 ? 1 : -1) * (7 + i / 20), 9 - i / 3, (i % 2 ? 1 : -1) * (7.05 + i / 20), 9.02 - i / 3, 1 + i % 5
    for (i = 0; i < 12; i++) {
      side = i % 2 ? 1 : -1
      y = 1 + int(i / 2) * 1.8
      printf "curtain,leg %d,%d,%.3f,0,%d,%.3f,12,%d,%d\n", i, side * 11, y, side * 14, y, side * 4, side * 15
    }
  }'
}

# Prints the same house in four acts, each with a cloth and its own dancers, who have the same
# names. Every other lamp and post is in just two acts.
house_in_acts() {
  house | awk -F, -v OFS=, '
    $1 == "point" { n++; print "act,Act " (n % 4 + 1); $2 = "moment " int((n - 1) / 4); print; print "act"; next }
    $1 == "lamp" || $2 ~ /^post/ { if (++m % 4 < 2) { print "act,Act " (m % 2 + 1) ",Act " (m % 3 ? 3 : 4); print; print "act"; next } }
    { print }
    END { for (act = 1; act <= 4; act++) print "act,Act " act "\npanel,cloth,-9," 9 + act ",0,9," 9 + act ",9" }
  '
}

# With a dancer in one wing and the booms nearer in the other, the search leaves the legs uneven.
lopsided_house() {
  house_in_acts | awk -F, -v OFS=, '$1 == "lamp" && $3 < 0 { $3 = -10.5 } 1'
  printf 'act,Act 2\npoint,entrance,7.5,9,1.4\n'
}

# Prints each leg in a report as NAME,LEFT,RIGHT.
legs_in() {
  sed -n 's/^   \(leg .*\):.*from x = \(.*\) to \(.*\)/\1,\2,\3/p' "$1"
}

count_uneven_pairs() {
  legs_in "$1" | paste -d, - - | awk -F, '$2 != -$6' | wc -l
}

# Runs the program with these arguments, and saves NAME.txt and NAME.svg.
save_report_and_map() {
  name=$1
  shift
  "$PROGRAM" "$@" --map "$name.svg" > "$name.txt"
}

expect_same_report_and_map() {
  expect_same "$1.txt" "$2.txt"
  expect_same "$1.svg" "$2.svg"
}

survey_is_the_plain_one() {
  house > house.csv
  "$PROGRAM" house.csv --keep-curtains > fast.txt
  "$PROGRAM" house.csv --keep-curtains --plain > plain.txt
  expect_same fast.txt plain.txt
  expect_text fast.txt 'Hidden by stage lip'
  expect_text fast.txt 'Lamps in sight'
}

adjusted_legs_hide_every_lamp() {
  house > house.csv
  save_report_and_map fast house.csv
  save_report_and_map plain house.csv --plain
  expect_same_report_and_map fast plain
  expect_line fast.txt '^See a lamp  *1551  *0$'
  expect_equal 'seats on the map' "$(grep -c '<title>Tier ' fast.svg)" 6000
}

# The cores share the search and the writing. On the short tracks, the legs can't all get out of
# the dancers' way.
one_core_gives_the_same() {
  house > long.csv
  awk -F, -v OFS=, '$1 == "curtain" { s = $3 < 0 ? -1 : 1; $3 = s * 3; $6 = s * 6; $9 = s * 2; $10 = s * 7 } 1' \
    long.csv > short.csv
  for tracks in long short; do
    save_report_and_map $tracks $tracks.csv --step 0.01
    (export STET_CORES=1; save_report_and_map $tracks-one-core $tracks.csv --step 0.01)
    expect_same_report_and_map $tracks $tracks-one-core
  done
  expect_text short.txt 'Hidden by leg'
}

seats_at_one_place_get_a_frame_each() {
  house | awk -F, -v OFS=, '$1 == "seat" { $4 = 0; $5 = -9; $6 = 1 } 1' > stacked.csv
  expect_exit 0 timeout 20 "$PROGRAM" stacked.csv --map map.svg
  expect_equal 'frames on the map' "$(grep -c '<rect class="section"' map.svg)" 6000
}

# A wall runs upstage in each wing, so no leg gets farther in than 10 m, even by the finest step.
legs_stop_at_the_walls() {
  house > house.csv
  printf 'panel,left wing,-10,0,0,-10,12,2\npanel,right wing,10,0,0,10,12,2\n' > wings.csv
  "$PROGRAM" house.csv wings.csv --step 0.001 > report.txt
  expect_line report.txt 'slide 1 m left, to hang from x = 10 to 13$'
  expect_equal 'legs behind the walls' \
    "$(legs_in report.txt | awk -F, '$2 >= 10 || $3 <= -10' | wc -l)" 12
}

# The front rows are below the stage.
feet_on_a_floor_are_refused() {
  house > house.csv
  printf 'panel,floor,-15,0,0.05,15,0,0.05,-15,12,0.05\n' > floor.csv
  expect_exit 1 "$PROGRAM" house.csv floor.csv --map map.svg
  [ ! -s out ] || fail 'expected no report'
  [ ! -e map.svg ] || fail 'expected no map'
  expect_text err '"moment 0" lies on the panel "floor"'
}

evening_is_the_plain_one_on_any_cores() {
  house_in_acts > acts.csv
  save_report_and_map fast acts.csv
  save_report_and_map plain acts.csv --plain
  (export STET_CORES=1; save_report_and_map one-core acts.csv)
  expect_same_report_and_map fast plain
  expect_same_report_and_map fast one-core
  expect_line fast.txt '^   Act 4: Hidden by stage lip'
}

one_act_agrees_with_the_evening() {
  house_in_acts > acts.csv
  "$PROGRAM" acts.csv > evening.txt
  "$PROGRAM" acts.csv --act 'Act 3' > act.txt
  expect_equal "the act's clear seats" "$(awk '$1 == "Clear" { print $2, $3 }' act.txt)" \
    "$(awk '/^Act 3 / { print $3, $4 }' evening.txt)"
  expect_equal "the act's curtains" "$(grep '^   leg' act.txt)" "$(grep '^   leg' evening.txt)"
}

every_pair_is_evened() {
  lopsided_house > house.csv
  "$PROGRAM" house.csv > uneven.txt
  save_report_and_map fast house.csv --even
  save_report_and_map plain house.csv --even --plain
  expect_same_report_and_map fast plain
  expect_equal 'uneven pairs after the search' "$(count_uneven_pairs uneven.txt)" 5
  expect_equal 'uneven pairs with --even' "$(count_uneven_pairs fast.txt)" 0
}

# Its counts and its notes are those of a house whose legs already hang there.
evened_report_is_of_the_evened_legs() {
  lopsided_house > house.csv
  "$PROGRAM" house.csv --even > evened.txt
  legs_in evened.txt > legs.csv
  awk -F, -v OFS=, '
    NR == FNR { from[$1] = $2; to[$1] = $3; next }
    $1 == "curtain" { $3 = from[$2]; $6 = to[$2] } 1
  ' legs.csv house.csv > rehung.csv
  "$PROGRAM" rehung.csv --keep-curtains > rehung.txt
  for report in evened rehung; do
    awk '/^(Clear  |Lose|See|Act)/ { print $NF } /^1\. /, 0' $report.txt > $report.facts
  done
  expect_same evened.facts rehung.facts
}

# A check isn't followed by ||, which would turn off `set -e` inside it.
trap '[ $? = 0 ] || echo "this check failed: $check" >&2' EXIT
for check in \
  survey_is_the_plain_one \
  adjusted_legs_hide_every_lamp \
  one_core_gives_the_same \
  seats_at_one_place_get_a_frame_each \
  legs_stop_at_the_walls \
  feet_on_a_floor_are_refused \
  evening_is_the_plain_one_on_any_cores \
  one_act_agrees_with_the_evening \
  every_pair_is_evened \
  evened_report_is_of_the_evened_legs
do
  mkdir $check
  (cd $check; $check)
done
