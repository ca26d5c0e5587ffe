#!/bin/sh
# Mates 10,000 small faces to two large ones, by turns and on either side. That only ends in time if
# the work for a mate goes by its small face. Passing over a large one each time is far too slow.
set -eu
awk 'BEGIN { print "$FACE z0 1 THRU 250000\n$FACE z1 250001 THRU 500000"
  for (i = 0; i < 500000; i++)
    printf "GRID,%d,,%d.,%d.,%d.\n", i + 1, i % 500, i / 500 % 500, i / 250000 }' > panels.bdf

# Each foot has two points on its panel, and one that finds no partner.
awk 'BEGIN { for (k = 0; k < 10000; k++) {
  printf "$FACE f%d %d THRU %d\n", k, 3 * k + 1, 3 * k + 3
  for (i = 0; i < 3; i++)
    printf "GRID,%d,,%.1f,%d.,%d.\n", 3 * k + i + 1, k % 100 * 5 + i / 2, k / 20, k % 2
} }' > feet.bdf

mates=$(awk 'BEGIN { for (k = 0; k < 10000; k++)
  print "--mate", k % 4 < 2 ? "feet:f" k "=panels:z" k % 2 : "panels:z" k % 2 "=feet:f" k }')
timeout 30 "$PROGRAM" panels.bdf feet.bdf $mates --out all.bdf --map all.csv 2> messages

test "$(grep -c ',joined,' all.csv)" = 20000
test "$(grep -c 'joined 2 pairs' messages)" = 10000
test "$(grep -c 'has no partner' messages)" = 20000
