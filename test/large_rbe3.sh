#!/bin/sh
# Hangs a tank on every point of a plate with one RBE3, and a box on each point with one of its own.
# Every point is joined to another deck's, which numbers them the other way around.
set -eu
count=${COUNT:-40000}

awk -v n="$count" 'BEGIN {
  print "$FACE all 1 THRU " n
  for (i = 1; i <= n; i++) printf "GRID,%d,,%d.,%d.\n", n + 1 - i, i % 500, int(i / 500)
  print "SPC1,1,3,1,THRU," n
}' > plate.bdf

awk -v n="$count" 'BEGIN {
  print "$FACE all 1 THRU " n
  for (i = 1; i <= n; i++) printf "GRID,%d,,%d.,%d.\n", i, i % 500, int(i / 500)
  for (i = 1; i <= n; i++) printf "GRID,%d\nRBE3,%d,,%d,123,1.,123,%d\n", n + i, i, n + i, i
  printf "GRID,%d\nRBE3,%d,,%d,3\n", 2 * n + 1, n + 1, 2 * n + 1
  for (i = 1; i <= n; i++) printf ",%d.,,123,,%d\n", i, i
  for (i = 1; i <= n; i++) printf ",%s,%d,3\n", i == 1 ? "UM" : "", i
}' > hung.bdf

"$PROGRAM" plate.bdf hung.bdf --mate plate:all=hung:all --out both.bdf --map both.csv 2> messages

awk -v n="$count" 'BEGIN {
  for (i = 1; i <= n; i++) print "RBE3", i, n + i, "123 1. 123", n + 1 - i
  print "RBE3", n + 1, 2 * n + 1, 3
  for (i = 1; i <= n; i++) print "+", i ". 123", n + 1 - i
  for (i = 1; i <= n; i++) print i == 1 ? "+ UM" : "+", n + 1 - i, 3
}' > expected
sed -n '/---- hung/,$p' both.bdf | grep '^[R+]' | tr -s ' ' | cmp - expected
tr -d , < messages | grep -q "dependent in rigid element $((count + 1)) .* $((count - 1)) more points"
