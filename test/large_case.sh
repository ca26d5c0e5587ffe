#!/bin/sh
# Joins two plates at every point, with one load case. Each has a pressure on all its shells and a
# support on all its points, and the second also has a test support on the first's dependent points.
set -eu
side=${SIDE:-200}

plate() {
  awk -v n="$side" 'BEGIN {
    print "$FACE all 1 THRU " n * n
    for (i = 0; i < n * n; i++) printf "GRID,%d,,%d.,%d.\n", i + 1, i % n, int(i / n)
    for (y = 0; y < n - 1; y++) for (x = 0; x < n - 1; x++) {
      a = y * n + x + 1
      printf "CQUAD4,%d,1,%d,%d,%d,%d\n", a, a, a + 1, a + n + 1, a + n
    }
    print "PSHELL,1,1,.01\nMAT1,1,7.+10\nGRAV,1,,1.62,0.,0.,-1."
    print "PLOAD4,1,1,5.,,,,THRU,99999999\nSPC1,1,345,1,THRU," n * n
  }'
}

points=$((side * side))
{ plate; echo "GRID,$((points + 1))"; echo "RBE2,$points,$((points + 1)),12,1,THRU,$points"; } > a.bdf
{ plate; echo "SPC1,9,123456,1,THRU,$points"; } > b.bdf
"$PROGRAM" a.bdf b.bdf --mate a:all=b:all --load a:1=b:1 --constraint a:1=b:1 \
  --out both.bdf --map both.csv 2> messages

awk '/^CQUAD4/ { print 1, $2 }' both.bdf > shells
test "$(wc -l < shells)" -eq $((2 * (side - 1) * (side - 1)))
awk '/^PLOAD4/ { print $2, $3 }' both.bdf | cmp - shells
test "$(grep -c '^GRAV' both.bdf)" = 1
test "$(grep -c dependent messages)" = 1
tr -d , < messages | grep -q "at $((points - 1)) more points"
