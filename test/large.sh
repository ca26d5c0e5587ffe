#!/bin/sh
# Joins two blocks of bricks face to face. Every number of theirs collides, and each has a layer of
# points that's within the tolerance of the other's, but isn't on its face.
set -eu
side=${SIDE:-300}

# Prints a block whose face is at z = 0, and whose other layer is at the z that's given.
block() {
  awk -v n="$side" -v z="$1" 'BEGIN {
    layer = n * n
    print "$FACE joint 1 THRU " layer
    for (i = 0; i < 2 * layer; i++)
      printf "GRID    %8d        %7d.%7d.%8s\n", i + 1, i % n, int(i % layer / n), i < layer ? "0." : z
    for (y = 0; y < n - 1; y++) for (x = 0; x < n - 1; x++) {
      a = y * n + x + 1; b = a + layer
      printf "CHEXA   %8d       1%8d%8d%8d%8d%8d%8d\n", a, a, a + 1, a + n + 1, a + n, b, b + 1
      printf "        %8d%8d\n", b + n + 1, b + n
    }
    print "PSOLID         1       1"
    print "MAT1           1   7.+10"
  }'
}

# Prints the coordinates of each brick's corners, by following its references.
corners() {
  awk 'function field(i) { return substr($0, 8 * i + 1, 8) + 0 }
    /^GRID/ { place[field(1)] = field(3) " " field(4) " " field(5) }
    /^CHEXA/ { for (i = 3; i <= 8; i++) print place[field(i)] }
    /^[+ ]/ { print place[field(1)]; print place[field(2)] }' "$1"
}

block .00001 > upper.bdf
block -.00001 > lower.bdf
"$PROGRAM" upper.bdf lower.bdf --mate upper:joint=lower:joint --out both.bdf --map both.csv

test "$(grep -c ',joined,' both.csv)" = $((side * side))
test "$(grep -c '^GRID' both.bdf)" = $((3 * side * side))
{ corners upper.bdf; corners lower.bdf; } > expected
corners both.bdf | cmp - expected
