#!/bin/sh
# Joins the lander in examples/ with the built program, and compares what it writes and prints.
# README.md shows the same run.
set -eu
here=$(dirname "$0")
decks=$here/../examples

"$PROGRAM" "$decks/deck.bdf" "$decks/legs.bdf" "$decks/tanks.bdf" \
  --mate deck:corners=legs:tops --mate deck:middle=tanks:mount \
  --load deck:1=legs:2 --load deck:1=tanks:1 --load deck:2=legs:7 --constraint deck:1=legs:1 \
  --out lander.bdf --map lander.csv 2> lander.txt
diff "$here/lander.bdf" lander.bdf
diff "$here/lander.csv" lander.csv
diff "$here/lander.txt" lander.txt

# A joined deck has no collisions left, so its cards come through another run unchanged.
"$PROGRAM" lander.bdf --out /dev/stdout --map again.csv | grep -v '^\$' > again.bdf
grep -v '^\$' lander.bdf | diff - again.bdf
test "$(grep -c ',kept,' again.csv)" = "$(grep -c -e ',kept,' -e ',renumbered,' lander.csv)"
