#!/bin/sh
# Mates 150 decks of one point to a panel of 490,000, with the panel on either side of each mate.
set -eu
awk 'BEGIN { print "$FACE top 1 THRU 490000"
  for (i = 0; i < 490000; i++) printf "GRID,%d,,%d.,%d.,0.\n", i + 1, i % 700, i / 700 }' > deck.bdf
for k in $(seq 150); do printf '$FACE foot 1\nGRID,1,,%d.,0.,0.\n' "$k" > "box$k.bdf"; done

# Each run should take a few seconds.
timeout 30 "$PROGRAM" deck.bdf box*.bdf --out right.bdf --map right.csv \
  $(seq -f '--mate box%g:foot=deck:top' 150) 2> right.log
timeout 30 "$PROGRAM" deck.bdf box*.bdf --out left.bdf --map left.csv \
  $(seq -f '--mate deck:top=box%g:foot' 150) 2> left.log

cmp left.bdf right.bdf
cmp left.csv right.csv
test "$(grep -c ',joined,' left.csv)" = 150
grep -qx 'box150,point,1,151,joined,deck,151' left.csv
for log in left.log right.log; do
  test "$(grep -c 'deck:top has no partner there for points .* and 489,*989 more$' $log)" = 150
done
