#!/bin/bash
# Sends the outputs to the pipes that a shell makes, which have no name in any folder.
set -euo pipefail
echo GRID,1,,0.,0.,0. > a.bdf
"$PROGRAM" a.bdf --out deck --map map

"$PROGRAM" a.bdf --out >(gzip > out.gz) --map map.csv
wait $!
gunzip < out.gz | cmp - deck

"$PROGRAM" a.bdf --out out.bdf --map >(gzip > map.gz)
wait $!
gunzip < map.gz | cmp - map

"$PROGRAM" a.bdf --out /dev/fd/1 --map map.csv | cat > printed
printf 'BEGIN BULK\n$\n$ ---- a ----\nGRID    1               0.      0.      0.\nENDDATA\n' | cmp - printed
