#!/bin/sh
# Names the outputs in every pair of ways. A run succeeds, with both files, unless they're one file.
set -eu
echo GRID,1 > point.bdf
mkdir folder
ln -s folder folder_link
ln -s folder/file link
ln -s link link_to_link
ln -s ../folder_link/file folder/back
names="folder/file folder_link/file link link_to_link folder/back other"

for exists in no yes; do
  for out in $names; do
    for map in $names; do
      echo "--out $out --map $map, where the file exists: $exists"
      rm -f folder/file other
      if [ $exists = yes ]; then echo old > folder/file; fi

      if "$PROGRAM" point.bdf --out $out --map $map; then
        grep -q '^GRID' $out
        grep -q '^point,point,1,1,kept' $map
      else
        if [ $out = other ] || [ $map = other ]; then test $out = $map; fi
        if [ $exists = yes ]; then test "$(cat folder/file)" = old; fi
      fi
    done
  done
done
