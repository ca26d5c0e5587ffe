#!/bin/bash
# Sends the outputs to files, links, pipes and devices, which the simulated machine doesn't all have.
set -euo pipefail
echo GRID,1,,0.,0.,0. > point.bdf
"$PROGRAM" point.bdf --out deck --map map

# A shell's pipes have no name in any folder.
shell_pipes() {
  "$PROGRAM" point.bdf --out >(gzip > out.gz) --map map.csv
  wait $!
  gunzip < out.gz | cmp - deck

  "$PROGRAM" point.bdf --out out.bdf --map >(gzip > map.gz)
  wait $!
  gunzip < map.gz | cmp - map

  "$PROGRAM" point.bdf --out /dev/fd/1 --map map.csv | cat > printed
  printf 'BEGIN BULK\n$\n$ ---- point ----\nGRID    1               0.      0.      0.\nENDDATA\n' |
    cmp - printed
}

# Descriptors 1, 3 and 4 are pipes, and 5 is the same pipe as 3.
run_with_streams() {
  rm -f file from_*
  timeout 60 cat fifo > from_fifo &
  {
    { { "$PROGRAM" "$@" 5>&3 | cat > from_1; } 3>&1 | cat > from_3; } 4>&1 | cat > from_4
  } 6> fifo && code=0 || code=$?
  wait $!
}

# Each output gets its own bytes, unless they're one place.
every_pair_of_streams() {
  mkfifo fifo
  ln -s /dev/fd/3 link

  # Each is a name, and the file in which what's written to it ends up.
  places="file:file fifo:from_fifo /dev/fd/1:from_1 /dev/fd/3:from_3 /dev/fd/4:from_4
    /dev/fd/5:from_3 /proc/self/fd/4:from_4 link:from_3"

  for out in $places; do
    for map in $places; do
      echo "--out ${out%:*} --map ${map%:*}"
      run_with_streams point.bdf --out "${out%:*}" --map "${map%:*}" 2> messages
      cat messages
      if [ "${out#*:}" = "${map#*:}" ]; then
        test $code = 2
        grep -q 'are the same file' messages
        test ! -s "${out#*:}"
      else
        test $code = 0
        cmp "${out#*:}" deck
        cmp "${map#*:}" map
      fi
    done
  done
}

pipe_that_is_an_input() {
  for outputs in "--out /dev/fd/3 --map file" "--out file --map /dev/fd/3"; do
    "$PROGRAM" /dev/fd/0 $outputs < <(cat point.bdf) 3<&0 2> messages && code=0 || code=$?
    test $code = 2
    grep -q 'is an input' messages
  done
}

# A run succeeds, with both files, unless they're one file.
every_pair_of_links() {
  mkdir folder
  ln -s folder folder_link
  ln -s folder/file link
  ln -s link link_to_link
  ln -s ../folder_link/file folder/back
  names="folder/file folder_link/file link link_to_link folder/back other"

  for exists in no yes; do
    for out in $names; do
      for map in $names; do
        echo "--out $out --map $map, where the file exists: $exists"
        rm -f folder/file other
        if [ $exists = yes ]; then echo old > folder/file; fi

        if "$PROGRAM" point.bdf --out $out --map $map; then
          grep -q '^GRID' $out
          grep -q '^point,point,1,1,kept' $map
        else
          if [ $out = other ] || [ $map = other ]; then test $out = $map; fi
          if [ $exists = yes ]; then test "$(cat folder/file)" = old; fi
        fi
      done
    done
  done
}

# Such a link doesn't let the deck quietly take the map's place.
link_to_a_new_file() {
  ln -s both.csv link.bdf
  "$PROGRAM" point.bdf --out link.bdf --map both.csv && code=0 || code=$?
  test $code = 3
}

# A deck that can't be printed gets no map.
full_device() {
  if [ ! -w /dev/full ]; then return; fi

  "$PROGRAM" point.bdf --out /dev/stdout --map unprinted.csv > /dev/full && code=0 || code=$?
  test $code = 3
  test ! -e unprinted.csv
}

# Each check has a folder of its own, with the input and what a plain run wrote.
for check in shell_pipes every_pair_of_streams pipe_that_is_an_input every_pair_of_links \
    link_to_a_new_file full_device; do
  echo "$check"
  mkdir "$check"
  cp point.bdf deck map "$check"
  (cd "$check"; "$check")
done
