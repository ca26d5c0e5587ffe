#!/bin/bash
# Sends the outputs to every pair of places. Each gets its own bytes, unless they're one place.
set -euo pipefail
echo GRID,1 > point.bdf
"$PROGRAM" point.bdf --out deck --map map
mkfifo fifo
ln -s /dev/fd/3 link

# Each is a name, and the file in which what's written to it ends up.
places="file:file fifo:from_fifo /dev/fd/1:from_1 /dev/fd/3:from_3 /dev/fd/4:from_4
  /dev/fd/5:from_3 /proc/self/fd/4:from_4 link:from_3"

# Descriptors 1, 3 and 4 are pipes, and 5 is the same pipe as 3.
run() {
  rm -f file from_*
  timeout 60 cat fifo > from_fifo &
  {
    { { "$PROGRAM" "$@" 5>&3 | cat > from_1; } 3>&1 | cat > from_3; } 4>&1 | cat > from_4
  } 6> fifo && code=0 || code=$?
  wait $!
}

for out in $places; do
  for map in $places; do
    echo "--out ${out%:*} --map ${map%:*}"
    run point.bdf --out "${out%:*}" --map "${map%:*}" 2> messages
    cat messages
    if [ "${out#*:}" = "${map#*:}" ]; then
      test $code = 2
      grep -q 'are the same file' messages
      test ! -s "${out#*:}"
    else
      test $code = 0
      cmp "${out#*:}" deck
      cmp "${map#*:}" map
    fi
  done
done

echo "a pipe that's an input"
for outputs in "--out /dev/fd/3 --map file" "--out file --map /dev/fd/3"; do
  "$PROGRAM" /dev/fd/0 $outputs < <(cat point.bdf) 3<&0 2> messages && code=0 || code=$?
  test $code = 2
  grep -q 'is an input' messages
done
