#!/bin/sh
set -eu
# Checks the size of a store with many small lines, on the built program.

expect_size_under() {
  size=$(wc -c < lots/pages)
  [ "$size" -lt "$1" ] || { echo "the store takes $size bytes"; exit 1; }
}

printf '0 0\n40 0\n40 30\n0 30\n0 0\n' > lot.txt
for i in $(seq 5000); do
  "$PROGRAM" import lots "lot $i" lot.txt
  [ $((i % 500)) != 0 ] || expect_size_under $((i * 4000))
done

"$PROGRAM" view lots 'lot 2500' | diff lot.txt -
"$PROGRAM" check lots
