#!/bin/sh
set -eu
# Measures the peak memory of the built program for each stitch made, which NOTES.md limits.
# It needs GNU time, and the gate doesn't run it: PROGRAM=out/stitches slow/memory.sh

stitches=10000000
limit=50
log=$(mktemp)
trap 'rm "$log"' EXIT

# After the cast-on these make no stitches, so nothing dilutes what moving or drawing them costs.
# There are two sizes, which should take no more than one does.
for rows in \
  '' \
  'sl to end\nbo to end' \
  'sl to end, k1' \
  'sl to end\nhold to end on a, k1' \
  'sl to end\nhold to end on a\nrejoin a, sl to end, k1' \
  "sl to end\nhold 1 on a, hold $((stitches - 1)) more on a, k1" \
  'sl1, hold to end on a\nhold 1 more on a, turn, k1' \
  "hold 1 on f, hold 9 on a, hold 1 more on f, hold $((stitches - 12)) more on a, sl1, rejoin f, k9" \
  'sl to last 1, turn\nhold to end on a, turn, k2'
do
  code=0
  printf "Sizes: S (M)\nco $stitches\n$rows\n" | /usr/bin/time -o "$log" -f %M "$PROGRAM" > /dev/null || code=$?
  case "$rows" in *', k'?) test "$code" = 1 ;; *) test "$code" = 0 ;; esac
  bytes=$(($(tail -n 1 "$log") * 1024 / stitches))
  printf '%s bytes a stitch: %s\n' "$bytes" "$rows"
  test "$bytes" -le "$limit"
done
