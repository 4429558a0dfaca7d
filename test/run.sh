#!/bin/sh
set -eu
# Runs the built program, $PROGRAM, on a blanket of a million stitches, and then with a mistake in it.

{
  echo 'co 2, pm a, co 996, pm b, co 2'
  for _ in $(seq 500); do
    echo 'k to m, sm, (yo, k2tog) to m, sm, k2'
    echo 'p to end'
  done
} > blanket

"$PROGRAM" blanket > out
grep -qF '1,001,000 stitches made: 1,000 on the needles, 0 on holders, 1,000,000 worked' out

echo 'Last row: bo 1001' >> blanket
code=0
"$PROGRAM" < blanket > out || code=$?
test "$code" = 1
grep -qF 'Line 1002, Last row, at "bo 1001"' out
grep -qF 'O=nn[a]nnnnn(986)nnnnn[b]nn=>' out

# A report that can't be written gives no verdict.
code=0
echo 'co 3' | "$PROGRAM" >&- 2> err || code=$?
test "$code" = 2
grep -qF 'the report was lost' err
