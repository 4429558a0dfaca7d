#!/bin/sh
set -eu
# Runs the built program, $PROGRAM, on a blanket of a million stitches, then with a mistake in it,
# and then at the limits.

{
  echo 'co 2, pm a, co 996, pm b, co 2'
  for _ in $(seq 500); do
    echo 'k to m, sm, (yo, k2tog) to m, sm, k2'
    echo 'p to end'
  done
} > blanket

"$PROGRAM" blanket > out
grep -qF '1,001,000 stitches made: 1,000 on the needles, 0 on holders, 1,000,000 worked' out

echo 'Last row: bo 1001' >> blanket
code=0
"$PROGRAM" < blanket > out || code=$?
test "$code" = 1
grep -qF 'Line 1002, Last row, at "bo 1001"' out
grep -qF 'O=nn[a]nnnnn(986)nnnnn[b]nn=>' out

# A report that can't be written gives no verdict.
code=0
echo 'co 3' | "$PROGRAM" >&- 2> err || code=$?
test "$code" = 2
grep -qF 'the report was lost' err

# A pattern may go right up to each limit. Slipped, held and bound-off stitches aren't made again.
passes() {
  printf "$1" | "$PROGRAM" > out
  grep -q "^$2 stitches made" out
}

passes 'co 10000000\nsl to end\nhold to end on a, rejoin a, bo to end' 10,000,000
passes 'co 10000000\nsl4, hold 5000000 on a, sl to end\nhold 5000000 more on a, rejoin a, bo 10000000' 10,000,000
passes 'co 10002\nhold 1 on a, sl to end\nRows 1-10000: hold 1 more on a, sl to end [1 st]' 10,002
passes 'co 10000000\nhold 1 on f, hold 4000000 on a, hold 1 more on f, sl1, hold 5999996 more on a, sl1, rejoin f, sl2' 10,000,000
passes 'co 1000\nRows 1-9999: k to end' 10,000,000
passes '(co 1, turn) x 10000' 10,000
passes 'co 1\nRows 1-10000: k1' 10,001

too_large() {
  code=0
  printf "$1" | "$PROGRAM" > out 2> err || code=$?
  test "$code" = 2
  test ! -s out
  grep -qxF "stitches: line $2: a pattern may make 10,000,000 stitches at most${3-}" err
}

too_large 'co 10000000\nbo to end\nco 1' 3
too_large 'co 10\nRows 1-40: kfb to end\n' 2

# Each size has the limits to itself.
passes 'Sizes: S (M)\nco 1000 (2000)\nk to end\nRep last row 9998 (4998) more times' 10,000,000
test "$(grep -c '^10,000,000 stitches made' out)" = 2
too_large 'Sizes: S (M, L)\nco 6000000 (6000000, 10000001)\n' 2 ', and size L would make more'
