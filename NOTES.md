# Notes

## Rules that must always hold
1. No stitch is lost or counted twice. Every stitch made is in exactly one place: on a needle, on a holder, worked into another stitch or finished off. A holder gains exactly the stitches that leave the needle for it, and loses none that it had.
2. An instruction that needs more stitches than are there stops the check at that instruction, and no other is said to be short. One that a knitter could follow goes ahead, apart from those that README.md refuses on bare needles or for passing a limit.
3. Turning the work reverses the order exactly, markers included, even in the middle of a row.
4. Working stitches keeps the order of the markers, and of the stitches that it doesn't use up. Checking a printed count moves none of them.
5. Stitches come back from a holder in the order that they have in the fabric, with their markers, also after partial rows and after the piece around them has moved.
6. A marker is in exactly one place from when it's placed until `rm`, or a row's end on bare needles, removes it. Nothing else removes one.
7. A size's check stops at the first count or marker on which the two checkers differ. A pattern passes only if every size does, with no such difference and with every printed count true.
8. A row is read as just the instructions that were written, and is never passed over as a label or as part of the comment above it.
9. Each size gets the same verdict, counts and drawing as that size written out alone, row by row, with no range or Repeat.
10. No size makes more than 10,000,000 stitches. If any size can't be read or passes a limit, no size gets a report, and the limits stop no other pattern.

## Other rules
### Reading
- The whole pattern is read first, so a slip of notation, or too many repeats or rows, is reported before any mistake in the knitting. The line given is the first that any size can't read.
- A word processor's line break or page break ends a row too, but only CR and LF count toward a line's number.
- A label is refused for `Rep last` only as whole words, and for a printed count only in its square brackets. So `Prep last edge:` and `Row 3 (12 sts):` are labels.
- A number may be 0, as in `k0` for a small size, and at most 4,294,967,295.
- Singular and plural needn't fit the number, so `[1 sts]` and `2 more time` are read. `Repeat last rows`, with no number, isn't.
- Brackets that go `to end` or `to m` may hold `k4` or `k2tog x 2`, but not `k2 x 2` or another `to`.
- To a Repeat, a line is one row however many turns it has, and a cast-on line is a row too.
- A printed count can't stand on a line alone.
- Sizes are written like a graded number, and may end with a full stop. `S, M, L` can't be read.

### Names
- A name can't begin with an accent. Its letters are those that the build's Python knows, which for 3.11 is Unicode 14.
- `İç` and `iç` are the same holder or marker, but different sizes. `SS` and `ß` are the other way around.
- A holder or marker is printed as it was first spelled, in lower case and with its accents joined to their letters.

### Knitting
- Every line turns the work, even with empty needles. To rejoin from the other side, add a `turn`.
- `bo 3` uses three stitches. The loop that a knitter would be left with counts as the first stitch of the next instruction.
- Working, binding off or holding a stitch slips any markers in front of it, so `sm` is optional there. `co`, `yo` and `m1` don't.
- `to m` works nothing if a marker is already at the left needle's tip, and nor does `to end` if only the right needle has stitches. A repeat that takes no stitches, as in `yo to end`, is refused even with no distance to go.

### Held stitches
- A holder is in use from `hold`, even `hold 0`, until `rejoin`.
- A `co`, `yo` or `m1` at the very place of some held stitches stays on the side that the knitting came from, but a turn, a `hold` and a `rejoin` each go past them. A turn doesn't if it leaves stitches on the right needle alone. A decrease across that place comes after them.
- On `rejoin`, another holder's stitches that lie between the tips keep their old order with the rejoined ones.
- Held stitches that a rejoined piece takes along are no longer within any piece that it leaves behind.
- A marker stays with the stitch before it when a `hold 2 more` takes stitches from both sides of the holder's, and when a rejoin moves just part of its holder.

### Limits and costs
- The limit on stitches names the first size that passes it. In a Repeat it gives both lines, as in `line 2 (line 3, time 19)`.
- An instruction that's short, doesn't fit or starts on bare needles is refused for that, even if it's also too large. One that's too large is never begun, so a marker inside one of its decreases isn't met.
- Each stitch made takes a few dozen bytes of memory at most: 16 on a needle, and up to 48 while it's moved or drawn. Each `hold` takes some more, to keep its place in the fabric. Only one size's stitches are kept at a time.
- Each instruction recounts the needles, holders and markers, so a row that's written out stitch by stitch takes time with the square of its length.
