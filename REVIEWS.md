# Reviews

## 2027-01-08, at 02c6b44
### Bug 1: `hold 2 more` breaks the fabric's order once the piece around the holder has moved

    co 10
    Row 1: k5, pm mid, k5
    Row 2: p4, hold 2 on neck, p4
    Row 3: hold to end on front
    Row 4: co 2, rejoin front, p3, hold 2 more on neck, p3
    Row 5: k to end
    Band: p5, rejoin neck, bo to m, p to end [10 sts]

**Right answer:** it passes, with exit code 0. The neck lies between the front's fourth and fifth stitches, and those are the two that Row 4 adds. So one goes on each side, and `mid` stays in the middle (NOTES.md: rule 4, and "Held stitches keep their place in the fabric, between the stitches on either side"). `bo to m` then takes 2 of the 12 stitches, and leaves 10.

**What it did:** it exits with 1, and "it says 10, but the needles have 11 stitches". With the false count `[11 sts]`, it says "The two checks agree to the end" and exits with 0. Both checkers put both new stitches on the same side, so nothing warns of it. After `more`, the holder is drawn as `nnv[mid]v`, and should be `nv[mid]vn`.

Writing `rejoin front, co 2` makes the same fabric, and gets the right answer. The order also goes wrong when the front waits while a back is knitted, and is joined to the back's far edge by `k to end, rejoin front`.

### Bug 2 (minor): sizes can't be named in some alphabets

    Sizes: เล็ก (ใหญ่)
    co 4 (6)

**Right answer:** both sizes pass. These are "small" and "large" in Thai, and NOTES.md says that the letters "may be of any alphabet".

**What it did:** it exits with 2, and "can't read the sizes". So does the Hindi `Sizes: छोटा (बड़ा)`, and so does `Sizes: Bébé (Enfant)` if its accents are stored as separate characters (U+0301).

Similarly, after `co 4`, the row `hold 2 on iç, k2` passes but `hold 2 on İç, k2` can't be read, though README.md says that capitals don't matter.

### For the owner to decide
README.md or NOTES.md allows each of these, but each could hurt an editor.

1. **Should a label be able to hide knitting?** After `co 4`, each of these passes without a warning:
   - `Row 1—4: bo 2, k to end`, with an em dash. It's knitted once, though its third row would be short. `Row 1 and 3:` is knitted once too.
   - `Repeat last row 3 more times: k to end`, which repeats nothing.
   - `Row 1. bo 9: k to end`, whose `bo 9` is never checked.
   - `M only: bo 2, k to end`, under `Sizes: S (M)`. Size S knits it too.
2. **Should a marker between a holder's old and new stitches go with them?** With a marker after stitch 3, `hold 3 on neck` and a later `hold 2 more on neck` leave it on the needle. After `rejoin neck`, both checkers have it after stitch 5, and refuse `k3, sm`.
3. **Should an empty file pass?** It exits with 0 and "0 stitches made", so a script would take a failed export for a sound pattern.
4. **Should time be limited?** `Rows 1-100: (turn) x 10000` took 16 s, and a hundred times as much is allowed. Nine sizes of a 400-row blanket, with 50 cables a row written as `hold` and `rejoin`, hadn't finished after 90 s.

### What else was tried
None of this found another bug.
- 6,000 random patterns with turns, markers and growing holders, compared by their drawings with a separate model. The checkers disagreed on 297, all of which had touching markers or a marker rejoined from the other side. One differed from the model, on which side of a held marker a new stitch goes, which is a tie.
- 500 random graded patterns with ranges, Repeats and `more`, compared with each size written out.
- `more` with 0, a graded number, a `to`, brackets and capitals, a shortage and a missing holder. A neck shaped from each shoulder in turn.
- 10,000,000 stitches and one more, the largest number, range and Repeat, a holder grown 10,000 times, and slow/memory.sh.
- A pattern given twice, cut short, through a link or a pipe, with mixed line breaks, with control characters and in bad UTF-8. A report fed back in, a folder, a missing file and a full disk.
