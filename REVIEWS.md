# Reviews
Bugs 1 to 3 below have since been fixed, and the owner has settled questions 1 to 6. README.md says what holds today.

## 2027-01-08, at 02c6b44
### Bug 1: `hold 2 more` breaks the fabric's order once the piece around the holder has moved

    co 10
    Row 1: k5, pm mid, k5
    Row 2: p4, hold 2 on neck, p4
    Row 3: hold to end on front
    Row 4: co 2, rejoin front, p3, hold 2 more on neck, p3
    Row 5: k to end
    Band: p5, rejoin neck, bo to m, p to end [10 sts]

**Right answer:** it passes, with exit code 0. The neck lies between the front's fourth and fifth stitches, and those are the two that Row 4 adds. So one goes on each side, and `mid` stays in the middle (NOTES.md: rule 4, and "Held stitches keep their place in the fabric, between the stitches on either side"). `bo to m` then takes 2 of the 12 stitches, and leaves 10.

**What it did:** it exits with 1, and "it says 10, but the needles have 11 stitches". With the false count `[11 sts]`, it says "The two checks agree to the end" and exits with 0. Both checkers put both new stitches on the same side, so nothing warns of it. After `more`, the holder is drawn as `nnv[mid]v`, and should be `nv[mid]vn`.

Writing `rejoin front, co 2` makes the same fabric, and gets the right answer. The order also goes wrong when the front waits while a back is knitted, and is joined to the back's far edge by `k to end, rejoin front`.

### Bug 2 (minor): sizes can't be named in some alphabets

    Sizes: เล็ก (ใหญ่)
    co 4 (6)

**Right answer:** both sizes pass. These are "small" and "large" in Thai, and NOTES.md says that the letters "may be of any alphabet".

**What it did:** it exits with 2, and "can't read the sizes". So does the Hindi `Sizes: छोटा (बड़ा)`, and so does `Sizes: Bébé (Enfant)` if its accents are stored as separate characters (U+0301).

Similarly, after `co 4`, the row `hold 2 on iç, k2` passes but `hold 2 on İç, k2` can't be read, though README.md says that capitals don't matter.

### For the owner to decide
README.md or NOTES.md allows each of these, but each could hurt an editor.

1. **Should a label be able to hide knitting?** After `co 4`, each of these passes without a warning:
   - `Row 1—4: bo 2, k to end`, with an em dash. It's knitted once, though its third row would be short. `Row 1 and 3:` is knitted once too.
   - `Repeat last row 3 more times: k to end`, which repeats nothing.
   - `Row 1. bo 9: k to end`, whose `bo 9` is never checked.
   - `M only: bo 2, k to end`, under `Sizes: S (M)`. Size S knits it too.
2. **Should a marker between a holder's old and new stitches go with them?** With a marker after stitch 3, `hold 3 on neck` and a later `hold 2 more on neck` leave it on the needle. After `rejoin neck`, both checkers have it after stitch 5, and refuse `k3, sm`.
3. **Should an empty file pass?** It exits with 0 and "0 stitches made", so a script would take a failed export for a sound pattern.
4. **Should time be limited?** `Rows 1-100: (turn) x 10000` took 16 s, and a hundred times as much is allowed. Nine sizes of a 400-row blanket, with 50 cables a row written as `hold` and `rejoin`, hadn't finished after 90 s.

### What else was tried
None of this found another bug.
- 6,000 random patterns with turns, markers and growing holders, compared by their drawings with a separate model. The checkers disagreed on 297, all of which had touching markers or a marker rejoined from the other side. One differed from the model, on which side of a held marker a new stitch goes, which is a tie.
- 500 random graded patterns with ranges, Repeats and `more`, compared with each size written out.
- `more` with 0, a graded number, a `to`, brackets and capitals, a shortage and a missing holder. A neck shaped from each shoulder in turn.
- 10,000,000 stitches and one more, the largest number, range and Repeat, a holder grown 10,000 times, and slow/memory.sh.
- A pattern given twice, cut short, through a link or a pipe, with mixed line breaks, with control characters and in bad UTF-8. A report fed back in, a folder, a missing file and a full disk.

## 2027-01-08, at 2c690a0
A second review of the same code, which looked where the first didn't. The bugs and questions above are still open.

### Bug 3: after `hold …, turn`, a stitch that starts the next row joins the other shoulder

    co 12
    Row 1: k6, pm mid, k6
    Row 2: p4, hold 4 on neck, turn
    Row 3: yo, k4
    Row 4: p4, hold 1 more on neck, p4
    Row 5: k to end
    Band: p4, rejoin neck, bo to m, p to end [10 sts]

**Right answer:** it passes, with exit code 0. The `yo` belongs to the shoulder that's being knitted. NOTES.md says that it "stays on the side that the knitting came from", and that "the start of a row" goes past held stitches, and both put it there. So Row 4 holds it in front of the neck's four stitches. `bo to m` then takes 3 of the 13 stitches, and leaves 10.

**What it did:** it exits with 1, and "it says 10, but the needles have 11 stitches". With the false count `[11 sts]`, it says "The two checks agree to the end" and exits with 0. Both checkers put the `yo` at the far end of the neck, so nothing warns of it. After `more`, the holder is drawn as `ovv[mid]vv`, and should be `vv[mid]vvo`. The false count also passes with `m1` or `co 1` in place of the `yo`.

Writing `p4, yo, hold 4 on neck, turn` and then `k5` gets the right answer. So does putting the other shoulder on a holder, in place of the `turn`. Unlike in bug 1, the order is already wrong before any `rejoin`.

### For the owner to decide
README.md or NOTES.md allows each of these, but each could hurt an editor.

5. **Should a marker outlive the piece that it was in?** After `Back: co 6, pm mid, co 6` and `bo to end`, `mid` stays on the bare needles, and becomes part of the next piece.
   - A front that forgets its own `pm` passes: `Front: co 12`, and then `k to m, m1, sm, k to end [13 sts]`.
   - A sound `Front: co 6, pm mid, co 6` is refused, since "marker mid is already in the knitting". With `pm centre`, the checkers disagree about `mid`, and it exits with 3.
6. **Should the words around a range be able to contradict it?** After `co 10`, `Odd rows 1-7: k2tog, k to end` is knitted seven times, and not four. `Rows 1-2 (twice): bo 3, k to end` passes, though its fourth row would be short.

On question 4, ordinary markers cost much time too. A lace stole of 366 stitches and 400 rows, with `(sm, k1, yo, k2, ssk, k1, k2tog, k2, yo, k2) x 30` in every other row, took 19 to 28 s. Without its markers it took 0.4 s. Nine sizes of 150 rows, with 20 such repeats, took 53 s.

### What else was tried
Apart from bug 3, none of this found a bug.
- Random patterns with increases, decreases, partial rows and three growing holders, compared by their drawings with a separate model that keeps the whole fabric in one list. They rejoined stitches only where those lie, which avoids bug 1. Of 3,000, 99 differed. Of 8,000 in which no row after a partial one began with a new stitch, none did.
- 4,000 random patterns with one marker at a time, which avoided README.md's three disagreements. The checkers never disagreed, and both refused the mistake put at the end of each.
- 4,000 copies of three patterns with typing slips, invisible characters, other scripts' digits and huge numbers. None crashed, and each got either a report or a one-line complaint.
- UTF-16, and wide characters in the drawing and the table.
- Two files, `-`, an empty path, a file name that isn't UTF-8, and closed standard input or error. The released program through a link, with no environment, with Python's own variables set, beside a stray `re.py`, and 24 times at once.
