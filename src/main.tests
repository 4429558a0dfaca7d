import server/scenarios { CommandResult, run_command, write_file }

const vest: [u8] = embed "../patterns/doll-vest.knit"
const yoke: [u8] = embed "../patterns/yoke.knit"

fn with_tool(scene: fn()) { scenarios.run(main, autostart: false, files: [], scene) }

fn expect_report(input: Str, exit_code: u8, lines: [Str]) {
  expect run_command("", input: input)
    == CommandResult { exit_code, stdout: lines.join("\n") + "\n" }
}

fn expect_complaint(input: Str, message: Str) {
  expect run_command("", input: input)
    == CommandResult { exit_code: 2, stderr: "stitches: {message}\n" }
}

// --- Files and exit codes ---

test "a sound pattern passes" with scenarios {
  with_tool(() => {
    write_file("vest", vest)
    ran = run_command("vest")
    expect ran.exit_code == 0 and ran.stdout.contains("0 on the needles, 6 on holders")
    expect ran.stdout.ends_with(" 16 finished off.\n")
  })
}

test "an empty pattern passes" with scenarios {
  input = "# Nothing is knitted yet.\n\n"
  with_tool(() => expect_report(input, 0, [
    "The two checks agree to the end.",
    "0 stitches made: 0 on the needles, 0 on holders, 0 worked into others, 0 finished off.",
  ]))
}

test "a shortage on standard input exits with 1" with scenarios {
  with_tool(() => {
    ran = run_command("", input: "co 3\nk4")
    expect ran.exit_code == 1 and ran.stdout.starts_with(`Line 2, at "k4": this can't be knitted.`)
  })
}

test "a pattern that can't be read exits with 2" with scenarios {
  (file, message) = each(
    ("missing", `"missing": no such file or folder`),
    ("latin1", "the pattern isn't UTF-8 text"),
    ("typo", `line 2: can't read "k2tg"`),
  )
  with_tool(() => {
    write_file("latin1", [0xe9])
    write_file("typo", "k9\nk2tg")
    expect run_command(file) == CommandResult { exit_code: 2, stderr: "stitches: {message}\n" }
  })
}

test "a disagreement exits with 3" with scenarios {
  with_tool(() => {
    write_file("yoke", yoke)
    ran = run_command("yoke")
    expect ran.exit_code == 3 and ran.stdout.starts_with(`Line 7, Row 5, at "k to m" in repeat 2:`)
  })
}

// --- Where the two disagree ---

test "an increase between touching markers parts the two checkers" with scenarios {
  input = """
    co 9
    k3, pm front, k3, pm back, k3
    p3, sm, hold 3 on sleeve, p3
    k to m, sm, m1, sm, k to end
    """
  with_tool(() => expect_report(input, 3, [
    `Line 4, at "m1": the two checks disagree.`,
    "",
    "By stitches  O=nnn[back]=>  <=m[front]vvv=O",
    "By counts          O=(3)=>  <=(1)[front][back](3)=O",
    "Holder sleeve  |=vvv=|",
    "Key: v k, n p, m m1, [name] marker, (9) nine stitches. The row starts at the right.",
    "",
    "               By stitches  By counts",
    "Left needle    3            3",
    "Right needle   4            4",
    "Holder sleeve  3            3",
    "Marker back    after 4      after 3    <- differs",
    "Marker front   after 3      after 3",
  ]))
}

test "a marker that's rejoined from the other side parts the two checkers" with scenarios {
  input = """
    co 3, pm mid, co 1
    hold to end on front
    rejoin front, k to end
    """
  with_tool(() => expect_report(input, 3, [
    `Line 3, at "rejoin front": the two checks disagree.`,
    "",
    "By stitches  O=u[mid]uuu=>  <==O",
    "By counts  O=(3)[mid](1)=>  <==O",
    "Key: u co, [name] marker, (9) nine stitches. The row starts at the right.",
    "",
    "              By stitches  By counts",
    "Left needle   4            4",
    "Right needle  0            0",
    "Marker mid    after 3      after 1    <- differs",
  ]))
}

// --- Labels and ranges of rows ---

test "every row of a range is knitted" with scenarios {
  with_tool(() => expect_report("co 10\nRows 1-4: k2tog, k to end\nRow 5: k6, k to end\n", 0, [
    "The two checks agree to the end.",
    "46 stitches made: 6 on the needles, 0 on holders, 40 worked into others, 0 finished off.",
  ]))
}

test "a stop in a range names its row" with scenarios {
  with_tool(() => {
    expect_report("co 5\nSleeve rows 3–7 (garter): bo 2, k to end\n", 1, [
      `Line 2, Sleeve rows 3–7 (garter), at "bo 2" in row 5: this can't be knitted.`,
      "By stitches: it needs 2, but the left needle has 1 stitch.",
      "By counts: needs 2, has 1.",
      "",
      "By stitches  O=v=>  <==O",
      "By counts  O=(1)=>  <==O",
      "Key: v k, [name] marker, (9) nine stitches. The row starts at the right.",
      "",
      "              By stitches  By counts",
      "Left needle   1            1",
      "Right needle  0            0",
    ])

    raglan = "co 4, pm a, co 3, pm b, co 4\n"
      + "Rows 11 to 14: (k to 2 before m, k2tog, sm) x 2, k to end\n"
    expect_report(raglan, 1, [
      `Line 2, Rows 11 to 14, at "k to 2 before m" in repeat 2 of row 13: this can't be knitted.`,
      "By stitches: it needs 2, but the marker is 1 stitch away.",
      "By counts: needs 2, has 1.",
      "",
      "By stitches  O=vv/[a]/=>  <=[b]/v=O",
      "By counts  O=(3)[a](1)=> [b] <=(2)=O",
      "Key: v k, / k2tog, [name] marker, (9) nine stitches. The row starts at the right.",
      "",
      "              By stitches  By counts",
      "Left needle   4            4",
      "Right needle  2            2",
      "Marker a      after 3      after 3",
      "Marker b      after 2      after 2",
    ])
  })
}

test "a label for several rows that isn't a range exits with 2" with scenarios {
  with_tool(
    () => expect_complaint(
      "co 10\nNext 2 rows: bo 3, k to end\nk7\n",
      `line 2: can't tell which rows "Next 2 rows" means. Write the first and the last, and no other number, as in "Rows 1-4"`,
    )
  )
}

test "a stray colon doesn't hide a Repeat or a printed count" with scenarios {
  (input, message) = each(
    (
      "co 4\nPattern repeat: k4\nRepeat last row 3 more times: k to end\n",
      `line 3: "Repeat last row 3 more times" can't be a label, since it has a Repeat in it`,
    ),
    (
      "co 4\nRow 1 [RS]: k4\nRow 2 [5 sts]: p4\n",
      `line 3: "Row 2 [5 sts]" can't be a label, since it has a printed count in it`,
    ),
  )
  with_tool(() => expect_complaint(input, message))
}

test "a label can begin with Cô only if the accent is joined to its letter" with scenarios {
  label = "Co\u{302}te\u{301}"
  message = "line 3: \"{label}\" can't be a label, since \"Co\" begins an instruction"
  with_tool(() => expect_complaint("co 4\nCôté: k4\n{label}: p4\n", message))
}

// --- Brackets, Repeats and printed counts ---

test "a stop inside brackets is quoted with its capitals" with scenarios {
  input = """
    co 3, pm a, co 3
    (K to M, SM) x 2
    """
  with_tool(() => expect_report(input, 1, [
    `Line 2, at "K to M" in repeat 2: this can't be knitted.`,
    "By stitches: there's no marker on the left needle.",
    "By counts: no marker ahead.",
    "",
    "By stitches  O=uuu=>  <=[a]vvv=O",
    "By counts    O=(3)=> [a] <=(3)=O",
    "Key: u co, v k, [name] marker, (9) nine stitches. The row starts at the right.",
    "",
    "              By stitches  By counts",
    "Left needle   3            3",
    "Right needle  3            3",
    "Marker a      after 3      after 3",
  ]))
}

test "a stop in a Repeat names the row, and then that Repeat's line and time" with scenarios {
  input = """
    co 13
    Rows 1-2: bo 2, k to end [9 sts]
    Rep last row 1 more time [7 sts]
    Repeat last 3 rows 2 more times
    """
  with_tool(() => expect_report(input, 1, [
    `Line 2, Rows 1-2, at "bo 2" in row 1 (line 4, time 2): this can't be knitted.`,
    "By stitches: it needs 2, but the left needle has 1 stitch.",
    "By counts: needs 2, has 1.",
    "",
    "By stitches  O=v=>  <==O",
    "By counts  O=(1)=>  <==O",
    "Key: v k, [name] marker, (9) nine stitches. The row starts at the right.",
    "",
    "              By stitches  By counts",
    "Left needle   1            1",
    "Right needle  0            0",
  ]))
}

test "a wrong printed count exits with 1, and names no row of a range" with scenarios {
  input = """
    co 8
    Row 1: k2, hold 3 on neck, k1, turn [5 sts]
    Repeat last row 0 more times [5 STS].
    Row 2: p to end
    Rows 3-6: k2tog, k to end [2 sts]
    """
  with_tool(() => expect_report(input, 1, [
    `Line 5, Rows 3-6, at "[2 sts]": the printed count is wrong.`,
    "By stitches: it says 2, but the needles have 1 stitch.",
    "By counts: says 2, has 1.",
    "",
    "By stitches  O=/=>  <==O",
    "By counts  O=(1)=>  <==O",
    "Holder neck  |=uuu=|",
    "Key: u co, / k2tog, [name] marker, (9) nine stitches. The row starts at the right.",
    "",
    "              By stitches  By counts",
    "Left needle   1            1",
    "Right needle  0            0",
    "Holder neck   3            3",
  ]))
}

// --- Sizes ---

test "a graded raglan passes in every size" with scenarios {
  input = """
    Sizes: S (M, L)
    Cast on: co 2, pm a, co 8 (10, 12), pm b, co 30 (34, 38), pm c, co 8 (10, 12), pm d, co 2 [50 (58, 66) sts]
    Row 1: (k to 1 before m, kfb, sm, kfb) x 4, k to end [58 (66, 74) sts]
    Row 2: p to end
    Repeat last 2 rows 19 (21, 24) more times [210 (234, 266) sts].
    Divide: k to m, rm, hold 48 (54, 62) on left, rm, co 6(8,8), k to m, rm, hold to m on right, rm, co 6 (8, 8), k to end [126 (142, 158) sts]
    Body rows 1-10: (k2 (2, 3), p2 (2, 3)) to last 2, k2
    bo to end [0 sts]
    """
  with_tool(() => expect_report(input, 0, [
    "Size S",
    "The two checks agree to the end.",
    "6,796 stitches made: 0 on the needles, 96 on holders, 6,574 worked into others, 126 finished off.",
    "",
    "Size M",
    "The two checks agree to the end.",
    "8,220 stitches made: 0 on the needles, 108 on holders, 7,970 worked into others, 142 finished off.",
    "",
    "Size L",
    "The two checks agree to the end.",
    "10,304 stitches made: 0 on the needles, 124 on holders, 10,022 worked into others, 158 finished off.",
  ]))
}

test "each size is checked from empty needles, even if an earlier one stopped" with scenarios {
  rows = "co 3, pm a\nhold 1 on b, {each("k2", "k3")}"
  with_tool(() => {
    alone = run_command("", input: "\n{rows}")
    expect run_command("", input: "Sizes: S (m)\n{rows}")
      == CommandResult { ..alone, stdout: "Size S\n{alone.stdout}\nSize m\n{alone.stdout}" }
  })
}

test "a count that's wrong in one size fails the pattern" with scenarios {
  input = """
    Sizes: S (M, L)
    co 20 (24, 28)
    Row 1: kfb, k to last 1, kfb [22 (26, 30) sts]
    Row 2: p to end
    Repeat last 2 rows 3 (4, 6) more times [28 (36, 42) sts]
    """
  with_tool(() => expect_report(input, 1, [
    "Size S",
    "The two checks agree to the end.",
    "220 stitches made: 28 on the needles, 0 on holders, 192 worked into others, 0 finished off.",
    "",
    "Size M",
    `Line 5, at "[28 (36, 42) sts]": the printed count is wrong.`,
    "By stitches: it says 36, but the needles have 34 stitches.",
    "By counts: says 36, has 34.",
    "",
    "By stitches  O=nnnnn(24)nnnnn=>  <==O",
    "By counts              O=(34)=>  <==O",
    "Key: n p, [name] marker, (9) nine stitches. The row starts at the right.",
    "",
    "              By stitches  By counts",
    "Left needle   34           34",
    "Right needle  0            0",
    "",
    "Size L",
    "The two checks agree to the end.",
    "532 stitches made: 42 on the needles, 0 on holders, 490 worked into others, 0 finished off.",
  ]))
}

test "the exit code is the highest of any size" with scenarios {
  input = """
    # One size is short, one has a marker in a decrease, and one is sound.
    sizes: 2XS (M, 6-9)
    co 3, pm side, co 1 (3, 5)
    Row 1: k3 (2, 2), k2tog x 1 (1, 1), k to end
    """
  with_tool(() => expect_report(input, 3, [
    "Size 2XS",
    `Line 4, Row 1, at "k2tog x 1 (1, 1)": this can't be knitted.`,
    "By stitches: it needs 2, but the left needle has 1 stitch.",
    "By counts: needs 2, has 1.",
    "",
    "By stitches  O=u=>  <=vv[side]v=O",
    "By counts  O=(1)=>  <=(2)[side](1)=O",
    "Key: u co, v k, [name] marker, (9) nine stitches. The row starts at the right.",
    "",
    "              By stitches  By counts",
    "Left needle   1            1",
    "Right needle  3            3",
    "Marker side   after 1      after 1",
    "",
    "Size M",
    `Line 4, Row 1, at "k2tog x 1 (1, 1)": the two checks disagree.`,
    "By stitches: marker side is in the middle of a decrease.",
    "By counts: it can be followed.",
    "",
    "By stitches  O=uuu[side]u=>  <=vv=O",
    "By counts           O=(2)=>  <=(1)[side](2)=O",
    "Key: u co, v k, [name] marker, (9) nine stitches. The row starts at the right.",
    "",
    "              By stitches  By counts",
    "Left needle   4            2          <- differs",
    "Right needle  2            3          <- differs",
    "Marker side   after 3      after 2    <- differs",
    "",
    "Size 6-9",
    "The two checks agree to the end.",
    "15 stitches made: 7 on the needles, 0 on holders, 8 worked into others, 0 finished off.",
  ]))
}

test "if any size can't be read or passes a limit, none gets a report" with scenarios {
  too_large = "a pattern may make 10,000,000 stitches at most, and size L would make more"
  (input, message) = each(
    (
      "Sizes: S (M, L)\nco 10 (12, 14)\nk11\nk2 (3), k to end\n",
      `line 4: "2 (3)" needs one number for each of the 3 sizes`,
    ),
    (
      "Sizes: S (M)\nco 10\nRows 1-2: k to end\nRepeat last 2 rows 5000 (5001) more times\n",
      "line 4: a Repeat may add 10,000 rows at most",
    ),
  )
  with_tool(() => {
    expect_complaint(input, message)
    expect_complaint("Sizes: S (M, L)\nco 1 (2, 10000001)\nk2", "line 2: {too_large}")
  })
}

// --- Names ---

test "names may be in any alphabet, and a size's is printed as written" with scenarios {
  input = """
    Sizes: เล็ก (बड\u{93c}ा, Be\u{301}be\u{301})
    co 6 (8, 10)
    hold 2 on İç, hold 1 on e\u{301}paule, k1, pm côté, k to end
    p to m, rm, p1, rejoin épaule, p1, rejoin İç, p2 [6 (8, 10) sts]
    """
  with_tool(() => expect_report(input, 0, [
    "Size เล็ก",
    "The two checks agree to the end.",
    "15 stitches made: 6 on the needles, 0 on holders, 9 worked into others, 0 finished off.",
    "",
    "Size बड\u{93c}ा",
    "The two checks agree to the end.",
    "21 stitches made: 8 on the needles, 0 on holders, 13 worked into others, 0 finished off.",
    "",
    "Size Be\u{301}be\u{301}",
    "The two checks agree to the end.",
    "27 stitches made: 10 on the needles, 0 on holders, 17 worked into others, 0 finished off.",
  ]))
}

test "names that differ by a dotted capital I are two sizes, but one holder" with scenarios {
  input = """
    Sizes: İç (iç)
    co 6 (7)
    hold 1 on İç, pm CO\u{302}TE\u{301}, rejoin iç, (k1, p1) to end
    """
  with_tool(() => expect_report(input, 1, [
    "Size İç",
    "The two checks agree to the end.",
    "12 stitches made: 6 on the needles, 0 on holders, 6 worked into others, 0 finished off.",
    "",
    "Size iç",
    `Line 3, at "(k1, p1) to end": this can't be knitted.`,
    "By stitches: a repeat of 2 doesn't go evenly into 7 stitches.",
    "By counts: the repeat leaves 1 over.",
    "",
    "By stitches  O=uuuuuuu=>  <=[côté]=O",
    "By counts        O=(7)=> [côté] <==O",
    "Key: u co, [name] marker, (9) nine stitches. The row starts at the right.",
    "",
    "              By stitches  By counts",
    "Left needle   7            7",
    "Right needle  0            0",
    "Marker côté   after 0      after 0",
  ]))
}

// --- Bare needles ---

test "a forgotten cast-on is refused" with scenarios {
  with_tool(() => expect_report("Row 1: k0, m1, k to end\n", 1, [
    `Line 1, Row 1, at "m1": this can't be knitted.`,
    "By stitches: there are no stitches on the needles.",
    "By counts: no stitches.",
    "",
    "By stitches  O==>  <==O",
    "By counts    O==>  <==O",
    "Key: [name] marker, (9) nine stitches. The row starts at the right.",
    "",
    "              By stitches  By counts",
    "Left needle   0            0",
    "Right needle  0            0",
  ]))
}

test "a forgotten rejoin is refused" with scenarios {
  input = "co 8\nRow 1: k4, hold 4 on left\nRow 2: bo to end\nRow 3: k to end\n"
  with_tool(() => expect_report(input, 1, [
    `Line 4, Row 3, at "k to end": this can't be knitted.`,
    "By stitches: there are no stitches on the needles.",
    "By counts: no stitches.",
    "",
    "By stitches  O==>  <==O",
    "By counts    O==>  <==O",
    "Holder left  |=uuuu=|",
    "Key: u co, [name] marker, (9) nine stitches. The row starts at the right.",
    "",
    "              By stitches  By counts",
    "Left needle   0            0",
    "Right needle  0            0",
    "Holder left   4            4",
  ]))
}

test "a finished piece frees its markers' names, and a held marker stays" with scenarios {
  input = """
    Back: co 6, pm mid, co 6
    Row 1: bo to end
    Front: co 6, pm mid, co 6
    Row 1: k2, pm side, k to m, m1, sm, k to end [13 sts]
    Row 2: bo 4, hold 5 on neck, bo to end
    turn
    Band: rejoin neck, k to m, rm, pm side, k3 [5 sts]
    """
  with_tool(() => expect_report(input, 0, [
    "The two checks agree to the end.",
    "42 stitches made: 5 on the needles, 0 on holders, 17 worked into others, 20 finished off.",
  ]))
}

test "a finished piece's marker doesn't stand in for a forgotten one" with scenarios {
  input = """
    Back: co 6, pm mid, co 6
    bo to end
    Front: co 12
    k to m, m1, sm, k to end [13 sts]
    """
  with_tool(() => expect_report(input, 1, [
    `Line 4, at "k to m": this can't be knitted.`,
    "By stitches: there's no marker on the left needle.",
    "By counts: no marker ahead.",
    "",
    "By stitches  O=uuuuuuuuuuuu=>  <==O",
    "By counts            O=(12)=>  <==O",
    "Key: u co, [name] marker, (9) nine stitches. The row starts at the right.",
    "",
    "              By stitches  By counts",
    "Left needle   12           12",
    "Right needle  0            0",
  ]))
}

// --- Holders that grow ---

test "a graded neck is shaped on one holder" with scenarios {
  input = """
    Sizes: S (M)
    co 20 (24)
    Row 1: hold 4 (6) on neck, k to end
    Row 2: p to end
    Row 3: hold 2 (3) more on neck, k to end [14 (15) sts]
    Row 4: p to end
    Repeat last 2 rows 1 (2) more times [12 (9) sts]
    Band: rejoin neck, k to end [20 (24) sts]
    """
  with_tool(() => expect_report(input, 0, [
    "Size S",
    "The two checks agree to the end.",
    "124 stitches made: 20 on the needles, 0 on holders, 104 worked into others, 0 finished off.",
    "",
    "Size M",
    "The two checks agree to the end.",
    "156 stitches made: 24 on the needles, 0 on holders, 132 worked into others, 0 finished off.",
  ]))
}

test "a holder that has grown is shown as one" with scenarios {
  input = """
    co 10
    k to end
    hold 1 on neck, (Hold 2 More on neck) x 2, hold 0 more on neck, p to end [9 sts]
    """
  with_tool(() => expect_report(input, 1, [
    `Line 3, at "[9 sts]": the printed count is wrong.`,
    "By stitches: it says 9, but the needles have 5 stitches.",
    "By counts: says 9, has 5.",
    "",
    "By stitches  O=nnnnn=>  <==O",
    "By counts      O=(5)=>  <==O",
    "Holder neck  |=vvvvv=|",
    "Key: v k, n p, [name] marker, (9) nine stitches. The row starts at the right.",
    "",
    "              By stitches  By counts",
    "Left needle   5            5",
    "Right needle  0            0",
    "Holder neck   5            5",
  ]))
}

test "more stitches take their marker to the holder" with scenarios {
  input = """
    co 8
    k3, pm a, k5
    p8
    hold 2 on neck, hold 3 more on neck, k3
    p3
    rejoin neck, k3, rm, k5
    """
  with_tool(() => expect_report(input, 0, [
    "The two checks agree to the end.",
    "38 stitches made: 8 on the needles, 0 on holders, 30 worked into others, 0 finished off.",
  ]))
}

test "there's no more for a holder that has been rejoined" with scenarios {
  input = """
    co 6
    hold 2 on neck, k4
    p4, rejoin neck, p2
    hold 2 more on neck, k to end
    """
  with_tool(() => expect_report(input, 1, [
    `Line 4, at "hold 2 more on neck": this can't be knitted.`,
    "By stitches: there's no holder named neck.",
    "By counts: no holder neck.",
    "",
    "By stitches  O=nnnnnn=>  <==O",
    "By counts       O=(6)=>  <==O",
    "Key: n p, [name] marker, (9) nine stitches. The row starts at the right.",
    "",
    "              By stitches  By counts",
    "Left needle   6            6",
    "Right needle  0            0",
  ]))
}

test "a shortage is given before a missing holder" with scenarios {
  input = """
    co 4
    k2, hold 3 more on neck
    """
  with_tool(() => expect_report(input, 1, [
    `Line 2, at "hold 3 more on neck": this can't be knitted.`,
    "By stitches: it needs 3, but the left needle has 2 stitches.",
    "By counts: needs 3, has 2.",
    "",
    "By stitches  O=uu=>  <=vv=O",
    "By counts   O=(2)=>  <=(2)=O",
    "Key: u co, v k, [name] marker, (9) nine stitches. The row starts at the right.",
    "",
    "              By stitches  By counts",
    "Left needle   2            2",
    "Right needle  2            2",
  ]))
}

test "without more, a holder that's in use is refused" with scenarios {
  input = """
    co 6
    hold 2 on neck, k4
    p4
    hold 2 on neck, k2
    """
  with_tool(() => expect_report(input, 1, [
    `Line 4, at "hold 2 on neck": this can't be knitted.`,
    "By stitches: holder neck is already in use.",
    "By counts: holder neck is in use.",
    "",
    "By stitches  O=nnnn=>  <==O",
    "By counts     O=(4)=>  <==O",
    "Holder neck  |=uu=|",
    "Key: u co, n p, [name] marker, (9) nine stitches. The row starts at the right.",
    "",
    "              By stitches  By counts",
    "Left needle   4            4",
    "Right needle  0            0",
    "Holder neck   2            2",
  ]))
}

test "more needs a number" with scenarios {
  input = "co 6\nhold 2 on neck, k4\np4\nhold to end more on neck\n"
  with_tool(() => expect_complaint(input, `line 4: can't read "hold to end more on neck"`))
}

// --- The fabric's order, which fabric.tests tests further ---

test "a stitch made after a partial row stays with its own shoulder" with scenarios {
  input = """
    co 12
    k6, pm mid, k6
    p4, hold 4 on neck, turn
    yo, k4
    p4, hold 1 more on neck, p4
    k to end
    p4, rejoin neck, bo to m, p to end [10 sts]
    """
  with_tool(() => expect_report(input, 0, [
    "The two checks agree to the end.",
    "59 stitches made: 10 on the needles, 0 on holders, 46 worked into others, 3 finished off.",
  ]))
}

test "a neck keeps its place in a front that's rejoined after a cast-on" with scenarios {
  input = """
    co 10
    k5, pm mid, k5
    p4, hold 2 on neck, p4
    hold to end on front
    co 2, rejoin front, p3, hold 2 more on neck, p3
    k to end
    p5, rejoin neck, bo to m, p to end [10 sts]
    """
  with_tool(() => expect_report(input, 0, [
    "The two checks agree to the end.",
    "54 stitches made: 10 on the needles, 0 on holders, 42 worked into others, 2 finished off.",
  ]))
}

test "a neck keeps its place in a front that's joined to a back's far edge" with scenarios {
  input = """
    Front: co 10
    Row 1: k5, pm mid, k5
    Row 2: p4, hold 2 on neck, p4
    Row 3: hold to end on front
    Back: co 6
    Row 1: p to end
    Join: k to end, rejoin front, k3, hold 2 more on neck, k3
    Next row: p to end
    Band: k9, rejoin neck, bo to m, k to end [15 sts]
    """
  with_tool(() => expect_report(input, 1, [
    `Line 9, Band, at "[15 sts]": the printed count is wrong.`,
    "By stitches: it says 15, but the needles have 14 stitches.",
    "By counts: says 15, has 14.",
    "",
    "By stitches  O=vvvvvvvvv[mid]vvvvv=>  <==O",
    "By counts            O=(9)[mid](5)=>  <==O",
    "Key: v k, [name] marker, (9) nine stitches. The row starts at the right.",
    "",
    "              By stitches  By counts",
    "Left needle   14           14",
    "Right needle  0            0",
    "Marker mid    after 5      after 5",
  ]))
}

test "two necks on one holder change places when their pieces do" with scenarios {
  input = """
    Front: co 5, pm front, co 5
    p to end
    k4, hold 2 on neck, k4
    hold to end on front
    Back: co 4, pm back, co 4
    p to end
    k2, hold 4 more on neck, k2, rejoin front, k3, hold 2 more on neck, k3
    p to end
    k2, rejoin neck, k2, rm, k4, sm, pm back, k to end [18 sts]
    """
  with_tool(() => { expect run_command("", input: input).exit_code == 0 })
}

test "a piece that's rejoined further along leaves the held stitches at its edges" with scenarios {
  input = """
    co 8
    k1, p2, k2, kfb x 2, k1
    sl1, hold 4 on neck, sl2, hold 2 more on neck, sl1
    hold 2 on front, sl2, rejoin front, sl1
    """
  with_tool(() => expect_report(input, 1, [
    `Line 4, at "end of row": this can't be knitted.`,
    "By stitches: the row doesn't say to turn, and has 1 stitch left on the needle.",
    "By counts: 1 left unworked.",
    "",
    "By stitches  O=v=>  <=vvv=O",
    "By counts  O=(1)=>  <=(3)=O",
    "Holder neck  |=nnyyyy=|",
    "Key: v k, n p, y kfb, [name] marker, (9) nine stitches. The row starts at the right.",
    "",
    "              By stitches  By counts",
    "Left needle   1            1",
    "Right needle  3            3",
    "Holder neck   6            6",
  ]))
}

test "held stitches between the tips keep their order with those rejoined at once" with scenarios {
  input = """
    co 5
    k1, p2, kfb, k1
    sl1, hold 2 on edge, hold 2 on neck, rejoin edge, hold 3 more on neck [0 sts]
    """
  with_tool(() => expect_report(input, 1, [
    `Line 3, at "[0 sts]": the printed count is wrong.`,
    "By stitches: it says 0, but the needles have 1 stitch.",
    "By counts: says 0, has 1.",
    "",
    "By stitches  O=v=>  <==O",
    "By counts  O=(1)=>  <==O",
    "Holder neck  |=yynnv=|",
    "Key: v k, n p, y kfb, [name] marker, (9) nine stitches. The row starts at the right.",
    "",
    "              By stitches  By counts",
    "Left needle   1            1",
    "Right needle  0            0",
    "Holder neck   5            5",
  ]))
}

test "held stitches between the tips keep their order with those rejoined in the next row"
    with scenarios {
  input = """
    co 6
    p2, k2, kfb x 2
    k4, hold 2 on front, hold 2 on edge
    p4, rejoin front, k2
    hold 6 more on edge [1 st]
    """
  with_tool(() => expect_report(input, 1, [
    `Line 5, at "[1 st]": the printed count is wrong.`,
    "By stitches: it says 1, but the needles have 0 stitches.",
    "By counts: says 1, has 0.",
    "",
    "By stitches  O==>  <==O",
    "By counts    O==>  <==O",
    "Holder edge  |=vvnnnnnn=|",
    "Key: v k, n p, [name] marker, (9) nine stitches. The row starts at the right.",
    "",
    "              By stitches  By counts",
    "Left needle   0            0",
    "Right needle  0            0",
    "Holder edge   8            8",
  ]))
}

// --- Limits ---

test "too many repeats or rows can't be read" with scenarios {
  with_tool(() => {
    expect_complaint(
      "co 4\nk4\n(turn) x 10001\n",
      "line 3: brackets may be repeated 10,000 times at most",
    )
    expect_complaint("co 4\nRows 1-10001: k4\n", "line 2: a range may have 10,000 rows at most")
  })
}

test "a pattern that would make too many stitches exits with 2" with scenarios {
  input = "# Hem\nco 10000001\n"
  with_tool(() => expect_complaint(input, "line 2: a pattern may make 10,000,000 stitches at most"))
}

test "a Repeat that would make too many stitches gives its line and the row's" with scenarios {
  with_tool(
    () => expect_complaint(
      "co 1\n(k1, co 9999) to end\nRepeat last row 5 more times",
      "line 2 (line 3, time 1): a pattern may make 10,000,000 stitches at most",
    )
  )
}

test "the limit on stitches names the size" with scenarios {
  with_tool(
    () => expect_complaint(
      "Sizes: S (M)\nco 10000001",
      "line 2: a pattern may make 10,000,000 stitches at most, and size S would make more",
    )
  )
}
