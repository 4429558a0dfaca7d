fn report_on(text: Str) -> Text { describe(checker.check(text)) }

test "a sound pattern's report accounts for every stitch" {
  expect report_on("co 10\nbo 1, hold 3 on a, k3tog x 2").lines() == [
    "The two checks agree to the end.",
    "12 stitches made: 2 on the needles, 3 on holders, 6 worked into others, 1 finished off.",
  ]
}

test "a shortage is reported with the needles as they were before it" {
  expect report_on("co 4\nRow 1: p1, k2tog x 2").lines() == [
    `Line 2, Row 1, at "k2tog x 2": this can't be knitted.`,
    "By stitches: it needs 4, but the left needle has 3 stitches.",
    "By counts: needs 4, has 3.",
    "",
    "By stitches  O=uuu=>  <=n=O",
    "By counts    O=(3)=>  <=(1)=O",
    "Key: u co, n p, [name] marker, (9) nine stitches. The row starts at the right.",
    "",
    "              By stitches  By counts",
    "Left needle   3            3",
    "Right needle  1            1",
  ]
}

test "only what differs is flagged" {
  report = report_on("co 1, pm a, pm b\n(rm) x 2")
  expect report.starts_with("Line 2, at \"rm\" in repeat 1: the two checks disagree.\n\n")
  expect report.lines().filter(line => line.ends_with("<- differs")) == [
    "Marker a      after 0      not in use  <- differs",
    "Marker b      not in use   after 0     <- differs",
  ]
}

test "it says which checker refused" {
  expect report_on("co 1, pm a, co 1\nssk").lines()[1..3]
    == ["By stitches: marker a is in the middle of a decrease.", "By counts: it can be followed."]
  expect report_on("pm a, pm b\nsm, sm").lines()[1..3]
    == ["By stitches: it can be followed.", "By counts: no marker ahead."]
}

test "a label can't send escapes to the terminal" {
  expect not report_on("\x1b[2J: k1").contains("\x1b")
}
