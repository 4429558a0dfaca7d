import ./moves { Few, Move, Opening }
import ./one_size

fn report_on(text: Str) -> Text { describe(one_size.check(text)) }

test "a sound pattern's report accounts for every stitch" {
  expect report_on("co 10\nbo 1, hold 3 on a, k3tog x 2").lines() == [
    "The two checks agree to the end.",
    "12 stitches made: 2 on the needles, 3 on holders, 6 worked into others, 1 finished off.",
  ]
}

test "a shortage is reported with the needles as they were before it" {
  expect report_on("co 4\nRow 1: p1, k2tog x 2").lines() == [
    `Line 2, Row 1, at "k2tog x 2": this can't be knitted.`,
    "By stitches: it needs 4, but the left needle has 3 stitches.",
    "By counts: needs 4, has 3.",
    "",
    "By stitches  O=uuu=>  <=n=O",
    "By counts    O=(3)=>  <=(1)=O",
    "Key: u co, n p, [name] marker, (9) nine stitches. The row starts at the right.",
    "",
    "              By stitches  By counts",
    "Left needle   3            3",
    "Right needle  1            1",
  ]
}

test "only what differs is flagged" {
  report = report_on("co 1, pm a, pm b\n(rm) x 2")
  expect report.starts_with("Line 2, at \"rm\" in repeat 1: the two checks disagree.\n\n")
  expect report.lines().filter(line => line.ends_with("<- differs")) == [
    "Marker a      after 0      not in use  <- differs",
    "Marker b      not in use   after 0     <- differs",
  ]
}

test "it says which checker refused" {
  expect report_on("co 1, pm a, co 1\nssk").lines()[1..3]
    == ["By stitches: marker a is in the middle of a decrease.", "By counts: it can be followed."]
  expect report_on("pm a, pm b, turn\nsm, sm").lines()[1..3]
    == ["By stitches: it can be followed.", "By counts: no marker ahead."]
}

test "the counts are reported even if they run far past the stitches" {
  report = report_on("co 9999, pm a, co 1\n(k2tog, co 1997) to end")
  expect report.lines()[1] == "By stitches: marker a is in the middle of a decrease."
  expect report.contains(" 9990000    <- differs")
}

test "a label can't send escapes to the terminal" {
  expect not report_on("\x1b[2J: k1").contains("\x1b")
}

fn reason_for(row: Str) -> Text {
  report_on("co 2, pm a, co 3\n{row}").lines()[1].trim_prefix("By stitches: ")
}

test reason_for {
  "k to 4 before m"          => "it needs 4, but the marker is 3 stitches away."
  "k2tog to m"               => "a repeat of 2 doesn't go evenly into 3 stitches."
  "yo to end"                => "it uses no stitches, so it would never get there."
  "k4, k to m"               => "there's no marker on the left needle."
  "sm"                       => "there's no marker at the left needle's tip."
  "pm a"                     => "marker a is already in the knitting."
  "hold 1 on b, hold 1 on b" => "holder b is already in use."
  "rejoin b"                 => "there's no holder named b."
  "k4"                       => "the row doesn't say to turn, and has 1 stitch left on the needle."
}

// What the two checkers say of the end of a pattern.
fn reasons(text: Str) -> Text {
  stop = one_size.check("{text}, turn").stop else return "it goes ahead"
  opinions(stop)
    .lines()
    .map(line => line.trim_prefix("By stitches: ").trim_prefix("By counts: "))
    .join(" / ")
}

test "both refuse a `to`, or a first stitch that's a yo or an m1, on bare needles" {
  text = each(
    "k to end",
    "sl to last 0",
    "pm a, turn\nk to m",
    "hold to end on a",
    "pm a, turn\nhold to m on b",
    "yo",
    "m1 x 2",
    "(co 0, k0, yo, co 1) x 2",
    "co 1\nbo 1, yo",
  )
  expect reasons(text) == "there are no stitches on the needles. / no stitches."
}

test "any other reason comes before bare needles" {
  expect reasons("k to last 2")
    == "it needs 2, but the left needle has 0 stitches. / needs 2, has 0."
  expect reasons("(yo, k1) x 1")
    == "it needs 1, but the left needle has 0 stitches. / needs 1, has 0."
  expect reasons("k to m") == "there's no marker on the left needle. / no marker ahead."
  expect reasons("pm a, turn\nk to 1 before m")
    == "it needs 1, but the marker is 0 stitches away. / needs 1, has 0."
  expect reasons("yo to end")
    == "it uses no stitches, so it would never get there. / the repeat never ends."
  expect reasons("hold 0 on a, hold to end on a")
    == "holder a is already in use. / holder a is in use."
}

test "anything else goes ahead on bare needles" {
  text = each(
    "co 1",
    "co 1\nhold 1 on a, rejoin a",
    "turn",
    "pm a, turn\nsm",
    "pm a, turn\nrm",
    "k0",
    "k2tog x 0",
    "hold 0 on a",
    "yo x 0",
    "(m1) x 0",
    "(yo x 0, co 1, yo) x 2",
  )
  expect reasons(text) == "it goes ahead"
}

test "the needles aren't bare if either has a stitch when the instruction starts" {
  row = each("k4, k to end", "k4, hold to end on a", "k4, m1", "yo", "(bo 4, yo) x 1")
  expect reasons("co 4\n{row}") == "it goes ahead"
}

test "a holder or a held marker that only one checker has is flagged" {
  older = Tally { left: 0, right: 0, holders: Map(), markers: Map() }
  ours = Tally {
    ..older,
    holders: Map.of_pairs([("b", 2)]),
    markers: Map.of_pairs([("a", :on_holder("b"))]),
  }

  expect comparison(ours, older).lines()[3..] == [
    "Holder b      2            not in use  <- differs",
    "Marker a      on holder b  not in use  <- differs",
  ]
}

// A range gets the report of its rows written out, but for the words that say where it stopped.
fn compare_with_written_out(opening: Opening, row: Str, first: Int, last: Int) {
  label = "Rows {first}-{last}"
  outcome = one_size.check("{opening.text}, turn\n" + "{row}\n".repeat(last - first + 1))
  var expected = describe(outcome)
  if outcome.stop is some(Stop { instruction, .. }) {
    repeat = instruction.repeat.map(number => "repeat {number} of ") else ""
    row_number = first + instruction.line - 2
    expected = expected.replace(
      place(instruction),
      "Line 2, {label}, at \"{instruction.text}\" in {repeat}row {row_number}",
    )
  }

  expect report_on("{opening.text}, turn\n{label}: {row}") == expected
}

test "a range gets the verdict, counts and drawing of its rows written out" (
  opening: Opening,
  one: Move,
  other: Move,
  first: u8,
  more: Few,
) {
  for start in [
    one.text(),
    "{one.text()}, {other.text()}",
    "(k1, turn) x 2, {other.text()}",
    "(k to 1 before m, bo 1, sm) x 2",
  ] {
    for ending in ["", ", k to end", ", turn"] {
      compare_with_written_out(opening, start + ending, first, first + more)
    }
  }
}

test "a stop says which time it is, after the brackets' repeat and the row" {
  time = each(1..=5)
  text = "co {2 * time + 1}\nRows 4-4: (bo 1, k0 x 1) x 2, k to end\nRep last row 9 more times"
  expect report_on(text).lines()[0]
    == "Line 2, Rows 4-4, at \"bo 1\" in repeat 2 of row 4 (line 3, time {time}): this can't be knitted."
}
