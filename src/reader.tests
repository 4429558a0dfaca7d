// Tests the reader, stitchcount/reader.py. These call the real Python, in its sandbox.
import unicode
import ./moves { Few, Move }
import ./older { Reader, Unreadable }
import ./pattern { Action, Instruction, Run }

// Reads the first size, unless another is named.
fn instructions(text: Str, size: Text? = none) -> List<Instruction> {
  var reader = Reader.open(text), all = List<Instruction>()
  if size is not none { reader.rewind(size) }
  while reader.next() is some(instruction) { all.push(instruction) }
  all
}

fn actions(text: Str, size: Text? = none) -> List<Action> {
  instructions(text, size).map(instruction => instruction.action)
}

fn slip_in(text: Str) -> Unreadable? {
  _ = Reader.open(text) catch e { return e }
  none
}

fn sizes_in(text: Str) -> List<Text?> { Reader.open(text).sizes() }

// --- Instructions and rows ---

test "stitches are read with how far they go" {
  knit = Run { kind: :k, times: 1 }
  expect actions(each("k5", "K 5", "k x 5", "k5."))[0]
    == :work([Run { kind: :k, times: 5 }], :times(1))
  expect actions("k2tog x3")[0] == :work([Run { kind: :k2tog, times: 3 }], :times(1))
  expect actions("k to end")[0] == :work([knit], :before_end(0))
  expect actions("k to last 3")[0] == :work([knit], :before_end(3))
  expect actions("k to m")[0] == :work([knit], :before_marker(0))
  expect actions("(k1, yo) to 2 before m")[0]
    == :work([knit, Run { kind: :yo, times: 1 }], :before_marker(2))
}

test "zeros in front of a number don't make it too large" {
  expect actions("k00000000004") == actions("k4")
}

test "a number is too large just when its value is" (number: u32, zeros: u8) {
  padding = "0".repeat(zeros)
  expect actions("k{padding}{number}")[0] == :work([Run { kind: :k, times: number }], :times(1))
  for digits in ["{padding}{Int(number) + 4_294_967_296}", "9".repeat(5000)] {
    expect Reader.open("k{digits}") fails Unreadable { line: 1, .. }
  }
}

test "the reader knows every kind of stitch" {
  kind = each(pattern.Kind.all)
  expect actions(kind.name)[0] == :work([Run { kind, times: 1 }], :times(1))
}

test "a row ends by itself unless it ends with a turn" {
  expect actions("turn, sm") == [:turn, :slip_marker, :end_row]
  expect actions("(sm, turn) x 1") == [:slip_marker, :turn]
  expect actions("(sm, turn) x 0") == [:end_row]
}

test "a printed count comes once, after its line's last turn" {
  printed = each(" [1 st]", " [1 sts].", "[1ST] .", " [ 01  Sts ]  # one")
  expect actions("sm{printed}") == [:slip_marker, :end_row, :check_count(1)]
  expect actions("Rows 1-2: turn{printed}") == [:turn, :turn, :check_count(1)]
}

test "each instruction knows where it came from" {
  read = instructions("\u{feff}# A yoke\r\n\r\nRow 1 (RS): (k  to m, sm) x 2  # twice\r\n")
  expect read.map(instruction => instruction.text) == ["k to m", "sm", "k to m", "sm", "end of row"]
  expect read[3] == Instruction {
    line: 3,
    label: "Row 1 (RS)",
    text: "sm",
    row: none,
    repeat: 2,
    again: none,
    action: :slip_marker,
  }
}

test "brackets are quoted as written, with or without sizes" {
  expect instructions("Sizes: S (M)\n(K2(3), SM) x 2")[0].text == "K2(3)"
  expect instructions("(K2, SM) x 2")[0].text == "K2"
  expect actions("(K2, SM, PM Side) x 2") == actions("(k2, sm, pm side) x 2")
  expect slip_in("(Knit 2, SM) x 2")?.reason == `can't read "Knit 2"`
}

test "any kind of line break ends a row or a comment" {
  line_break = each("\r", "\x0b", "\x0c", "\u{85}", "\u{2028}", "\u{2029}")
  expect actions("co 4  # hem{line_break}k99") == actions("co 4\nk99")
  expect actions("co 4{line_break}k99") == actions("co 4\nk99")
}

test "a page break doesn't shift the line numbers" {
  expect instructions("# Page 1\n\x0cco 4")[0].line == 2
}

type Row = List<Move> where not it.is_empty()

fn written(row: Row) -> Text { row.map(move => move.text()).join(", ") }

fn meaning(row: Row) -> List<Action> {
  row.map(move => move.action()) + if row.last() is some(:turn) { [] } else { [Action.end_row] }
}

// Both checkers follow the reader, so no comparison of them can show a slip of its own.
test "a row is read as just the instructions that were written" (row: Row) {
  for label in ["", "Row 1: ", "3:", "Cast on: ", "Heel turn: ", "Knit row (RS, left front): "] {
    expect actions(label + written(row)) == meaning(row)
    expect actions((label + written(row)).upper_ascii()) == meaning(row)
  }
}

// --- Slips of notation ---

test "a slip of notation is refused, with its line" {
  (row, reason) = each(
    ("knit 5", `can't read "knit 5"`),
    ("m12", `can't read "m12"`),
    ("hold to m more on a", `can't read "hold to m more on a"`),
    ("hold to last 2 more on a", `can't read "hold to last 2 more on a"`),
    ("hold more on a", `can't read "hold more on a"`),
    ("k-1", `can't read "k-1"`),
    ("Row 1: k2: p2", `can't read "k2: p2"`),
    ("k2, p2: k2", `"k2, p2" can't be a label, since "k2" begins an instruction`),
    ("k1,, p1", "an instruction is missing"),
    ("Row 1:", "an instruction is missing"),
    ("(k1, p1 x 2", "a bracket is never closed"),
    ("k1, p1) x 2", "a bracket is closed but was never opened"),
    ("((k1) x 2) x 2", "brackets can't go inside brackets"),
    ("(k1) x 2 (p1) x 2", `can't tell how often to repeat "(k1) x 2 (p1) x 2"`),
    ("(k1, p1)", `can't tell how often to repeat "(k1, p1)"`),
    (
      "(sm) to end",
      `"(sm) to end" has more than stitches in it, so it needs a number, as in "x 4"`,
    ),
    ("k4294967296", "4294967296 is too large a number"),
    ("k5 [4294967296 sts]", "4294967296 is too large a number"),
    ("[5 sts]", "an instruction is missing"),
    ("k5 [5]", `can't read "k5 [5]"`),
    ("k5. [5 sts]", `can't read "k5."`),
    ("k5 [9 sts] [5 sts]", `can't read "k5 [9 sts]"`),
    ("k2 [5 sts], k3", `can't read "k2 [5 sts]"`),
    ("Body: Repeat last row 1 more time", "a Repeat can't have a label"),
    ("Repeat last 0 rows 0 more times", "a Repeat has to name at least 1 row"),
    (
      "Rep last 2 rows 0 more times",
      "a Repeat can't name more rows than the 1 that came before it",
    ),
    ("Repeat last row 10001 more times", "a Repeat may add 10,000 rows at most"),
    ("Repeat last rows 2 more times", `can't read "Repeat last rows 2 more times"`),
    ("Repeat last row 2 times", `can't read "Repeat last row 2 times"`),
    ("Rep last row 1 more time, k5", `can't read "Rep last row 1 more time"`),
  )
  expect slip_in("co 5\n{row}") == Unreadable { line: 2, reason }
}

test "a missing comma is refused, and its neighbors are quoted" (first: Move, second: Move) {
  text = "{first.text()} {second.text()}"
  expect slip_in("k1, {text}, k1") is some(slip) and slip.reason.contains("\"{text}\"")
}

table Fragment | text: Str {
  knit         | "k"
  hold         | "hold "
  on           | " on a"
  to           | " to "
  marker       | "m"
  times        | " x"
  number       | "2"
  open         | "("
  close        | ")"
  comma        | ","
  colon        | ":"
  line_end     | "\n"
  open_count   | "["
  close_count  | " sts]"
  repeat_last  | "rep last "
  more_times   | " rows 2 more times"
}

test "no text crashes the reader" (fragments: List<Fragment>, rest: Text) {
  text = fragments.map(fragment => fragment.text).join("")
  _ = Reader.open(text) catch _ {}
  _ = Reader.open(text + rest) catch _ {}
  _ = Reader.open("Sizes: S (M)\nk1\n{text}") catch _ {}
  _ = Reader.open("Sizes: S{text}{rest}") catch _ {}
}

// --- Labels ---

test "instructions in front of a colon aren't passed over as a label" {
  row = each("k9: p4", "k99, Row 2: k4", "k99Row 2: k4", "Row 1, k9: p4", "(k9, p9) x 2 (note: k4")
  expect Reader.open("co 4\n{row}") fails Unreadable { line: 2, .. }
}

test "no row is taken for a label" (row: Row) {
  for rest in [":", ", Row 2:", " Row 2:", ". Row 2:", " (see note:"] {
    for start in [written(row), "Row 1, {written(row)}", "({written(row)}) x 2"] {
      expect Reader.open("{start}{rest} k1") fails Unreadable { line: 1, .. }
    }
  }
}

test "no Repeat or printed count is taken for a label, or for part of one" (number: Few) {
  for (sizes, count) in [("", "{number}"), ("Sizes: S (M, L)", "{number} (1,2 )"), ("", "1(2)")] {
    for words in [
      "Repeat last row {count} more times",
      "REP\u{a0} LAST {count} rows 1 more time",
      "rep last",
      "[{count} sts]",
      "[ {count}ST ]",
    ] {
      for label in [words, "Row 1 {words}", "Hem ({words})", "Row 1.{words}, RS"] {
        expect slip_in("{sizes}\nco 4\n{label}: k4")?.line == 3
      }
    }
  }
}

test "a label that only looks like a Repeat or a printed count is read" {
  label = each("Pattern repeat", "Last repeat", "Prep last edge", "Rep lasts", "Row 1 [RS]", "[5]")
  expect actions("{label}: k4") == actions("k4")
}

test "a label can have the word size only if the pattern has no sizes" {
  for label in ["Size M only", "Row 3 (all SIZES)", "Size2", "One-size hem", "Size"] {
    expect slip_in("Sizes: S (M)\n{label}: co 4")?.line == 2
    expect actions("{label}: co 4") == actions("co 4")
  }

  expect actions("Sizes: S (M)\nOversize, sized up: co 4") == actions("co 4")
}

test "a label that breaks several rules is refused for the first" {
  (label, reason) = each(
    ("k4294967296", "too large a number"),
    ("k2 rep last [2 sts] size rows", "begins an instruction"),
    ("rep last [2 sts] size rows", "has a Repeat in it"),
    ("[2 sts] size rows", "has a printed count in it"),
    ("size rows", "every size knits every row"),
  )
  expect slip_in("Sizes: S (M)\n{label}: k4") is some(slip) and slip.reason.ends_with(reason)
}

// --- Ranges of rows ---

const joins: List<Text> = ["-", " - ", " -", "–", " – ", "– ", "to", " to ", " TO ", "\u{a0}to\t"]

type ShortRow = Row where it.size <= 4

test "a range is read once for each row, however it's written" (
  row: ShortRow,
  first: u16,
  more: Few,
) {
  expected = actions("{written(row)}\n".repeat(more + 1))
  for join in joins {
    range = "{first}{join}{first + more}"
    for label in [
      "Rows {range}",
      "ROWS  0{range}",
      "Sleeve rows {range} (short rows)",
      "Hem (rows {range})",
    ] {
      expect actions("{label}: {written(row)}") == expected
    }
  }
}

fn expect_form_of_range(label: Str) {
  slip = slip_in("co 4\n{label}: k4") else panic("it was read")
  expect slip.line == 2 and slip.reason.ends_with(`as in "Rows 1-4"`)
}

test "no other label for several rows is guessed at" (first: u16, more: Few) {
  last = first + more
  for label in [
    "Rows",
    "Next {last} rows",
    "{last}ROWS",
    "Rows {first} and {last}",
    "Rows {first}—{last}",
  ] {
    expect_form_of_range(label)
  }

  for join in joins {
    range = "{first}{join}{last}"
    for label in [
      range,
      "Row {range}",
      "Arrows {range}",
      "Size 2 rows {range}",
      "Rows {range}, 9",
      "Rows {range} and rows {range}",
      "Rows {last + 1}{join}{first}",
    ] {
      expect_form_of_range(label)
    }
  }
}

test "a label that only looks like a range is one row" {
  label =
    each("Arrows", "Browse", "Row 3 (12 sts)", "Row 3 - RS", "Set-up row 1", "Row 2 to the neck")
  expect actions("{label}: k4") == actions("k4")
}

test "brackets and ranges can be read just when they go 10,000 times at most" (
  move: Move,
  first: u16,
  drawn: u32,
) {
  unbracketed = move.text().replace("(", "").replace(")", "")
  for times in [10_000, 10_001, Int(drawn) + 1, 99_999_999_999] {
    too_many_repeats = Unreadable {
      line: 2,
      reason: "brackets may be repeated 10,000 times at most",
    }

    too_many_rows = Unreadable { line: 2, reason: "a range may have 10,000 rows at most" }
    expect slip_in("k1\n({unbracketed}) x {times}")
      == if times > 10_000 { too_many_repeats } else { none }
    expect slip_in("k1\nRows {first}-{first + times - 1}: {move.text()}")
      == if times > 10_000 { too_many_rows } else { none }
  }

  expect slip_in("k2tog x {drawn}, k2 x {drawn}, (yo x {drawn}) x 2, (k2 x {drawn}) x 2") is none
}

// --- Repeats ---

test "a Repeat may be written in several ways" {
  repeat = each(
    "Repeat last row 1 more time",
    "REP LAST 1 ROW 1 MORE TIME.",
    " rep  last 01 rows 1 more times  # ends on the wrong side",
  )
  expect actions("co 2\nk2\n{repeat}") == actions("co 2\nk2\nk2")
}

test "a Repeat counts partial rows, and each row of a range or of an earlier Repeat" {
  text =
    "k1\nRows 1-2: k2\nturn, k3, turn\nRep last 2 rows 1 more time\nRep last 3 rows 2 more times"
  (two, three) = ("k2\n", "turn, k3, turn\n")
  expect actions(text)
    == actions(["k1\n", two, two, three, two, three, three, two, three, three, two, three].join(""))
}

test "a Repeat checks its own printed count once, and not those of its rows" {
  times = each(0..3)
  expect actions("k1 [1 st]\nRep last row {times} more times [2 sts]\nRep last row 1 more time")
    == actions("k1 [1 st]\n" + "k1\n".repeat(times)) + [Action.check_count(2)] + actions("k1")
}

test "a Repeat can be read just when its rows came before, and it adds 10,000 at most" {
  start = "k1\nRows 1-10000: k2\nRepeat last 2 rows 3 more times\n"
  for rows in [0, 1, 2, 73, 5_000, 10_000, 10_001, 10_007, 10_008, 4_294_967_295] {
    for times in [0, 1, 2, 137, 5_000, 5_001, 10_000, 10_001, 4_294_967_295] {
      can_be_read = 1 <= rows <= 10_007 and i128(rows) * times <= 10_000
      expect slip_in("{start}Repeat last {rows} rows {times} more times")?.line
        == if can_be_read { none } else { 4 }
    }
  }
}

test "a Repeat can reach back 10,000 rows" {
  rows = "sm, turn\nRows 2-10000: turn\n"
  expect actions("rm\n{rows}Repeat last 10000 rows 1 more time") == actions("rm\n{rows}{rows}")
}

// --- Sizes and graded counts ---

test "sizes are named as written, in order" {
  expect sizes_in("co 4") == [none]
  expect sizes_in("# A hat\n\nSizes: S (m, L)\nco 4") == ["S", "m", "L"]
  expect sizes_in("SIZES :2XS(6-9 ,Bébé,K2 ).") == ["2XS", "6-9", "Bébé", "K2"]
}

test "a pattern may have 2 to 20 sizes" {
  size_count = each(1..=22)
  others = List.filled_by(size_count - 1, at => "{at}").join(", ")
  expect slip_in("Sizes: S ({others})")?.line == if 2 <= size_count <= 20 { none } else { 1 }
}

test "sizes that are malformed, or have the same name, can't be read" {
  names =
    each("", "S", "S, M", "S (M", "S (M,)", "S (M) L", "S (X L)", "S (X_L)", "S (M, s)", "co 4")
  expect slip_in("Sizes: {names}\nco 4")?.line == 1
}

test "the sizes come once, before any row" {
  expect slip_in("{each("co 4", "Sizes: S (M)")}\nsizes: S (M)")
    == Unreadable { line: 2, reason: `"Sizes:" can only come once, before any row` }
}

// Every place where a count can stand.
const counted_lines: List<Text> = [
  "co N",
  "kN",
  "p N",
  "slN",
  "bo N",
  "m1 x N",
  "k2tog xN",
  "kN x N",
  "k to last N",
  "k to N before m",
  "hold N on a1",
  "hold N more on a",
  "(hold N more on a, k1) x 2",
  "hold to last N on a",
  "hold to N before m on a",
  "(kN, pN) x N",
  "(yo x N, k1) to last N",
  "(kN, turn) x N",
  "(hold N on a, rejoin a) x 2",
  "k1 [N sts].",
  "Rep last row N more times [N sts]",
]

test "any count may be graded, and each size gets its own number" {
  graded = each("2 (0, 3)", "2(0,3)", "02 ( 0 , 003 )")
  for line in counted_lines {
    for (size, number) in [("S", "2"), ("M", "0"), ("L", "3")] {
      expect actions("Sizes: S (M, L)\nk1\n{line.replace("N", graded)}", size)
        == actions("k1\n{line.replace("N", number)}")
    }
  }
}

test "a graded count needs sizes, and exactly one number for each" {
  for line in counted_lines {
    expect slip_in("k1\n{line.replace("N", "1 (1, 1)")}")
      == Unreadable { line: 2, reason: `"1 (1, 1)" is graded, but no "Sizes:" came before it` }
    for graded in [
      "1 (1)", "1 (1, 1, 1)", "1 (1,)", "1 (1 1)", "1 (1, -)", "(1, 1, 1)", "1 (1, 1)1",
      "1 (1, 1) (1, 1)", "1 (1, 4294967296)",
    ] {
      expect slip_in("Sizes: S (M, L)\nk1\n{line.replace("N", graded)}")?.line == 3
    }
  }
}

test "labels, names and the digits of a stitch aren't graded" {
  row = each(
    "Rows 1-2 (4): k1",
    "pm a1 (2)",
    "rejoin 1 (2)",
    "hold 1 on 1 (2)",
    "m1 (1)",
    "(m1(1), k1) x 2",
    "k2 (3)tog",
    "k2tog (3)",
  )
  expect slip_in("Sizes: S (M)\n{row}")?.line == 2
  expect instructions("Sizes: S (M)\nRow 5 (7, 9): k1")[0].label == "Row 5 (7, 9)"
}

test "each size has its own limits and rows, and the first line that any can't read is given" {
  (rows, line) = each(
    ("(turn) x 10000 (10000)\n(turn) x 1 (10001)", 3),
    ("k1\nRep last row 10000 (10000) more times\nRep last row 1 (10001) more times", 4),
    (
      "k1\nRep last row 1 (0) more time\nRep last 2 (1) rows 0 more times\nRep last 2 rows 0 more times",
      5,
    ),
    ("k1\nRep last 1 (0) rows 1 more time\nRep last 0 (1) rows 1 more time", 3),
  )
  expect slip_in("Sizes: S (M)\n{rows}")?.line == line
}

// --- Names ---

test "markers and holders are named, in either case" {
  expect actions("pm Side, sm, rm, hold 4 on neck, hold to m on left-arm, rejoin NECK, turn") == [
    :place_marker("side"),
    :slip_marker,
    :remove_marker,
    :hold("neck", :times(4)),
    :hold("left-arm", :before_marker(0)),
    :rejoin("neck"),
    :turn,
  ]
}

test "a holder may be named more" {
  expect actions("hold 2 on more, Hold 3 More On More")[..2]
    == [:hold("more", :times(2)), :hold_more("more", 3)]
}

table Syllable | text: Str {
  latin        | "a"
  french       | "É"
  vietnamese   | "e\u{302}\u{323}"
  turkish      | "İç"
  greek        | "\u{1f71}"
  cyrillic     | "Й"
  hebrew       | "שָׁ"
  arabic       | "أَ"
  hindi        | "\u{95c}ा"
  tamil        | "கொ"
  thai         | "เล็"
  khmer        | "ខ្មែ"
  korean       | "목"
  japanese     | "が"
  adlam        | "\u{1e900}\u{1e944}"
  digits       | "6-9"
}

type Word = List<Syllable> where 1 <= it.size <= 4

fn spelled(word: Word) -> Text { word.map(syllable => syllable.text).join("") }

fn ways_to_store(name: Str) -> List<Text> { [name, unicode.nfc(name), unicode.nfd(name)] }

test "a name in any alphabet is read, and is the same however it's stored" (word: Word) {
  for name in ways_to_store(spelled(word)) {
    expect sizes_in("Sizes: {name} (M, 2{name})") == [name, "M", "2{name}"]
    for same in ways_to_store(name) + [unicode.lower(name)] {
      read = actions(
        "pm {name}, hold 1 on {same}, hold to end on {same}\n(hold 1 more on {same}, rejoin {same}) x 1, pm {same}"
      )
      :place_marker(first) = read[0] else panic("it begins with a pm")
      expect read[1..] == [
        :hold(first, :times(1)),
        :hold(first, :before_end(0)),
        :end_row,
        :hold_more(first, 1),
        :rejoin(first),
        :place_marker(first),
        :end_row,
      ]
      expect unicode.nfc(first) == unicode.nfc(unicode.lower(name))
      expect slip_in("Sizes: {name} ({same})")?.reason == "two sizes have the same name"
    }
  }
}

test "names that differ by an accent or a vowel sign are different" {
  (one, other) = each(("cote", "co\u{302}te"), ("é", "e\u{300}"), ("कि", "की"), ("เลก", "เล็ก"))
  read = actions("Sizes: {one} ({other})\npm {one}, pm {other}")
  expect read[0] != read[1]
}

test "a dotted capital I names the same holder as an i" {
  read = actions("rejoin İç, rejoin iç")
  expect read[0] == read[1]
}

test "ß and SS are the same size, but different holders" {
  expect slip_in("Sizes: groß (GROSS)")?.reason == "two sizes have the same name"
  expect actions("rejoin groß, rejoin GROSS")[..2] == [:rejoin("groß"), :rejoin("gross")]
}

test "a name is shown with its accents joined to their letters, and its letters as written" {
  expect actions("pm E\u{301}\u{f900}")[0] == :place_marker("é\u{f900}")
}

test "a name can't begin with an accent, or have a symbol, a joiner or a non-joiner" {
  name = each("\u{301}a", "a\u{301}!", "a=\u{338}", "a€", "a\u{202e}", "a\u{200d}b", "a\u{200c}b")
  line = each("Sizes: S ({name})", "pm {name}", "hold 1 on {name}", "rejoin {name}")
  expect slip_in(line)?.line == 1
}
