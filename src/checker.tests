import ./compared { checked }
import ./model { Model }
import ./moves { Few, Move, Name, Opening }
import ./one_size { check }
import ./pattern { Kind }

fn stopped_at(outcome: Outcome) -> Text {
  stop = outcome.stop else panic("it didn't stop")
  "{stop.instruction.line}: {stop.instruction.text}"
}

test "the two agree on short rows, a holder and markers" {
  outcome = check("co 4, pm a, co 4\nk6, turn\np to m, m1, sm, p to end\nhold 6 on b, bo to end")
  expect outcome.verdict() == :sound and outcome.counts.markers["a"] == :on_holder("b")
  expect check("").verdict() == :sound
}

test "the check stops at the instruction that's short of stitches" {
  outcome = check("co 5\nk3, k2tog x 2, co 9\nk99")
  expect outcome.verdict() == :both_refuse and stopped_at(outcome) == "2: k2tog x 2"
  expect outcome.knitting.made == 8
}

test "the counts pass two touching markers as one" {
  outcome = check("co 2, pm c, co 3, pm b, pm a, co 2\n(k to m, sm) x 3, k to end")
  expect outcome.verdict() == :disagree and stopped_at(outcome) == "2: k to m"
  expect Tally.of(outcome.knitting).left == 5 and outcome.counts.left == 2
}

test "the counts don't turn a held marker with the work" {
  outcome = check("co 3, pm a, co 1\nhold to end on b\nrejoin b, k to end")
  expect outcome.verdict() == :disagree and stopped_at(outcome) == "3: rejoin b"
  expect Tally.of(outcome.knitting).markers["a"] == :in_row(3)
  expect outcome.counts.markers["a"] == :in_row(1)
}

test "the counts let a decrease reach across a marker" {
  outcome = check("co 1, pm a, co 1\nk2tog")
  expect outcome.verdict() == :disagree and outcome.stop?.refusal == :marker_in_the_way("a")
}

test "any one count or marker that differs stops the check at once" {
  same = Tally { left: 0, right: 2, holders: Map(), markers: Map() }
  Counter.tally.answer_next(
    each(
      Tally { ..same, left: 1 },
      Tally { ..same, right: 1 },
      Tally { ..same, holders: Map.of_pairs([("a", 0)]) },
      Tally { ..same, markers: Map.of_pairs([("a", :in_row(0))]) },
    )
  )
  outcome = check("co 2\nk2")
  expect outcome.verdict() == :disagree and stopped_at(outcome) == "1: co 2"
}

fn has_touching_markers(knitting: Needles) -> Bool {
  row = Model.of(knitting).row
  any at in 1..row.size { row[at - 1] is :marker(_) and row[at] is :marker(_) }
}

// Whether the work was turned when each marker was last on the needles.
type Sides = Map<Text, Bool>

fn turns_a_held_marker(knitting: Needles, action: Action, sides: Sides) -> Bool {
  action is :rejoin(name)
    and knitting.holders.get(name) is some(holder)
    and holder.items.any(
      item => item is :marker(marker) and sides[marker.value] != knitting.is_turned
    )
}

// The three things that README.md says the counts can't see.
fn is_hidden_from_counts(knitting: Needles, action: Action, sides: Sides) -> Bool {
  var trial = copy knitting
  try_to_follow(edit trial, action) is some(:marker_in_the_way(_))
    or has_touching_markers(trial)
    or turns_a_held_marker(knitting, action, sides)
}

// This goes on after a refusal, which changes neither checker, so that it gets far into a pattern.
fn expect_agreement(generated: [Move]) {
  var counter = Counter.start(), knitting = Needles.new(), sides = Map<Text, Bool>()
  start: List<Move> = [
    :stitches(:co, 4),
    :pm(:a),
    :stitches(:co, 4),
    :pm(:b),
    :stitches(:co, 1),
    :turn,
  ]
  for move in start + generated {
    var reader = Reader.open(move.text())
    while reader.next() is some(Instruction { action, .. }) {
      if action is :end_row and move is not :finish_row(_) { break }
      if is_hidden_from_counts(knitting, action, sides) { break }

      expect (try_to_follow(edit knitting, action) is none) == (counter.follow(reader) is none)
      expect Tally.of(knitting) == counter.tally()
      for name, spot in Tally.of(knitting).markers {
        if spot is :in_row(_) { sides[name] = knitting.is_turned }
      }
    }
  }
}

test "the two agree on everything that the counts can see" (generated: List<Move>) {
  expect_agreement(generated)
}

data Shaping { turns: Bool, kind: Kind, times: Few, other: Move, holder: Name, count: Few }

type Shapings = List<Shaping> where it.size <= 8

// Either the `hold_more` or the `hold` goes ahead, and so does one rejoin that the counts can see.
test "the two agree on the markers of holders that have grown" (steps: Shapings) {
  var all: List<Move> = [
    :stitches(:kfb, 4),
    :hold(:a, 2),
    :stitches(:kfb, 1),
    :pm(:c),
    :stitches(:kfb, 2),
    :turn,
  ]
  for Shaping { turns, kind, times, other, holder, count } in steps {
    all.extend([:stitches(kind, times), other, :hold_more(holder, count), :hold(holder, count)])
    if turns { all.push(:turn) }
    all.push(:hold_more(:a, 2))
  }

  for holder in Name.all { all.extend([:rejoin(holder), :turn, :rejoin(holder)]) }
  expect_agreement(all)
}

type ShortList = List<Move> where it.size <= 24

// A move that stops the check is tried and then left out, so that the pattern can go on.
test "any pattern stops where it should, and is drawn as it is" (
  opening: Opening,
  generated: ShortList,
) {
  var kept = List<Move>()
  for move in generated {
    if checked(moves.pattern_of(opening, kept + [move])).stop is none { kept.push(move) }
  }
}

test "a decrease stops the check just when a marker is inside it" {
  (kind, takes) = each((Kind.k2tog, 2), (Kind.p2tog, 2), (Kind.ssk, 2), (Kind.k3tog, 3))
  for distance in 0..=2 * takes + 3 {
    // A marker this far into the row, and two repeats of a stitch and a decrease.
    text = "co {2 * takes + 3 - distance}, pm a, co {distance}\n(k1, {kind.name}) x 2, k1"
    outcome = checked(text)
    if distance < 2 * (takes + 1) and distance % (takes + 1) > 1 {
      expect outcome.verdict() == :disagree and outcome.stop?.refusal == :marker_in_the_way("a")
    } else {
      expect outcome.verdict() == :sound
    }
  }
}

test "a rejoin stops the check just when it's from the other side, and the marker is off center" {
  (near, far, turns) = (each(1..=3), each(1..=3), each(0..=3))
  outcome = checked(
    "co {far}, pm a, co {near}\nhold to end on b, {"turn, ".repeat(turns)}rejoin b, k to end"
  )
  if turns % 2 == 1 and near != far {
    expect outcome.verdict() == :disagree and stopped_at(outcome) == "2: rejoin b"
    expect Tally.of(outcome.knitting).markers["a"] == :in_row(far)
    expect outcome.counts.markers["a"] == :in_row(near)
  } else {
    expect outcome.verdict() == :sound
  }
}

test "touching markers, with any three instructions at them" {
  opening = each("co 2, pm a, pm b, co 1\nk1", "co 1, pm c, co 1, pm b, pm a\nk0")
  steps = ["sm", "rm", "turn", "m1", "k1", "k to m", "hold 1 on h"]
  first = each(0..steps.size)
  for second in steps {
    for third in steps {
      _ = checked("{opening}, {steps[first]}, {second}, {third}, turn")
    }
  }
}

// Ways to come to an instruction with no stitch on either needle.
const bare_starts: List<Text> = [
  "",
  "pm a, ",
  "pm a\n",
  "pm a, turn\n",
  "co 2\nbo 2, ",
  "pm a, co 2\nhold 2 on a, ",
  "co 1, pm a, co 1\nhold 2 on a, turn\nturn\n",
]

test "on bare needles, nothing goes along the row, and only a cast-on makes the first stitch" (
  move: Move,
) {
  for start in bare_starts {
    first_made = check("{start}turn").knitting.made
    outcome = checked("{start}{move.text()}, turn")
    expect outcome.verdict() != :disagree
    if outcome.verdict() is :sound {
      expect not move.text().contains(" to ")
      for item in outcome.knitting.left {
        if item is :stitch(stitch) and stitch.number == first_made { expect stitch.kind == :co }
      }
    }
  }
}

test "a row's end takes the markers off bare needles, and no others" (
  opening: Opening,
  move: Move,
) {
  for last in ["k0", "k to end", "bo to last 1, k1", "bo to end", "hold to end on z"] {
    row = "{opening.text}, turn\n{move.text()}, {last}"
    (turned, ended) = (checked("{row}, turn"), checked(row))
    if turned.stop is not none or turned.counts.right > 0 { continue }

    var due = copy turned.counts
    if due.left == 0 { due.markers.retain((_, spot) => spot is :on_holder(_)) }
    expect ended.stop is none and ended.counts == due
  }
}

fn line_past_limit(text: Str) -> Size? {
  _ = check(text) catch TooLarge { line, .. } { return line }
  none
}

test "the check stops at the line that would make one stitch too many" (
  opening: Opening,
  move: Move,
) {
  start = moves.pattern_of(opening, [move])
  before = check(start)
  text = "{start}\nco {10_000_001 - before.knitting.made}\nk99"
  if before.stop is none {
    expect line_past_limit(text) == start.lines().size + 1
  } else {
    expect check(text).stop == before.stop
  }
}

test "an instruction that lacks its stitches is refused for that, however large it is" {
  expect check("co 10\nk4000000000").stop?.refusal == :too_few(4_000_000_000, 10)
  expect check("co 3\n(k2, co 4000000000) to end").stop?.refusal == :uneven(2, 3)
  expect check("yo x 4000000000").stop?.refusal == :no_stitches
}

test "one that has its stitches is stopped before it makes any, however large it is" {
  row = each(
    "co 4000000000",
    "co 4294967295 x 4294967295",
    "(k2tog{", co 4294967295".repeat(4000)}) to end",
  )
  expect check("co 9999, pm a, co 1\n{row}") fails TooLarge { line: 2, .. }
}

test "a true printed count changes nothing that follows, and both refuse any other" (
  opening: Opening,
  move: Move,
  next: Move,
) {
  for ending in ["turn", "k to end"] {
    start = "{opening.text}, turn\n{move.text()}, {ending}"
    before = check(start)
    if before.stop is not none { continue }

    actual = Int(before.counts.left + before.counts.right)
    rest = "\n{next.text()}, turn"
    expect checked("{start} [{actual} sts]{rest}") == check(start + rest)
    for printed in [actual + 1, (actual - 1).abs(), 4_294_967_295] {
      outcome = checked("{start} [{printed} sts]{rest}")
      expect outcome.stop?.refusal == :wrong_count(u32(printed), actual)
      expect outcome.stop?.older_refusal == "says {printed}, has {actual}"
      expect Outcome { ..outcome, stop: none } == before
    }
  }
}
