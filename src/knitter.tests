import ./by_stitches { knit, numbers, refusal_of }
import ./model { Model }
import ./moves { Few, Move, Name, Opening }
import ./older { Reader }
import ./tally { Tally }

fn kinds(items: [Item]) -> Text {
  names = items.map(item => match item {
    :stitch(stitch) => "{stitch.kind.name}"
    :marker(name) => "[{name.value}]"
  })

  names.join(" ")
}

// The left needle has the last row's stitches, with its first at the knob.
fn last_row(text: Str) -> Text { kinds(knit(text).left) }

test "a motif is repeated as far as it's told" {
  expect last_row("co 6\n(yo, k2tog) x 2, p2") == "yo k2tog yo k2tog p p"
  expect last_row("co 5\n(k1, p1) to last 1, kfb") == "k p k p kfb kfb"
  expect last_row("co 1, pm a, co 3\np to 2 before m, ssk, sm, k to end") == "p ssk [a] k"
  expect last_row("co 1, pm a, co 1\nk to m, rm, k1, p to end") == "k k"
}

test "an instruction may use the last stitch, and no more" {
  expect last_row("co 4\nk2tog x 2") == "k2tog k2tog"
  expect knit("co 4\nk1, k2tog x 2") fails Refusal.too_few(4, 3)
  expect knit("co 4\nhold 5 on a") fails Refusal.too_few(5, 4)
  expect knit("co 4\nk to last 5") fails Refusal.too_few(5, 4)
  expect knit("bo 1") fails Refusal.too_few(1, 0)
  expect knit("co 4\n(k3tog x 4294967295) x 10000") fails Refusal.too_few(_, 4)
  expect knit("co 4\nk4294967295 x 4294967295") fails Refusal.too_few(_, 4)
}

test "stitches that are held, or were left behind by a turn, aren't available" {
  expect knit("co 6\nk4, turn\np5") fails Refusal.too_few(5, 4)
  expect knit("co 6\nk4, hold 2 on a\np5") fails Refusal.too_few(5, 4)
}

test "a holder takes the markers between its stitches, and not those at its ends" {
  knitting = knit("co 1, pm a, co 1, pm b, co 1, pm c, co 1\nk1, hold 2 on neck, k1")
  expect kinds(knitting.left) == "k [c] [a] k"
  expect kinds(knitting.holders["neck"].items) == "co [b] co"
}

test "what a knitter couldn't do is refused" {
  expect knit("co 10\n(k2, p2) to end") fails Refusal.uneven(4, 10)
  expect knit("co 2\nyo to end") fails Refusal.endless
  expect knit("co 2\nk to m") fails Refusal.no_marker_ahead
  expect knit("co 5, pm a, co 1\nk to 2 before m") fails Refusal.too_few_before_marker(2, 1)
  expect knit("co 1, pm a, co 1\n{each("sm", "rm")}") fails Refusal.no_marker_at_tip
  expect knit("co 1, pm a, co 1\nk2tog") fails Refusal.marker_in_the_way("a")
  expect knit(
    "co 1, pm a, co 1\n{each("k0", "k2", "hold 2 on b")}, pm a"
  ) fails Refusal.marker_in_use("a")
  expect knit("co 2\nhold 1 on a, hold 1 on a") fails Refusal.holder_in_use("a")
  expect knit("co 2\nhold 1 on a, rejoin a, rejoin a") fails Refusal.no_holder("a")
  expect knit("co 5\nk3") fails Refusal.unworked(2)
}

fn follow_both(edit knitting: Needles, edit plain: Model, action: Action) {
  expect refusal_of(edit knitting, action) == plain.follow(action)
  expect Model.of(knitting) == plain
  expect Tally.of(knitting) == plain.tally()
}

// This passes over no kind of instruction, and goes on after a refusal.
fn compare_with_plain(text: Str) {
  var reader = Reader.open(text)
  var knitting = Needles.new(), plain = Model {}
  while reader.next() is some(instruction) {
    follow_both(edit knitting, edit plain, instruction.action)

    // Increases can multiply the row again and again, and the plain knitter's time is quadratic.
    if plain.row.size > 10_000 { break }
  }
}

test "every stitch, marker and refusal is a plain knitter's" (
  opening: Opening,
  generated: List<Move>,
) {
  compare_with_plain(moves.pattern_of(opening, generated))
}

test "more stitches go on a holder as a plain knitter's do" (
  opening: Opening,
  steps: List<(Move, Name, Few)>,
) {
  var knitting = knit("{opening.text}, co 20, turn, k8, hold 2 on c, k4, turn")
  var plain = Model.of(knitting)
  for (move, holder, count) in steps {
    follow_both(edit knitting, edit plain, move.action())
    follow_both(edit knitting, edit plain, :hold_more(holder.name, u32(count)))
    if plain.row.size > 10_000 { break }
  }
}

type Handling = hold(Name, Few) | rejoin(Name) | slip(Few) | bind_off | cast_on | turn

test "pieces within pieces move as a plain knitter's do" (steps: List<Handling>) {
  for opening in [
    "sl5, hold 1 on z, hold 2 on a, turn, sl2, turn, hold 4 on b, turn, sl1, turn, hold 2 on c",
    "sl2, hold 1 on b, sl1, hold 1 on a, sl1, hold 1 more on b, sl2, hold 1 more on a, turn, sl2",
  ] {
    var knitting = knit("co 7, pm a, co 7\n{opening}, turn, turn")
    var plain = Model.of(knitting)
    for step in steps {
      // Either the `hold_more` or the `hold` goes ahead.
      tried: List<Move> = match step {
        :hold(holder, count) => [:hold_more(holder, count), :hold(holder, count)]
        :rejoin(holder) => [:rejoin(holder)]
        :slip(count) => [:stitches(:sl, count)]
        :bind_off => [:stitches(:bo, 1)]
        :cast_on => [:stitches(:co, 1)]
        :turn => [:turn]
      }

      for move in tried { follow_both(edit knitting, edit plain, move.action()) }
    }
  }
}

type Holding = slip(Few) | hold_more(Name, Few) | turn

// Slipping makes no stitches, so the fabric's order stays that of the cast-on's numbers.
test "every holder is in the fabric's order, wherever its stitches came from" (
  steps: List<Holding>,
) {
  var knitting = knit("co 24\nhold 1 on a, sl9, hold 2 on b, hold 0 on c, sl2, turn")
  for step in steps {
    _ = refusal_of(edit knitting, match step {
      :slip(count) => Move.stitches(:sl, count).action()
      :hold_more(holder, count) => :hold_more(holder.name, u32(count))
      :turn => :turn
    })

    for holder in Name.all {
      held = numbers(knitting.held(holder.name) else panic("it's in use"))
      expect held == if knitting.is_turned { held.sorted() } else { held.sorted().reversed() }
    }
  }
}

type FewMoves = List<Move> where it.size <= 8

test "after any turn, a new stitch lies beside the left needle's next" (
  generated: FewMoves,
  count: Few,
) {
  var knitting = knit("co 20\nhold 1 on a, k8, hold 2 on b, k4, hold 2 on z, turn")
  for move in generated {
    _ = refusal_of(edit knitting, move.action())
    for kind in [Kind.yo, :m1, :co] {
      var trial = copy knitting
      _ = refusal_of(edit trial, :hold_more("z", u32(count)))
      follow(edit trial, :turn)
      next = numbers(trial.left).last() else continue
      follow(edit trial, Move.stitches(kind, 1).action())
      expect place_of(trial.made - 1, trial) + 1 == place_of(next, trial)
    }
  }
}

fn place_of(stitch: Size, knitting: Needles) -> Size {
  fabric = Model.of(knitting).fabric
  fabric.find_where(entry => entry is :stitch(number, _) and number == stitch)
    else panic("it's in the fabric")
}

test "a row that grows fivefold each time" {
  text = "co 2\n" + "(yo x 3, kfb) to end\n".repeat(9)
  expect knit(text).left.size == 3_906_250
  compare_with_plain(text)
}

test "a motif that needs more stitches than any needle could hold is refused as short" {
  var knitting = Needles.new()
  motif = List.filled(6_000_000, Run { kind: :k3tog, times: u32.max_value() })
  expect follow(edit knitting, :work(motif, :times(1))) fails Refusal.too_few(_, 0)
}

test "billions of repeats of no stitches take no time" {
  expect last_row("co 2\n(k0 x 4000000000) x 100, p2") == "p p"
}

// A repeat that takes or makes a stitch is soon refused, so only an empty one can go this often.
test "no motif takes long, however often it's repeated" (runs: List<(Kind, Few)>) {
  var knitting = knit("co 4")
  for motif in [
    runs.map(((kind, times)) => Run { kind, times: u32(times) }),
    runs.map(((kind, _)) => Run { kind, times: 0 }),
  ] {
    follow(edit knitting, :work(motif, :times(u32.max_value()))) catch _ {
      expect motif.any(run => run.times > 0)
    }

    expect Model.of(knitting) == Model.of(knit("co 4"))
  }
}
