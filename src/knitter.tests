import ./by_stitches { knit }
import ./compared { follow_both }
import ./model { Model }
import ./moves { Few, Move, Opening }
import ./older { Reader }

fn kinds(items: [Item]) -> Text {
  names = items.map(item => match item {
    :stitch(stitch) => "{stitch.kind.name}"
    :marker(name) => "[{name.value}]"
  })

  names.join(" ")
}

// The left needle has the last row's stitches, with its first at the knob.
fn last_row(text: Str) -> Text { kinds(knit(text).left) }

test "a motif is repeated as far as it's told" {
  expect last_row("co 6\n(yo, k2tog) x 2, p2") == "yo k2tog yo k2tog p p"
  expect last_row("co 5\n(k1, p1) to last 1, kfb") == "k p k p kfb kfb"
  expect last_row("co 1, pm a, co 3\np to 2 before m, ssk, sm, k to end") == "p ssk [a] k"
  expect last_row("co 1, pm a, co 1\nk to m, rm, k1, p to end") == "k k"
}

test "an instruction may use the last stitch, and no more" {
  expect last_row("co 4\nk2tog x 2") == "k2tog k2tog"
  expect knit("co 4\nk1, k2tog x 2") fails Refusal.too_few(4, 3)
  expect knit("co 4\nhold 5 on a") fails Refusal.too_few(5, 4)
  expect knit("co 4\nk to last 5") fails Refusal.too_few(5, 4)
  expect knit("bo 1") fails Refusal.too_few(1, 0)
  expect knit("co 4\n(k3tog x 4294967295) x 10000") fails Refusal.too_few(_, 4)
  expect knit("co 4\nk4294967295 x 4294967295") fails Refusal.too_few(_, 4)
}

test "stitches that are held, or were left behind by a turn, aren't available" {
  expect knit("co 6\nk4, turn\np5") fails Refusal.too_few(5, 4)
  expect knit("co 6\nk4, hold 2 on a\np5") fails Refusal.too_few(5, 4)
}

test "a holder takes the markers between its stitches, and not those at its ends" {
  knitting = knit("co 1, pm a, co 1, pm b, co 1, pm c, co 1\nk1, hold 2 on neck, k1")
  expect kinds(knitting.left) == "k [c] [a] k"
  expect kinds(knitting.holders["neck"].items) == "co [b] co"
}

test "what a knitter couldn't do is refused" {
  expect knit("co 10\n(k2, p2) to end") fails Refusal.uneven(4, 10)
  expect knit("co 2\nyo to end") fails Refusal.endless
  expect knit("co 2\nk to m") fails Refusal.no_marker_ahead
  expect knit("co 5, pm a, co 1\nk to 2 before m") fails Refusal.too_few_before_marker(2, 1)
  expect knit("co 1, pm a, co 1\n{each("sm", "rm")}") fails Refusal.no_marker_at_tip
  expect knit("co 1, pm a, co 1\nk2tog") fails Refusal.marker_in_the_way("a")
  expect knit(
    "co 1, pm a, co 1\n{each("k0", "k2", "hold 2 on b")}, pm a"
  ) fails Refusal.marker_in_use("a")
  expect knit("co 2\nhold 1 on a, hold 1 on a") fails Refusal.holder_in_use("a")
  expect knit("co 2\nhold 1 on a, rejoin a, rejoin a") fails Refusal.no_holder("a")
  expect knit("co 5\nk3") fails Refusal.unworked(2)
}

// This passes over no kind of instruction, and goes on after a refusal.
fn compare_with_plain(text: Str) {
  var reader = Reader.open(text)
  var knitting = Needles.new(), plain = Model {}
  while reader.next() is some(instruction) {
    follow_both(edit knitting, edit plain, instruction.action)

    // Increases can multiply the row again and again, and the plain knitter's time is quadratic.
    if plain.row.size > 10_000 { break }
  }
}

test "every stitch, marker and refusal is a plain knitter's" (
  opening: Opening,
  generated: List<Move>,
) {
  compare_with_plain(moves.pattern_of(opening, generated))
}

test "a row that grows fivefold each time" {
  text = "co 2\n" + "(yo x 3, kfb) to end\n".repeat(9)
  expect knit(text).left.size == 3_906_250
  compare_with_plain(text)
}

test "a motif that needs more stitches than any needle could hold is refused as short" {
  var knitting = Needles.new()
  motif = List.filled(6_000_000, Run { kind: :k3tog, times: u32.max_value() })
  expect follow(edit knitting, :work(motif, :times(1))) fails Refusal.too_few(_, 0)
}

test "billions of repeats of no stitches take no time" {
  expect last_row("co 2\n(k0 x 4000000000) x 100, p2") == "p p"
}

// A repeat that takes or makes a stitch is soon refused, so only an empty one can go this often.
test "no motif takes long, however often it's repeated" (runs: List<(Kind, Few)>) {
  var knitting = knit("co 4")
  for motif in [
    runs.map(((kind, times)) => Run { kind, times: u32(times) }),
    runs.map(((kind, _)) => Run { kind, times: 0 }),
  ] {
    follow(edit knitting, :work(motif, :times(u32.max_value()))) catch _ {
      expect motif.any(run => run.times > 0)
    }

    expect Model.of(knitting) == Model.of(knit("co 4"))
  }
}
