// Tests the running counts, stitchcount/counter.py. These call the real Python, in its sandbox.
import ./older { Counter, Reader }
import ./tally { Spot, Tally }

// Returns the counts at the end or at the first refusal, and the reason for that.
fn count(text: Str) -> (Tally, Text?) {
  var reader = Reader.open(text), counter = Counter.start()
  while reader.next() is not none {
    if counter.follow(reader) is some(reason) { return (counter.tally(), reason) }
  }

  (counter.tally(), none)
}

fn spot(text: Str) -> Spot { count(text).0.markers["a"] }

test "it counts the needles and holders through a partial row" {
  (counts, refusal) = count("co 12\nkfb, hold 3 on neck, k3tog, bo 1, turn")
  expect refusal is none and counts.left == 3 and counts.right == 4
  expect counts.holders == Map.of_pairs([("neck", 3)])
}

test "a marker's number follows increases, decreases, holders and turns" {
  start = "co 2, pm a, co 4\n"
  expect spot(start) == :in_row(4)
  expect spot(start + "k to m, m1, sm, yo x 2, k2tog") == :in_row(3)
  expect spot(start + "(k2, kfb) x 2") == :in_row(3)
  expect spot(start + "k1, hold 5 on b") == :on_holder("b")
  expect spot(start + "k1, hold 5 on b, rejoin b, k5") == :in_row(2)
}

test "it refuses an instruction that's short of stitches, and keeps its counts" {
  expect count("co 4\nk2tog x 3") == (count("co 4").0, "needs 6, has 4")
}

// The counts use no memory for a stitch, so nothing keeps them within a Size, or an Int.
test "the counts and markers arrive exactly, however large the numbers" (cast: u32, times: u32) {
  (counts, refusal) =
    count("co {cast} x {times}, co {cast} x {times}, pm a, turn, co {cast} x {times}")
  made = i128(cast) * times
  expect refusal == if made > 0 { "{2 * made} left unworked" } else { none }
  expect counts.left == 2 * made and counts.right == made
  expect counts.markers.get("a") == if made > 0 { Spot.in_row(made) } else { none }
  expect count("co 1, co {cast} x {times}\nhold to end on b").0.holders["b"] == made + 1
}
