// Stitch 0 is at the left needle's knob, and the last one made is at its tip.
fn cast_on(count: Int) -> Needles {
  var needles = Needles.new()
  for _ in 0..count { needles.work(:co) }
  needles.turn()
  needles
}

fn names(items: [Item]) -> Text {
  items
    .map(item => match item {
      :stitch(stitch) => "{stitch.number}"
      :marker(name) => name.value
    })
    .join(" ")
}

fn names_in_row(needles: Needles) -> Text { names(needles.right + needles.left.reversed()) }

test "a decrease works its stitches into one new one" {
  var needles = cast_on(3)
  needles.work(:k2tog)
  expect names_in_row(needles) == "3 0"
  expect needles.worked == [Worked { number: 2, into: 3 }, Worked { number: 1, into: 3 }]
}

test "increases make new stitches, a slip keeps its own, and a bind-off finishes one" {
  var needles = cast_on(3)
  for kind in [Kind.kfb, :yo, :sl, :bo] { needles.work(kind) }
  expect names(needles.right) == "3 4 5 1" and needles.left.is_empty()
  expect needles.worked == [Worked { number: 2, into: 3 }] and needles.finished == [0]
}

test "a turn in the middle of a row reverses stitches and markers" {
  var needles = cast_on(3)
  needles.work(:k)
  needles.place_marker("a")
  needles.place_marker("b")
  expect names_in_row(needles) == "3 a b 1 0"
  needles.turn()
  expect names_in_row(needles) == "0 1 b a 3" and needles.next_marker() == "b"
}

test "a stitch slips the marker in front of it, and an increase doesn't" {
  var needles = cast_on(1)
  needles.work(:k)
  needles.place_marker("a")
  needles.turn()
  needles.work(:m1)
  needles.work(:k)
  expect names_in_row(needles) == "2 a 3"
}

test "a decrease can't reach across a marker" {
  var needles = cast_on(2)
  needles.work(:k)
  needles.place_marker("a")
  needles.work(:k)
  needles.turn()
  expect needles.work(:ssk) fails MarkerInTheWay { marker: "a" }
  expect names_in_row(needles) == "3 a 2"
}

test "held stitches and their markers turn with the work" {
  var needles = cast_on(3)
  needles.slip()
  needles.slip()
  needles.place_marker("a")
  needles.slip()
  needles.turn()
  needles.hold("neck", 1)
  expect names_in_row(needles) == "2"

  (turns, row) = each((0, "0 a 1 2"), (1, "2 1 a 0"), (2, "0 a 1 2"))
  for _ in 0..turns { needles.turn() }
  needles.rejoin("neck")
  expect names_in_row(needles) == row and needles.holders.is_empty()
}
