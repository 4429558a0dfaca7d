import ./one_size

// The last instruction of each pattern here stops the check.
fn lines(text: Str) -> List<Text> {
  outcome = one_size.check(text)
  draw(outcome.knitting, outcome.counts).lines().map(line => "{line}")
}

test "both pairs of needles are drawn with their tips aligned" {
  expect lines("co 6, pm a, co 4\nk1, pm b, yo, ssk, k99") == [
    `By stitches  O=uuuuuu[a]u=>  <=\o[b]v=O`,
    `By counts     O=(6)[a](1)=>  <=(2)[b](1)=O`,
    `Key: u co, v k, o yo, \ ssk, [name] marker, (9) nine stitches. The row starts at the right.`,
  ]
}

test "the tips are aligned when a marker's name has wide characters" {
  expect lines("co 1, pm 袖口\nk9")[..2]
    == ["By stitches  O=u[袖口]=>  <==O", "By counts        O=(1)=> [袖口] <==O"]
}

test "the counts don't say which needle has a marker at the tips" {
  expect lines("co 1, pm a, k1")[..2]
    == ["By stitches  O==>  <=[a]u=O", "By counts    O==> [a] <=(1)=O"]
}

test "a long run is shortened, and still adds up" {
  expect lines("co 15\nk99")[0] == "By stitches  O=uuuuuuuuuuuuuuu=>  <==O"
  expect lines("co 16\nk99")[0] == "By stitches  O=uuuuu(6)uuuuu=>  <==O"
}

test "a holder is drawn from the side that's facing" {
  expect lines("co 2, pm a, co 1\nhold 3 on b, k1")[2] == "Holder b  |=uu[a]u=|"
  expect lines("co 2, pm a, co 1\nhold 3 on b\nk1")[2] == "Holder b  |=u[a]uu=|"
}
