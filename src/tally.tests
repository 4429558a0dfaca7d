test "a tally has the counts, and where each marker is" {
  var knitting = Needles.new()
  for marker in ["a", "b", "c"] {
    knitting.work(:co)
    knitting.place_marker(marker)
  }

  knitting.turn()
  knitting.work(:yo)
  knitting.slip()
  knitting.hold("neck", 2)
  expect Tally.of(knitting) == Tally {
    left: 1,
    right: 1,
    holders: Map.of_pairs([("neck", 2)]),
    markers: Map.of_pairs([("a", :in_row(1)), ("b", :on_holder("neck")), ("c", :in_row(1))]),
  }
}
