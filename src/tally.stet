// The counts and markers that both checkers can give, and so are compared on.
import ./needles { Item, Needles, stitch_count }

// Where a marker is. In the row, that's after some number of stitches, whichever needle has them.
pub type Spot = in_row(after: Size) | on_holder(holder: Text)

pub data Tally { left: Size, right: Size, holders: Map<Text, Size>, markers: Map<Text, Spot> }

pub fn Tally.of(knitting: Needles) -> Tally {
  var holders = Map<Text, Size>(), markers = Map<Text, Spot>(), passed = 0

  // This reads the row from the needles, since a copy of it would take as much memory again.
  for item in knitting.right { note(item, edit passed, edit markers) }
  for item in reverse knitting.left { note(item, edit passed, edit markers) }

  for name, holder in knitting.holders {
    holders[name] = stitch_count(holder.items)
    for item in holder.items {
      if item is :marker(marker) { markers[marker.value] = :on_holder(name) }
    }
  }

  Tally { left: stitch_count(knitting.left), right: stitch_count(knitting.right), holders, markers }
}

fn note(item: Item, edit passed: Int, edit markers: Map<Text, Spot>) {
  match item {
    :stitch(_) => passed += 1
    :marker(marker) => markers[marker.value] = :in_row(passed)
  }
}
