// The counts and markers that both checkers can give, and so are compared on.
import ./needles { Item, Needles, marker_copies, stitch_count }

// The older checker uses no memory for a stitch, so it can count far more than a Size holds.
pub type Count = i128 where it >= 0

// Where a marker is. In the row, that's after some number of stitches, whichever needle has them.
pub type Spot = in_row(after: Count) | on_holder(holder: Text)

pub data Tally { left: Count, right: Count, holders: Map<Text, Count>, markers: Map<Text, Spot> }

// True if every count and marker in the tally is right, and it leaves none out.
pub spec fn Tally.is_true_of(self, knitting: Needles) -> Bool {
  @left == stitches_in(knitting.left)
    and @right == stitches_in(knitting.right)
    and every name: Text {
      @holders.get(name) == knitting.holders.get(name).map(holder => stitches_in(holder.items))
    }
    and every name: Text { is_at(knitting, name, @markers.get(name)) }
}

spec fn is_at(knitting: Needles, marker: Str, spot: Spot?) -> Bool {
  match spot {
    some(:in_row(after)) => comes_after(knitting.row(), marker, after)
    some(:on_holder(holder)) => is_on(knitting, holder, marker)
    none => knitting.places_of_marker(marker) == 0
  }
}

spec fn stitches_in(items: [Item]) -> Int { items.count(item => item is :stitch(_)) }

spec fn comes_after(row: [Item], name: Str, stitches: Int) -> Bool {
  any at, item in row {
    item is :marker(marker) and marker.value == name and stitches_in(row[..at]) == stitches
  }
}

spec fn is_on(knitting: Needles, holder: Str, name: Str) -> Bool {
  knitting.holders.get(holder) is some(held) and marker_copies(held.items, name) > 0
}

// So comparing another tally with a true one says whether it's true too.
pub proof fn only_one_is_true(knitting: Needles, ours: Tally, other: Tally) {
  require ours.is_true_of(knitting)
  claim other.is_true_of(knitting) == (ours == other)

  if other.is_true_of(knitting) {
    prove every name: Text { ours.markers.get(name) == other.markers.get(name) } by {
      has_one_spot(knitting, name, ours.markers.get(name), other.markers.get(name))
    }
  }
}

proof fn has_one_spot(knitting: Needles, name: Text, first: Spot?, second: Spot?) {
  require is_at(knitting, name, first) and is_at(knitting, name, second)
  claim first == second

  prove knitting.places_of_marker(name) <= 1
  prove marker_copies(knitting.row(), name) <= knitting.places_of_marker(name)

  if first is some(:in_row(after)) { prove marker_copies(knitting.row(), name) > 0 }
  if second is some(:in_row(after)) { prove marker_copies(knitting.row(), name) > 0 }
  if first is some(:in_row(a)) and second is some(:in_row(b)) { prove a == b }
}

pub fn Tally.of(knitting: Needles) -> Tally {
  claim result.is_true_of(knitting)

  var holders = Map<Text, Count>(), markers = markers_in_row(knitting)
  for name, holder in knitting.holders {
    invariant every other: Text {
      holders.get(other)
        == if _rest.has(other) {
          none
        } else {
          knitting.holders.get(other).map(held => stitch_count(held.items))
        }
    }

    invariant every marker: Text {
      match markers.get(marker) {
        some(:in_row(after)) => comes_after(knitting.row(), marker, after)
        some(:on_holder(other)) => is_on(knitting, other, marker)
        none => marker_copies(knitting.row(), marker) == 0
          and every other, held in knitting.holders {
            _rest.has(other) or marker_copies(held.items, marker) == 0
          }
      }
    }

    holders[name] = stitch_count(holder.items)
    note_held(edit markers, name, holder.items)
  }

  Tally { left: stitch_count(knitting.left), right: stitch_count(knitting.right), holders, markers }
}

fn note_held(edit markers: Map<Text, Spot>, holder: Str, items: [Item]) {
  claim every name: Text {
    markers.get(name)
      == if marker_copies(items, name) > 0 {
        Spot.on_holder(holder)
      } else {
        (old markers).get(name)
      }
  }

  for item in items {
    if item is :marker(marker) { markers[marker.value] = :on_holder(holder) }
  }
}

// This reads the row from the needles, since a copy of it would take as much memory again.
fn markers_in_row(knitting: Needles) -> Map<Text, Spot> {
  claim are_markers_of(result, knitting.row())

  var markers = Map<Text, Spot>(), passed = 0
  for at in 0..knitting.right.size + knitting.left.size {
    invariant passed == stitches_in(knitting.row()[..at])

    match knitting.item_at(at) {
      :stitch(_) => passed += 1
      :marker(marker) => markers[marker.value] = :in_row(passed)
    }
  }

  markers
}

spec fn are_markers_of(markers: Map<Text, Spot>, row: [Item]) -> Bool {
  every name: Text {
    match markers.get(name) {
      some(spot) => spot is :in_row(after) and comes_after(row, name, after)
      none => marker_copies(row, name) == 0
    }
  }
}
