// The knitting itself: every stitch that has been made, and the moves that hands can make with
// them.
import ./gaps { Gaps, Rejoin, is_merge_of }
import ./pattern { Kind }

// The most stitches that a pattern may make. This limit is the magazine's.
pub const max_stitches = 10_000_000

// Stitches are numbered in the order that they're made.
pub data Stitch { number: Size, kind: Kind }

// A marker's name is boxed because every stitch takes as much room as a marker does.
pub type Item = stitch(Stitch) | marker(Box<Text>)

// The items are in the order that they had on the left needle, and `was_turned` says which side of
// the work was facing then.
pub data Holder { items: List<Item>, was_turned: Bool }

// Each needle's items run from its knob to its tip.
pub type Needles {
  pub readonly left: List<Item> = [],
  pub readonly right: List<Item> = [],
  pub readonly holders: Map<Text, Holder> = Map(),
  pub readonly gaps: Gaps = Gaps {},
  pub readonly is_turned: Bool = false,
  pub readonly made: Size = 0,
  pub readonly worked: List<Worked> = [],
  pub readonly finished: List<Size> = [],
}
  // Every stitch made is in exactly one place, and no other stitch is anywhere.
  claim every number: Int { @places_of(number) == Int(0 <= number < @made) }
  // No marker is in two places.
  claim every name: Text { @places_of_marker(name) <= 1 }
  // The fabric has a place for everything that's held.
  claim every name: Text {
    @gaps.room_for(name) == (@holders.get(name)?.items.size else 0)
  }
  // A stitch is only worked into one that was really made.
  claim every entry in @worked { entry.into < @made }
  // No pattern can fill the memory with stitches.
  claim @made <= 10_000_000

// A kfb makes two stitches from one, and `into` is the first of them.
pub data Worked { number: Size, into: Size }

spec fn Needles.places_of(self, number: Int) -> Int {
  copies(@left, number)
    + copies(@right, number)
    + @holders.values().sum(holder => copies(holder.items, number))
    + @worked.count(entry => entry.number == number)
    + @finished.count(finished => finished == number)
}

pub spec fn copies(items: [Item], number: Int) -> Int {
  items.count(item => item is :stitch(stitch) and stitch.number == number)
}

pub spec fn Needles.places_of_marker(self, name: Str) -> Int {
  marker_copies(@left, name)
    + marker_copies(@right, name)
    + @holders.values().sum(holder => marker_copies(holder.items, name))
}

pub spec fn marker_copies(items: [Item], name: Str) -> Int {
  items.count(item => item is :marker(marker) and marker.value == name)
}

pub fn stitch_count(items: [Item]) -> Size { items.count(item => item is :stitch(_)) }

pub fn Needles.new() -> Needles { Needles {} }

// True if neither needle has a stitch, whatever markers or holders there are.
pub fn Needles.is_bare(self) -> Bool {
  claim result == (stitch_count(@left) + stitch_count(@right) == 0)

  @left.all(item => item is :marker(_)) and @right.all(item => item is :marker(_))
}

// What's on both needles, from the start of the row to its end.
pub spec fn Needles.row(self) -> [Item] { @right + @left.reversed() }

// One item of the row, which isn't copied.
pub fn Needles.item_at(self, at: Size) -> read Item {
  require at < @right.size + @left.size
  claim result == @row()[at]

  if at < @right.size { @right[at] } else { @left[@left.size - 1 - (at - @right.size)] }
}

// What working stitches may do. It takes from the left needle's tip and adds to the right one's,
// and any two stitches or markers that it spares stay in the same order.
pub spec fn Needles.keeps_order_of(self, before: Needles) -> Bool {
  @left.is_prefix_of(before.left)
    and before.right.is_prefix_of(@right)
    and before.worked.is_prefix_of(@worked)
    and before.finished.is_prefix_of(@finished)
    and before.made <= @made
    and identical(@holders, before.holders)
    and @is_turned == before.is_turned
    and markers_in(@row()) == markers_in(before.row())
    and every name: Text { @places_of_marker(name) == before.places_of_marker(name) }
    and every first: Item {
      every second: Item {
        if @has_spared(first, before) and @has_spared(second, before) {
          just(@row(), first, second) == just(before.row(), first, second)
        }
      }
    }
}

// True of a marker, and of a stitch that isn't new and hasn't been worked or finished off.
spec fn Needles.has_spared(self, item: Item, before: Needles) -> Bool {
  :stitch(stitch) = item else return true
  stitch.number < before.made
    and not @worked.any(entry => entry.number == stitch.number)
    and not @finished.has(stitch.number)
}

spec fn just(items: [Item], first: Item, second: Item) -> [Item] {
  items.filter(item => item == first or item == second)
}

pub spec fn markers_in(items: [Item]) -> [Item] { items.filter(item => item is :marker(_)) }

// True if `left` is `before` without its next `count` stitches, and still has any marker after
// them.
pub spec fn has_lost(left: [Item], before: [Item], count: Int) -> Bool {
  left.is_prefix_of(before)
    and stitch_count(left) == stitch_count(before) - count
    and (left.size == before.size or before[left.size] is :stitch(_))
}

// True if a marker lies between two of the `count` stitches that follow the next `skipped` ones.
pub spec fn has_marker_inside(left: [Item], skipped: Int, count: Int) -> Bool {
  any at, item in left {
    item is :marker(_) and skipped < stitch_count(left[at..]) < skipped + count
  }
}

// What's on a holder, as it would lie on the left needle with this side of the work facing.
pub fn Needles.held(self, name: Str) -> List<Item>? {
  holder = try @holders.get(name)
  if holder.was_turned == @is_turned { holder.items } else { holder.items.reversed() }
}

// True if the holder `name` has a stretch of the row from just past the tips, with a stitch at each
// end, and the rest of the row has closed up. Only markers have gone to the right needle.
pub spec fn Needles.has_held(self, name: Str, before: Needles) -> Bool {
  holder = @holders.get(name) else return false
  holder.was_turned == @is_turned
    and before.row() == @right + holder.items.reversed() + @left.reversed()
    and before.right.is_prefix_of(@right)
    and stitch_count(@right) == stitch_count(before.right)
    and holder.items.first() is not some(:marker(_))
    and holder.items.last() is not some(:marker(_))
}

// The same for a holder that was in use, which has that stretch merged with all that it had.
pub spec fn Needles.has_held_more(self, name: Str, before: Needles) -> Bool {
  had = before.held(name) else return false
  has = @held(name) else return false
  end = before.left.size + before.right.size - @right.size
  if not (@left.size <= end <= before.left.size) { return false }
  added = before.left[@left.size..end]
  is_merge_of(has, had, added)
    and before.row() == @right + added.reversed() + @left.reversed()
    and before.right.is_prefix_of(@right)
    and stitch_count(@right) == stitch_count(before.right)
    and added.first() is not some(:marker(_))
    and added.last() is not some(:marker(_))
}

// True if each holder but `rejoined` has the items that it had, and in the same order unless some
// of them lay within that one's piece.
pub spec fn Needles.keeps_other_holders(self, rejoined: Str, before: Needles) -> Bool {
  every name: Text {
    name == rejoined
      or @held(name) == before.held(name)
      or (before.gaps.lies_within(name, rejoined)
        and @held(name) is some(has)
        and before.held(name) is some(had)
        and is_permutation(has, had))
  }
}

pub spec fn Needles.stitches_on(self, name: Str) -> Int {
  holder = @holders.get(name) else return 0
  stitch_count(holder.items)
}

pub fn Needles.turn(edit self) {
  claim @row() == (old self).row().reversed()
  claim every name: Text {
    @held(name) == (old self).held(name).map(items => items.reversed())
  }

  claim identical(self, Needles {
    ..old self,
    left: old @right,
    right: old @left,
    gaps: @gaps,
    is_turned: not old @is_turned,
  })

  // An emptied needle would otherwise keep its room for a whole row.
  @left.shrink_to_fit()
  swap(edit @left, edit @right)
  @gaps.turn(@left, @right)
  @is_turned = not @is_turned
}

// Moves the left needle's items, from the index `start` to its tip, onto a new holder.
pub fn Needles.hold(edit self, name: Str, start: Size) {
  require not @holders.has(name), start <= @left.size
  claim @held(name) is some(items) and @left + items == old @left
  claim @left.size == start

  @gaps.open(name, start, @left, @right)
  @holders[name] = Holder { items: @left.split_off(start), was_turned: @is_turned }
}

// Moves the same items onto a holder that's in use, where they lie in the fabric.
pub fn Needles.hold_more(edit self, name: Str, start: Size) {
  require @holders.has(name), start <= @left.size
  claim (old self).held(name) is some(had)
    and @held(name) is some(has)
    and is_merge_of(has, had, (old @left)[start..])
  claim @left == (old @left)[..start]
  claim every marker: Text {
    @places_of_marker(marker) == (old self).places_of_marker(marker)
  }

  had = take_held(edit @holders, name, @is_turned)
  items = @gaps.merge(name, had, @left[start..])
  @gaps.open(name, start, @left, @right)
  @left.truncate(start)
  @holders[name] = Holder { items, was_turned: @is_turned }
}

// Empties a holder onto the left needle's tip. What was held from within it moves along with it.
pub fn Needles.rejoin(edit self, name: Str) {
  require @holders.has(name)
  claim (old self).held(name) is some(items) and @left == old @left + items
  claim not @holders.has(name)
  claim @keeps_other_holders(name, old self)
  claim @right == old @right and @made == old @made
  claim every marker: Text {
    @places_of_marker(marker) == (old self).places_of_marker(marker)
  }

  rejoin = @gaps.begin_rejoin(name)
  @reorder_carried(rejoin)
  start = @left.size
  @left.append(take_held(edit @holders, name, @is_turned))
  @gaps.close(rejoin, start, @left, @right)
}

// Gives the other holders the order that the fabric will have after the rejoin.
fn Needles.reorder_carried(edit self, rejoin: Rejoin) {
  proved require every name in rejoin.carried { @gaps.lies_within(name, rejoin.holder) }
  claim never panics
  claim @keeps_needles_and_markers_of(old self) and @keeps_other_holders(rejoin.holder, old self)
  claim @held(rejoin.holder) == (old self).held(rejoin.holder)

  names = @holders.keys()
  for at, name in names {
    invariant @keeps_needles_and_markers_of(old self)
    invariant @keeps_other_holders(rejoin.holder, old self)
    invariant every other: Text {
      if other == rejoin.holder or names[at..].has(other) { @held(other) == (old self).held(other) }
    }

    if name != rejoin.holder and rejoin.carried.has(name) { @reorder(name, rejoin) }
  }
}

spec fn Needles.keeps_needles_and_markers_of(self, before: Needles) -> Bool {
  @left == before.left
    and @right == before.right
    and @made == before.made
    and identical(@gaps, before.gaps)
    and every name: Text { @places_of_marker(name) == before.places_of_marker(name) }
}

fn Needles.reorder(edit self, name: Str, rejoin: Rejoin) {
  proved require @holders.has(name)
  claim never panics
  claim @keeps_needles_and_markers_of(old self)
  claim @held(name) is some(has) and (old self).held(name) is some(had) and is_permutation(has, had)
  claim every other: Text { other == name or @held(other) == (old self).held(other) }

  var items = take_held(edit @holders, name, @is_turned)
  @gaps.reorder(name, edit items, rejoin, @left, @right)
  @holders[name] = Holder { items, was_turned: @is_turned }
}

// Removes a holder, and returns its items as they would lie on the left needle. This can't be a
// method, since the stitches are in no place until the caller has put them somewhere.
fn take_held(edit holders: Map<Text, Holder>, name: Str, is_turned: Bool) -> List<Item> {
  var holder = holders.swap_remove(name) else panic("there's no such holder")
  if holder.was_turned != is_turned { holder.items.reverse() }
  take holder.items
}

// Returns the marker at the left needle's tip.
pub fn Needles.next_marker(self) -> Str? {
  if @left.last() is some(:marker(name)) { name.value } else { none }
}

pub fn Needles.has_marker(self, name: Str) -> Bool {
  claim result == (@places_of_marker(name) > 0)

  is_among(@left, name)
    or is_among(@right, name)
    or @holders.any((_, holder) => is_among(holder.items, name))
}

fn is_among(items: [Item], name: Str) -> Bool {
  claim result == (marker_copies(items, name) > 0)

  items.any(item => item is :marker(marker) and marker.value == name)
}

pub fn Needles.place_marker(edit self, name: Str) {
  proved require not @has_marker(name)

  @right.push(:marker(Box.of(name)))
}

pub fn Needles.remove_marker(edit self) {
  require @next_marker() is not none

  _ = @left.pop()
}

// Takes every marker off the needles.
pub fn Needles.clear_markers(edit self) {
  proved require @is_bare()
  claim every name: Text {
    @places_of_marker(name)
      == (old self).places_of_marker(name) - marker_copies((old self).row(), name)
  }

  @left.clear()
  @right.clear()
}

// Moves the next stitch or marker to the right needle.
pub fn Needles.slip(edit self) {
  proved require not @left.is_empty()
  claim never panics
  claim @row() == (old self).row() and @left.size == old @left.size - 1
  claim @keeps_order_of(old self)

  item = @left.pop() else panic("there's nothing to slip")
  @right.push(item)
}

pub fn Needles.slip_markers(edit self) {
  claim @row() == (old self).row()
  claim stitch_count(@left) == stitch_count(old @left)
  claim stitch_count(@right) == stitch_count(old @right)
  claim @made == old @made and @finished == old @finished
  claim @next_marker() is none
  claim @keeps_order_of(old self)

  while @next_marker() is not none { @slip() }
}

pub data MarkerInTheWay { marker: Text }

// Works one stitch. Markers in front of it are slipped, but a decrease can't reach across one.
pub fn Needles.work(edit self, kind: Kind) {
  // No stitch is ever begun without the stitches that it takes.
  proved require stitch_count(@left) >= kind.takes
  proved require @made + kind.makes() <= max_stitches
  claim fails == has_marker_inside(old @left, 0, kind.takes)
  claim if succeeds { has_lost(@left, old @left, kind.takes) }
  claim if succeeds {
    stitch_count(@right) == stitch_count(old @right) + kind.gives
  }

  // Only a bind-off finishes a stitch, and a slipped one is neither used up nor made again.
  claim if succeeds {
    @finished.size == old @finished.size + Int(kind is :bo)
      and @made == old @made + if kind is :sl { 0 } else { kind.gives }
  }

  claim @keeps_order_of(old self)

  if kind.takes > 0 { @slip_markers() }
  proof {
    is_inside_still(old @left, @left, 0, kind.takes)
    if kind.takes > 0 { is_inside_if_near_tip(@left, kind.takes) }
  }

  for item in reverse @left.last_items(kind.takes) {
    if item is :marker(marker) { fail MarkerInTheWay { marker: marker.value } }
  }

  if @gaps.is_next_among(@left.last_items(kind.takes)) {
    for taken in 0..kind.takes { @gaps.pass(@left[..@left.size - taken], @right) }
  }

  spec ready = @left
  prove if kind.takes > 0 { ready[ready.size - 1] is :stitch(_) }
  prove if kind is :sl { kind.takes == 1 and kind.gives == 1 }
  if kind is :sl { @slip() } else { @make(kind) }
  prove has_lost(@left, ready, kind.takes)
}

fn Needles.make(edit self, kind: Kind) {
  proved require @left.size >= kind.takes
    and @left.last_items(kind.takes).all(item => item is :stitch(_))
  proved require @made + kind.gives <= max_stitches
  claim has_lost(@left, old @left, kind.takes)
  claim stitch_count(@right) == stitch_count(old @right) + kind.gives
  claim @made == old @made + kind.gives
  claim @finished.size == old @finished.size + if kind.gives == 0 { kind.takes } else { 0 }
  claim @keeps_order_of(old self)

  into = @made
  for _ in 0..kind.gives { @add_stitch(kind) }
  for _ in 0..kind.takes {
    @use_stitch(if kind.gives > 0 { into } else { none })
  }
}

fn Needles.add_stitch(edit self, kind: Kind) {
  proved require @made < max_stitches
  claim @keeps_order_of(old self)

  @right.push(:stitch(Stitch { number: @made, kind }))
  @made += 1
}

// Works the next stitch into another, or finishes it off if there's none.
fn Needles.use_stitch(edit self, into: Size?) {
  require if into is some(number) { number < @made }
  proved require @left.last() is some(:stitch(_))
  claim never panics
  claim @keeps_order_of(old self)

  some(:stitch(stitch)) = @left.pop() else panic("there's no stitch at the tip")
  match into {
    some(number) => @worked.push(Worked { number: stitch.number, into: number })
    none => @finished.push(stitch.number)
  }
}

// Taking from the left needle doesn't change which of its other stitches a marker lies between.
pub proof fn is_inside_still(before: [Item], left: [Item], taken: Int, count: Int) {
  require left.is_prefix_of(before) and stitch_count(left) == stitch_count(before) - taken
  claim has_marker_inside(left, 0, count) == has_marker_inside(before, taken, count)

  prove before == left + before[left.size..]
}

proof fn is_inside_if_near_tip(left: [Item], count: Size) {
  require left.last() is some(:stitch(_)) and stitch_count(left) >= count
  claim has_marker_inside(left, 0, count) == left.last_items(count).any(item => item is :marker(_))

  prove every at in 0..left.size { stitch_count(left[at..]) > 0 }
  prove every at in 0..left.size {
    if left[at] is :marker(_) { stitch_count(left[at..]) < left.size - at }
  }
}
