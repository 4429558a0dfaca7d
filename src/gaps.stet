// Where held stitches lie in the fabric. The row closes up on the needles when they leave it, so
// the needles can't say. A piece is a part of the fabric, such as a front, that's held and rejoined
// as one.
import ./needles { Item, copies, marker_copies, stitch_count }

// A place in the row for `size` of a holder's items. Its anchor is the number of the nearest stitch
// toward its needle's knob, if there is one. The markers on the needles play no part. It's `within`
// the pieces on some other holders, and moves with any of those that's rejoined.
pub data Gap { holder: Text, size: Size, anchor: Size?, within: Set<Text> = Set() }

// Like its items, each needle's gaps run from its knob to its tip. A holder's items fill its gaps
// in order.
pub data Gaps { left: List<Gap> = [], right: List<Gap> = [] }

pub spec fn Gaps.room_for(self, holder: Str) -> Int {
  room_in(@left, holder) + room_in(@right, holder)
}

spec fn room_in(gaps: [Gap], holder: Str) -> Int {
  gaps.sum(gap => if gap.holder == holder { gap.size } else { 0 })
}

// True if any of a holder's gaps is within the piece on the holder `outer`.
pub spec fn Gaps.lies_within(self, holder: Str, outer: Str) -> Bool {
  has_within(@left, holder, outer) or has_within(@right, holder, outer)
}

spec fn has_within(gaps: [Gap], holder: Str, outer: Str) -> Bool {
  any at, gap in gaps {
    gap.holder == holder and (gap.within.has(outer) or is_enclosed(gaps, at, outer))
  }
}

spec fn is_enclosed(gaps: [Gap], at: Int, outer: Str) -> Bool {
  any start, first in gaps {
    any end, last in gaps {
      start < at < end
        and first.holder == outer
        and last.holder == outer
        and first.anchor == last.anchor
    }
  }
}

fn anchor_at_tip(needle: [Item]) -> Size? {
  some(:stitch(stitch)) = needle.last_where(item => item is :stitch(_)) else return none
  stitch.number
}

fn is_anchor(item: Item, anchor: Size?) -> Bool {
  item is :stitch(stitch) and stitch.number == anchor
}

// Moves the gaps that are between the tips from one needle to the other.
fn cross(edit from: List<Gap>, from_needle: [Item], edit to: List<Gap>, to_needle: [Item]) {
  claim every name: Text {
    room_in(from, name) + room_in(to, name) == room_in(old from, name) + room_in(old to, name)
  }

  while from.last() is some(next) and next.anchor == anchor_at_tip(from_needle) {
    gap = from.pop() else panic("there's a last gap")
    to.push(Gap { ..gap, anchor: anchor_at_tip(to_needle) })
  }
}

// True if the left needle's next gap is just in front of one of these items.
pub fn Gaps.is_next_among(self, items: [Item]) -> Bool {
  @left.last() is some(gap) and items.any(item => is_anchor(item, gap.anchor))
}

// Goes past the gaps in front of the left needle's next stitch. This has to come before that stitch
// leaves the needle, since it's their anchor.
pub fn Gaps.pass(edit self, left: [Item], right: [Item]) {
  cross(edit @left, left, edit @right, right)
}

// The needles have already changed hands. The knitting goes on past any held stitches at the tips,
// unless that would part it from the only stitches on the needles.
pub fn Gaps.turn(edit self, left: [Item], right: [Item]) {
  swap(edit @left, edit @right)
  if anchor_at_tip(left) is not none or anchor_at_tip(right) is none { @pass(left, right) }
}

// Keeps the place of the left needle's items, from the index `start` to its tip. That takes several
// gaps if older ones lie among them.
pub fn Gaps.open(edit self, holder: Str, start: Size, left: [Item], right: [Item]) {
  require start <= left.size
  claim every name: Text {
    @room_for(name)
      == (old self).room_for(name) + if name == holder { left.size - start } else { 0 }
  }

  @pass(left, right)
  var end = left.size
  while end > start {
    var cut = start
    if @left.last() is some(next)
        and left[start..end].find_last_where(item => is_anchor(item, next.anchor)) is some(at) {
      cut += at + 1
    }

    @right.push(Gap { holder, size: end - cut, anchor: anchor_at_tip(right) })
    end = cut
    @pass(left[..end], right)
  }

  @enclose(holder)
}

// Notes the gaps that lie between two of a holder's, with no stitch of the needles in between.
fn Gaps.enclose(edit self, outer: Str) {
  claim every name: Text { @room_for(name) == (old self).room_for(name) }
  claim every name: Text {
    if @lies_within(name, outer) { (old self).lies_within(name, outer) }
  }

  enclose_in(edit @left, outer)
  enclose_in(edit @right, outer)
}

fn enclose_in(edit gaps: [Gap], outer: Str) {
  claim every name: Text { room_in(gaps, name) == room_in(old gaps, name) }
  claim every name: Text {
    if has_within(gaps, name, outer) { has_within(old gaps, name, outer) }
  }

  var start = 0
  for end in 0..gaps.size {
    invariant start == 0 or (0 < start <= end and gaps[start - 1].holder == outer)

    if gaps[end].holder != outer { continue }
    if start > 0 and gaps[start - 1].anchor == gaps[end].anchor {
      for at in start..end { gaps[at].within.add(outer) }
    }

    start = end + 1
  }
}

// A holder whose piece is on its way back to the needles, and the holders that have stitches
// within that piece, which are `carried` along. Only `begin_rejoin` makes one, `reorder` needs one,
// and `close` has to use it up, so the three can only be called in that order.
pub unique type Rejoin { pub readonly holder: Str, pub readonly carried: Set<Text> } must finish

pub fn Gaps.begin_rejoin(edit self, holder: Str) -> Rejoin {
  claim result.holder == holder
  claim every name in result.carried { (old self).lies_within(name, holder) }
  claim every name: Text { @room_for(name) == (old self).room_for(name) }

  // The stitches that parted its gaps may have left the needles since it was held.
  @enclose(holder)
  Rejoin { holder, carried: @holders_within(holder) }
}

fn Gaps.holders_within(self, outer: Str) -> Set<Text> {
  claim every name in result { @lies_within(name, outer) }

  var holders = Set<Text>()
  for gap in @left {
    if gap.within.has(outer) { holders.add(gap.holder) }
  }

  for gap in @right {
    if gap.within.has(outer) { holders.add(gap.holder) }
  }

  holders
}

// True if the gap will be between the tips once the rejoined piece has been brought there.
fn Gap.comes_to_tip(self, rejoin: Rejoin, tip: Size?) -> Bool {
  @anchor == tip or @holder == rejoin.holder or @within.has(rejoin.holder)
}

// Brings the rejoined piece's gaps, and those within it, to their needle's tip. They're then no
// longer within any piece that wasn't carried along.
fn gather(edit gaps: List<Gap>, rejoin: Rejoin, tip: Size?) {
  claim every name: Text { room_in(gaps, name) == room_in(old gaps, name) }

  gaps.sort_by(gap => gap.comes_to_tip(rejoin, tip))
  for edit gap in gaps {
    if gap.comes_to_tip(rejoin, tip) { gap.anchor = tip }
    if gap.within.has(rejoin.holder) { gap.within.retain(other => rejoin.carried.has(other)) }
  }
}

// Puts a holder's items in the order that its gaps will have after the rejoin, which may take some
// of them past others. The items lie as they would on the left needle.
pub fn Gaps.reorder(
  self,
  holder: Str,
  edit held: [Item],
  rejoin: Rejoin,
  left: [Item],
  right: [Item],
) {
  proved require @room_for(holder) == held.size
  claim is_permutation(held, old held)

  gather_items(edit held, holder, @left, rejoin, anchor_at_tip(left))

  // The right needle's knob is at the row's other end, so its gaps run the other way. The items are
  // turned to match those, and then turned back.
  held.reverse()
  gather_items(edit held, holder, @right, rejoin, anchor_at_tip(right))
  held.reverse()
}

// Moves the items that fill one needle's gaps as `gather` moves those gaps. The items have to run
// from that needle's knob.
fn gather_items(edit held: [Item], holder: Str, gaps: [Gap], rejoin: Rejoin, tip: Size?) {
  proved require room_in(gaps, holder) <= held.size
  claim is_permutation(held, old held)

  var staying = 0, end = 0
  for at, gap in gaps {
    invariant 0 <= staying <= end and end == room_in(gaps[..at], holder)

    if gap.holder != holder { continue }
    if not gap.comes_to_tip(rejoin, tip) {
      held[staying..end + gap.size].rotate_left(end - staying)
      staying += gap.size
    }

    end += gap.size
  }
}

// Ends a rejoin, and forgets its holder, whose items are now on the left needle from the index
// `start`. Other holders' gaps that were within it, or between the tips, keep their places among
// those items.
pub fn Gaps.close(edit self, take rejoin: Rejoin, start: Size, left: [Item], right: [Item]) {
  proved require start + @room_for(rejoin.holder) == left.size
  claim every name: Text {
    @room_for(name) == if name == old rejoin.holder { 0 } else { (old self).room_for(name) }
  }

  between_tips = anchor_at_tip(left[..start])
  gather(edit @left, rejoin, between_tips)
  gather(edit @right, rejoin, anchor_at_tip(right))
  cross(edit @right, right, edit @left, left[..start])
  Rejoin { holder, .. } = take rejoin
  var end = start
  spec before = @left
  for at, edit gap in @left {
    invariant end == start + room_in(before[..at], holder)

    if gap.holder == holder {
      end += gap.size
    } else if gap.anchor == between_tips {
      gap.anchor = anchor_at_tip(left[..end])
    }
  }

  forget(edit @left, holder)
  forget(edit @right, holder)
  @pass(left, right)
}

fn forget(edit gaps: List<Gap>, holder: Str) {
  claim every name: Text {
    room_in(gaps, name) == if name == holder { 0 } else { room_in(old gaps, name) }
  }

  gaps.retain(gap => gap.holder != holder)
}

// True if `whole` has just the items of the two parts, and keeps the order of each.
pub spec fn is_merge_of(whole: [Item], one: [Item], other: [Item]) -> Bool {
  first = whole.first() else return one.size == 0 and other.size == 0
  (one.first() == first and is_merge_of(whole[1..], one[1..], other))
    or (other.first() == first and is_merge_of(whole[1..], one, other[1..]))
}

spec fn adds_up(whole: [Item], one: [Item], other: [Item]) -> Bool {
  whole.size == one.size + other.size
    and stitch_count(whole) == stitch_count(one) + stitch_count(other)
    and every number: Int {
      copies(whole, number) == copies(one, number) + copies(other, number)
    }
    and every name: Text {
      marker_copies(whole, name) == marker_copies(one, name) + marker_copies(other, name)
    }
}

proof fn merge_adds_up(whole: [Item], one: [Item], other: [Item]) {
  require is_merge_of(whole, one, other)
  claim adds_up(whole, one, other)

  first = whole.first() else return
  if one.first() == first and is_merge_of(whole[1..], one[1..], other) {
    merge_adds_up(whole[1..], one[1..], other)
  } else {
    merge_adds_up(whole[1..], one, other[1..])
  }
}

// Returns a holder's items together with those `added` from the left needle's tip, in the order of
// the fabric. All three lie as they would on that needle.
pub fn Gaps.merge(self, holder: Str, held: [Item], added: [Item]) -> List<Item> {
  proved require @room_for(holder) == held.size
  claim never panics
  claim is_merge_of(result, held, added)
  claim adds_up(result, held, added) by { merge_adds_up(result, held, added) }

  // How many held items come later in the row, for each stitch at which that changes.
  var held_after = Map<Size?, Size>(), total = 0
  for at, gap in @left {
    invariant total == room_in(@left[..at], holder)

    if gap.holder == holder {
      _ = held_after.get_or_insert(gap.anchor, total)
      total += gap.size
    }
  }

  _ = held_after.get_or_insert(anchor_at_tip(added), total)

  var merged = List<Item>(), unplaced = held.size
  for at, item in reverse added {
    invariant is_merge_of(merged.reversed(), held[unplaced..], added[at..])

    if item is :stitch(stitch) and held_after.get(stitch.number) is some(later) {
      while unplaced > later {
        invariant is_merge_of(merged.reversed(), held[unplaced..], added[at + 1..])

        unplaced -= 1
        merged.push(held[unplaced])
      }
    }

    merged.push(item)
  }

  for at in reverse 0..unplaced {
    invariant is_merge_of(merged.reversed(), held[at..], added)

    merged.push(held[at])
  }

  merged.reverse()
  merged
}
