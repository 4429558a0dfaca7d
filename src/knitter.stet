// Follows one instruction stitch by stitch, or says why a knitter couldn't.
import ./needles {
  Item, Needles, has_lost, has_marker_inside, marker_copies, markers_in, max_stitches, stitch_count,
}
import ./pattern { Action, Kind, Reach, Run }

// How many stitches one repeat takes. A long enough motif can ask for more than a Size holds.
pub type Width = i128 where 0 <= it <= 3 * u32.max_value() * Size.max_items()

pub type Refusal =
  | too_few(needed: i128, available: Size)
  | too_few_before_marker(needed: Size, available: Size)
  | uneven(width: Width, span: Size)
  | endless
  | no_stitches
  | no_marker_ahead
  | no_marker_at_tip
  | marker_in_the_way(marker: Text)
  | marker_in_use(marker: Text)
  | holder_in_use(holder: Text)
  | no_holder(holder: Text)
  | unworked(count: Size)
  | wrong_count(printed: u32, actual: Size)

// A knitter might follow the instruction, but it would pass `max_stitches`.
pub data TooManyStitches {}

pub fn follow(edit knitting: Needles, action: Action) {
  claim never panics

  // An instruction goes ahead exactly when a knitter could follow it, there's knitting to work on,
  // and it keeps within the limit.
  claim succeeds
    == (can_follow(old knitting, action)
      and not lacks_knitting(old knitting, action)
      and not passes_limit(old knitting, action))

  // The limit stops just what would pass it, going by the stitches that are really made.
  claim (fails TooManyStitches)
    == (passes_limit(old knitting, action) and not lacks_knitting(old knitting, action))
  claim if succeeds {
    knitting.made == old knitting.made + stitches_to_make(old knitting, action)
  }

  // Bare needles are the reason only when there's no other.
  claim (fails Refusal.no_stitches)
    == (can_follow(old knitting, action) and lacks_knitting(old knitting, action))

  // An instruction is refused as short exactly when it is.
  claim (fails Refusal.too_few(_, _)) == (needed_by(action) > stitch_count(old knitting.left))
  claim (fails Refusal.too_few_before_marker(_, _))
    == (reach_of(action) is some(:before_marker(spare))
      and distance_to_marker(old knitting.left) is some(distance)
      and spare > distance)

  // A marker in a decrease's way is only met there. Any other refusal comes before the first
  // stitch, and so does the limit.
  claim if fails and not fails Refusal.marker_in_the_way(_) { identical(knitting, old knitting) }

  // One that goes ahead takes just the stitches that it asked for.
  claim if succeeds and action is :work(_, :times(_)) | :hold(_, :times(_)) | :hold_more(_, _) {
    stitch_count(knitting.left) == stitch_count(old knitting.left) - needed_by(action)
  }

  claim if succeeds and action is :work(_, :before_end(spare)) | :hold(_, :before_end(spare)) {
    stitch_count(knitting.left) == spare
  }

  // The right needle gains just the stitches that the repeats give.
  claim if succeeds and action is :work(motif, reach) {
    repeats_asked(old knitting.left, reach, taken_by(motif)) is some(times)
      and stitch_count(knitting.right) == stitch_count(old knitting.right) + times * given_by(motif)
  }

  // "To 2 before m" stops two stitches from the next marker, and passes no marker on the way.
  claim if succeeds and reach_of(action) is some(:before_marker(spare)) {
    distance_to_marker(knitting.left) == spare
      and markers_in(knitting.left) == markers_in(old knitting.left)
  }

  // A row that ends on bare needles leaves no marker there for the next cast-on to meet.
  claim if ends_bare_row(old knitting, action) { knitting.row().is_empty() }

  // Otherwise a turn reverses the row. It reverses every holder, and the needles change hands.
  claim if succeeds and action is :turn | :end_row and not ends_bare_row(old knitting, action) {
    knitting.row() == (old knitting).row().reversed()
  }

  claim if succeeds and action is :turn | :end_row {
    every name: Text {
      knitting.held(name) == (old knitting).held(name).map(items => items.reversed())
    }
  }

  claim if action is :turn { knitting.left == old knitting.right }
  claim if succeeds and action is :end_row { knitting.right.is_empty() }

  // A holder gets what lay between the tips and the rest of the row, in order.
  claim if succeeds and action is :hold(holder, _) { knitting.has_held(holder, old knitting) }

  // With "more", it gets the same beside all that it had, and so gains what the needle loses.
  claim if succeeds and action is :hold_more(holder, _) {
    knitting.has_held_more(holder, old knitting)
  }

  claim if succeeds and action is :hold_more(holder, count) {
    knitting.stitches_on(holder) == (old knitting).stitches_on(holder) + count
  }

  // A rejoin puts all of it back at the left needle's tip, the way that it now faces.
  claim if succeeds and action is :rejoin(holder) {
    (old knitting).held(holder) is some(items)
      and knitting.left == old knitting.left + items
      and knitting.right == old knitting.right
      and knitting.held(holder) is none
  }

  // Another holder keeps all that it has, and changes its order only if some of that moves too.
  claim if action is :rejoin(holder) { knitting.keeps_other_holders(holder, old knitting) }

  // Nothing else changes a holder.
  claim every name: Text {
    action is :turn | :end_row | :rejoin(_)
      or (action is :hold(holder, _) | :hold_more(holder, _) and holder == name)
      or knitting.held(name) == (old knitting).held(name)
  }

  // A marker is in the knitting from when it's placed until `rm` or a bare row's end removes it.
  claim every name: Text {
    knitting.places_of_marker(name)
      == (old knitting).places_of_marker(name)
        + if succeeds { markers_added(old knitting, action, name) } else { 0 }
  }

  // A marker is placed, slipped or removed at the tips, and nothing else moves.
  claim if succeeds and action is :place_marker(name) {
    knitting.left == old knitting.left
      and knitting.right == old knitting.right + [Item.marker(Box.of(name))]
  }

  claim if succeeds and action is :slip_marker | :remove_marker {
    (old knitting.left).last() is some(marker)
      and knitting.left + [marker] == old knitting.left
      and knitting.right == old knitting.right + if action is :slip_marker { [marker] } else { [] }
  }

  // Working stitches keeps the markers and the other stitches in order, and leaves the holders
  // alone.
  claim if action is :work(_, _) { knitting.keeps_order_of(old knitting) }

  // A printed count passes just when it's the number of stitches in the row, and moves nothing.
  claim if action is :check_count(printed) {
    succeeds == (printed == stitches_in_row(knitting)) and identical(knitting, old knitting)
  }

  claim if fails Refusal.wrong_count(printed, actual) {
    action == :check_count(printed) and actual == stitches_in_row(knitting)
  }

  match action {
    :work(motif, reach) => {
      times = repeats(knitting.left, reach, width_of(motif))
      needs_knitting = reach is not :times(_) or (times > 0 and begins_with_yo_or_m1(motif))
      if needs_knitting and knitting.is_bare() { fail Refusal.no_stitches }
      room = max_stitches - knitting.made
      if times > 0 and new_stitches_in(motif) > room / times { fail TooManyStitches {} }
      work_motif(edit knitting, motif, times)
      proof if reach is :before_marker(spare) {
        stops_short(old knitting.left, knitting.left, spare)
      }
    }
    :hold(holder, reach) => {
      count = repeats(knitting.left, reach, 1)
      if knitting.holders.has(holder) { fail Refusal.holder_in_use(holder) }
      if reach is not :times(_) and knitting.is_bare() { fail Refusal.no_stitches }
      hold_stitches(edit knitting, holder, count)
      proof if reach is :before_marker(spare) {
        stops_short(old knitting.left, knitting.left, spare)
      }
    }
    :hold_more(holder, wanted) => {
      count = repeats(knitting.left, :times(wanted), 1)
      if not knitting.holders.has(holder) { fail Refusal.no_holder(holder) }
      hold_stitches(edit knitting, holder, count)
    }
    :rejoin(holder) => {
      if not knitting.holders.has(holder) { fail Refusal.no_holder(holder) }
      knitting.rejoin(holder)
    }
    :place_marker(marker) => {
      if knitting.has_marker(marker) { fail Refusal.marker_in_use(marker) }
      knitting.place_marker(marker)
    }
    :slip_marker => {
      if knitting.next_marker() is none { fail Refusal.no_marker_at_tip }
      knitting.slip()
    }
    :remove_marker => {
      if knitting.next_marker() is none { fail Refusal.no_marker_at_tip }
      knitting.remove_marker()
    }
    :turn => knitting.turn()
    :end_row => {
      unworked = stitch_count(knitting.left)
      if unworked > 0 { fail Refusal.unworked(unworked) }
      if knitting.is_bare() { knitting.clear_markers() } else { knitting.slip_markers() }
      knitting.turn()
    }
    :check_count(printed) => {
      actual = stitch_count(knitting.left) + stitch_count(knitting.right)
      if printed != actual { fail Refusal.wrong_count(printed, actual) }
    }
  }
}

spec fn can_follow(knitting: Needles, action: Action) -> Bool {
  match action {
    :work(motif, reach) => repeats_asked(knitting.left, reach, taken_by(motif)) is some(times)
      and repeats_are_clear(knitting.left, motif, times)
    :hold(holder, reach) =>
      repeats_asked(knitting.left, reach, 1) is not none and not knitting.holders.has(holder)
    :hold_more(holder, count) =>
      count <= stitch_count(knitting.left) and knitting.holders.has(holder)
    :rejoin(holder) => knitting.holders.has(holder)
    :place_marker(marker) => knitting.places_of_marker(marker) == 0
    :slip_marker | :remove_marker => knitting.left.last() is some(:marker(_))
    :turn => true
    :end_row => stitch_count(knitting.left) == 0
    :check_count(printed) => printed == stitches_in_row(knitting)
  }
}

spec fn stitches_in_row(knitting: Needles) -> Int {
  knitting.row().count(item => item is :stitch(_))
}

// True if the needles are bare, and the instruction has a "to" or its first stitch is a yo or an
// m1.
spec fn lacks_knitting(knitting: Needles, action: Action) -> Bool {
  stitch_count(knitting.left) + stitch_count(knitting.right) == 0 and match action {
    :work(motif, :times(times)) => times > 0 and any at, run in motif {
      run.kind is :yo | :m1
        and run.times > 0
        and every earlier in 0..at { motif[earlier].times == 0 }
    }
    else => reach_of(action) is some(:before_end(_) | :before_marker(_))
  }
}

spec fn passes_limit(knitting: Needles, action: Action) -> Bool {
  knitting.made + stitches_to_make(knitting, action) > 10_000_000
}

// An instruction that doesn't have the stitches that it needs would make none.
spec fn stitches_to_make(knitting: Needles, action: Action) -> Int {
  :work(motif, reach) = action else return 0
  (repeats_asked(knitting.left, reach, taken_by(motif)) else 0) * made_by(motif)
}

// How many repeats of `width` stitches an instruction asks for, if they're there and fit exactly.
spec fn repeats_asked(left: [Item], reach: Reach, width: Int) -> Int? {
  match reach {
    :times(times) => if times * width <= stitch_count(left) { Int(times) } else { none }
    :before_end(spare) => exactly_into(stitch_count(left) - spare, width)
    :before_marker(spare) => exactly_into((try distance_to_marker(left)) - spare, width)
  }
}

spec fn exactly_into(span: Int, width: Int) -> Int? {
  if span >= 0 and width > 0 and span % width == 0 { span / width } else { none }
}

// These three say that no marker is inside a decrease: in a motif's first repeats, in one repeat's
// first runs, and in one run's first stitches. `start` is how many stitches are taken before those.
spec fn repeats_are_clear(left: [Item], motif: [Run], times: Int) -> Bool {
  every repeat in 0..times {
    runs_are_clear(left, repeat * taken_by(motif), motif, motif.size)
  }
}

spec fn runs_are_clear(left: [Item], start: Int, motif: [Run], runs: Int) -> Bool {
  every at, run in motif {
    at >= runs or stitches_are_clear(left, start + taken_by(motif[..at]), run.kind, run.times)
  }
}

spec fn stitches_are_clear(left: [Item], start: Int, kind: Kind, times: Int) -> Bool {
  every done in 0..times {
    not has_marker_inside(left, start + done * kind.takes, kind.takes)
  }
}

spec fn markers_added(knitting: Needles, action: Action, name: Str) -> Int {
  match action {
    :place_marker(placed) => Int(placed == name)
    :remove_marker => -Int(knitting.next_marker() == name)
    :end_row if ends_bare_row(knitting, action) => -marker_copies(knitting.row(), name)
    else => 0
  }
}

// True if a row ends without "turn", and with no stitch on either needle.
spec fn ends_bare_row(knitting: Needles, action: Action) -> Bool {
  action is :end_row and stitches_in_row(knitting) == 0
}

// The stitches that an instruction's own numbers ask of the left needle.
spec fn needed_by(action: Action) -> Int {
  match action {
    :work(motif, :times(times)) => times * taken_by(motif)
    :hold(_, :times(count)) | :hold_more(_, count) => count
    :work(_, :before_end(spare)) | :hold(_, :before_end(spare)) => spare
    else => 0
  }
}

spec fn reach_of(action: Action) -> Reach? {
  if action is :work(_, reach) | :hold(_, reach) { reach } else { none }
}

// How many stitches are between the left needle's tip and its first marker, if it has one.
spec fn distance_to_marker(left: [Item]) -> Int? {
  left.reversed().find_where(item => item is :marker(_))
}

proof fn stops_short(before: [Item], left: [Item], spare: Size) {
  require distance_to_marker(before) is some(distance) and has_lost(left, before, distance - spare)
  claim distance_to_marker(left) == spare and markers_in(left) == markers_in(before)

  // Only stitches lie between the marker and the tip, so only stitches were lost.
  marker = before.size - 1 - (distance_to_marker(before) else 0)
  prove before[marker] is :marker(_)
  prove stitch_count(before[marker..]) == before.size - 1 - marker
  prove markers_in(before[left.size..]).size == 0
}

spec fn taken_by(motif: [Run]) -> Int { motif.sum(run => Int(run.kind.takes) * run.times) }

spec fn given_by(motif: [Run]) -> Int { motif.sum(run => Int(run.kind.gives) * run.times) }

spec fn made_by(motif: [Run]) -> Int { motif.sum(run => Int(run.kind.makes()) * run.times) }

fn width_of(motif: [Run]) -> Width {
  claim result == taken_by(motif)

  var width: i128 = 0
  for run in motif { width += Int(run.kind.takes) * run.times }
  width
}

fn new_stitches_in(motif: [Run]) -> i128 {
  claim result == made_by(motif)

  var count: i128 = 0
  for run in motif { count += Int(run.kind.makes()) * run.times }
  count
}

fn begins_with_yo_or_m1(motif: [Run]) -> Bool {
  motif.first_where(run => run.times > 0) is some(first) and first.kind is :yo | :m1
}

// How many times to repeat something that takes `width` stitches.
fn repeats(left: [Item], reach: Reach, width: Width) -> Size {
  claim succeeds == (repeats_asked(left, reach, width) is not none)
  claim if succeeds { result == repeats_asked(left, reach, width) }
  claim if succeeds { result * width <= stitch_count(left) }
  claim if succeeds and reach is :before_marker(spare) {
    distance_to_marker(left) == result * width + spare
  }

  available = stitch_count(left)
  match reach {
    :times(times) => {
      needed = i128(times) * width
      if needed > available { fail Refusal.too_few(needed, available) }
      times
    }
    :before_end(spare) => {
      if spare > available { fail Refusal.too_few(spare, available) }
      repeats_across(available - spare, width)
    }
    :before_marker(spare) => {
      marker = left.find_last_where(item => item is :marker(_)) else fail Refusal.no_marker_ahead
      ahead = stitch_count(left[marker..])
      if spare > ahead { fail Refusal.too_few_before_marker(spare, ahead) }
      repeats_across(ahead - spare, width)
    }
  }
}

fn repeats_across(span: Size, width: Width) -> Size {
  claim if succeeds { result * width == span }

  if width == 0 { fail Refusal.endless }
  if span % width != 0 { fail Refusal.uneven(width, span) }
  Int(span / width)
}

fn work_motif(edit knitting: Needles, motif: [Run], times: Size) {
  proved require stitch_count(knitting.left) >= times * taken_by(motif)
  proved require knitting.made + times * made_by(motif) <= max_stitches
  claim if succeeds {
    has_lost(knitting.left, old knitting.left, times * taken_by(motif))
  }

  claim if succeeds {
    stitch_count(knitting.right) == stitch_count(old knitting.right) + times * given_by(motif)
  }

  claim if succeeds { knitting.made == old knitting.made + times * made_by(motif) }
  claim succeeds == repeats_are_clear(old knitting.left, motif, times)
  claim if fails { fails Refusal.marker_in_the_way(_) }
  claim knitting.keeps_order_of(old knitting)

  // A motif of no stitches passes no limit, and so may be repeated billions of times.
  if motif.all(run => run.times == 0) { return }

  spec before = knitting.left
  for repeat in 0..times {
    invariant has_worked(knitting, old knitting, motif, repeat, [])
    invariant repeats_are_clear(before, motif, repeat)

    spec motif_start = repeat * taken_by(motif)
    for at, run in motif {
      invariant has_worked(knitting, old knitting, motif, repeat, motif[..at])
      invariant runs_are_clear(before, motif_start, motif, at)

      spec run_start = motif_start + taken_by(motif[..at])
      for done in 0..run.times {
        invariant has_worked(
          knitting,
          old knitting,
          motif,
          repeat,
          motif[..at] + [Run { ..run, times: done }],
        )
        invariant stitches_are_clear(before, run_start, run.kind, done)

        proof needles.is_inside_still(
          before,
          knitting.left,
          run_start + done * run.kind.takes,
          run.kind.takes,
        )
        knitting.work(run.kind) catch e {
          prove not stitches_are_clear(before, run_start, run.kind, run.times)
          prove not runs_are_clear(before, motif_start, motif, motif.size)
          fail Refusal.marker_in_the_way(e.marker)
        }
      }
    }
  }
}

// True if the needles show the work of `times` whole repeats of a motif, and then of `partial`.
spec fn has_worked(
  knitting: Needles,
  before: Needles,
  motif: [Run],
  times: Int,
  partial: [Run],
) -> Bool {
  has_lost(knitting.left, before.left, times * taken_by(motif) + taken_by(partial))
    and stitch_count(knitting.right)
      == stitch_count(before.right) + times * given_by(motif) + given_by(partial)
    and knitting.made == before.made + times * made_by(motif) + made_by(partial)
    and knitting.keeps_order_of(before)
}

// Moves the next stitches to a holder, which may be new or in use.
fn hold_stitches(edit knitting: Needles, holder: Str, count: Size) {
  proved require stitch_count(knitting.left) >= count
  claim has_lost(knitting.left, old knitting.left, count)
  claim if (old knitting).holders.has(holder) {
    knitting.has_held_more(holder, old knitting)
  } else {
    knitting.has_held(holder, old knitting)
  }

  claim knitting.stitches_on(holder) == (old knitting).stitches_on(holder) + count
  claim every name: Text {
    knitting.places_of_marker(name) == (old knitting).places_of_marker(name)
      and (name == holder or knitting.held(name) == (old knitting).held(name))
  }

  if count > 0 { knitting.slip_markers() }
  start = start_of_last(knitting.left, count)
  if knitting.holders.has(holder) {
    knitting.hold_more(holder, start)
  } else {
    knitting.hold(holder, start)
  }
}

// Returns the index of the stitch that's `count` from the tip, so a marker beyond it is left out.
fn start_of_last(items: [Item], count: Size) -> Size {
  proved require stitch_count(items) >= count
  claim never panics
  claim result <= items.size and stitch_count(items[result..]) == count
  claim result == items.size or items[result] is :stitch(_)

  var start = items.size, found = 0
  while found < count {
    invariant 0 <= start <= items.size and found == stitch_count(items[start..])

    start -= 1
    if items[start] is :stitch(_) { found += 1 }
  }

  start
}
