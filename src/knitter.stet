// Follows one instruction stitch by stitch, or says why a knitter couldn't.
import ./needles { Item, Needles, stitch_count }
import ./pattern { Action, Reach, Run }

pub type Refusal =
  | too_few(needed: i128, available: Size)
  | too_few_before_marker(needed: Size, available: Size)
  | uneven(width: Size, span: Size)
  | endless
  | no_marker_ahead
  | no_marker_at_tip
  | marker_in_the_way(marker: Text)
  | marker_in_use(marker: Text)
  | holder_in_use(holder: Text)
  | no_holder(holder: Text)
  | unworked(count: Size)

pub fn follow(edit knitting: Needles, action: Action) {
  // An instruction is refused as short exactly when it is.
  claim (fails Refusal.too_few(_, _)) == (needed_by(action) > stitch_count(old knitting.left))

  // A marker in a decrease's way is only met there. Any other refusal comes before the first
  // stitch.
  claim if fails and not fails Refusal.marker_in_the_way(_) { identical(knitting, old knitting) }

  // One that goes ahead takes just the stitches that it asked for.
  claim if succeeds and action is :work(_, :times(_)) | :hold(_, :times(_)) {
    stitch_count(knitting.left) == stitch_count(old knitting.left) - needed_by(action)
  }

  claim if succeeds and action is :work(_, :before_end(spare)) | :hold(_, :before_end(spare)) {
    stitch_count(knitting.left) == spare
  }

  claim if succeeds and action is :turn | :end_row {
    knitting.row() == (old knitting).row().reversed()
  }

  // A marker is in the knitting from when it's placed until it's removed.
  claim every name: Text {
    knitting.places_of_marker(name)
      == (old knitting).places_of_marker(name)
        + if succeeds { markers_added(old knitting, action, name) } else { 0 }
  }

  // Working stitches keeps the markers and the other stitches in order, and leaves the holders
  // alone.
  claim if action is :work(_, _) { knitting.keeps_order_of(old knitting) }

  match action {
    :work(motif, reach) => {
      width = width_of(motif)
      for done in 0..repeats(knitting.left, reach, width) {
        invariant stitch_count(knitting.left) == stitch_count(old knitting.left) - done * width
        invariant knitting.keeps_order_of(old knitting)

        work_motif(edit knitting, motif)
      }
    }
    :hold(holder, reach) => {
      count = repeats(knitting.left, reach, 1)
      if knitting.holders.has(holder) { fail Refusal.holder_in_use(holder) }
      if count > 0 { knitting.slip_markers() }
      knitting.hold(holder, start_of_last(knitting.left, count))
    }
    :rejoin(holder) => {
      if not knitting.holders.has(holder) { fail Refusal.no_holder(holder) }
      knitting.rejoin(holder)
    }
    :place_marker(marker) => {
      if knitting.has_marker(marker) { fail Refusal.marker_in_use(marker) }
      knitting.place_marker(marker)
    }
    :slip_marker => {
      if knitting.next_marker() is none { fail Refusal.no_marker_at_tip }
      knitting.slip()
    }
    :remove_marker => {
      if knitting.next_marker() is none { fail Refusal.no_marker_at_tip }
      knitting.remove_marker()
    }
    :turn => knitting.turn()
    :end_row => {
      unworked = stitch_count(knitting.left)
      if unworked > 0 { fail Refusal.unworked(unworked) }
      knitting.slip_markers()
      knitting.turn()
    }
  }
}

spec fn markers_added(knitting: Needles, action: Action, name: Str) -> Int {
  match action {
    :place_marker(placed) => Int(placed == name)
    :remove_marker => -Int(knitting.next_marker() == name)
    else => 0
  }
}

// The stitches that an instruction's own numbers ask of the left needle.
spec fn needed_by(action: Action) -> Int {
  match action {
    :work(motif, :times(times)) => times * taken_by(motif)
    :hold(_, :times(count)) => count
    :work(_, :before_end(spare)) | :hold(_, :before_end(spare)) => spare
    else => 0
  }
}

spec fn taken_by(motif: [Run]) -> Int { motif.sum(run => Int(run.kind.takes) * run.times) }

// How many stitches one repeat of a motif takes.
fn width_of(motif: [Run]) -> Size { motif.sum(run => Int(run.kind.takes) * run.times) }

// How many times to repeat something that takes `width` stitches.
fn repeats(left: [Item], reach: Reach, width: Size) -> Size {
  claim if succeeds { result * width <= stitch_count(left) }

  available = stitch_count(left)
  match reach {
    :times(times) => {
      needed = i128(times) * width
      if needed > available { fail Refusal.too_few(needed, available) }
      times
    }
    :before_end(spare) => {
      if spare > available { fail Refusal.too_few(spare, available) }
      repeats_across(available - spare, width)
    }
    :before_marker(spare) => {
      marker = left.find_last_where(item => item is :marker(_)) else fail Refusal.no_marker_ahead
      ahead = stitch_count(left[marker..])
      if spare > ahead { fail Refusal.too_few_before_marker(spare, ahead) }
      repeats_across(ahead - spare, width)
    }
  }
}

fn repeats_across(span: Size, width: Size) -> Size {
  claim if succeeds { result * width == span }

  if width == 0 { fail Refusal.endless }
  if span % width != 0 { fail Refusal.uneven(width, span) }
  span / width
}

fn work_motif(edit knitting: Needles, motif: [Run]) {
  proved require stitch_count(knitting.left) >= taken_by(motif)
  claim if succeeds {
    stitch_count(knitting.left) == stitch_count(old knitting.left) - taken_by(motif)
  }

  claim if fails { fails Refusal.marker_in_the_way(_) }
  claim knitting.keeps_order_of(old knitting)

  for at, run in motif {
    invariant knitting.keeps_order_of(old knitting)
    invariant stitch_count(knitting.left) == stitch_count(old knitting.left) - taken_by(motif[..at])

    for done in 0..run.times {
      invariant knitting.keeps_order_of(old knitting)
      invariant stitch_count(knitting.left)
        == stitch_count(old knitting.left) - taken_by(motif[..at]) - done * run.kind.takes

      knitting.work(run.kind) catch e { fail Refusal.marker_in_the_way(e.marker) }
    }
  }
}

// Returns the index of the stitch that's `count` from the tip, so a marker beyond it is left out.
fn start_of_last(items: [Item], count: Size) -> Size {
  claim result <= items.size and stitch_count(items[result..]) == count

  var start = items.size, found = 0
  while found < count {
    start -= 1
    if items[start] is :stitch(_) { found += 1 }
  }

  start
}
