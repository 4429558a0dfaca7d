// A plain knitter, written from README.md and NOTES.md, for tests to compare the real one with.
// It has one row in place of two needles, and really turns its holders. It's too slow to come near
// the limit on stitches, and so leaves that out.
import ./gaps { Gap }
import ./knitter { Refusal }
import ./needles { Item, Needles, Worked }
import ./pattern { Action, Kind, Reach }
import ./tally { Spot, Tally }

pub type Piece = stitch(number: Size, kind: Kind) | marker(Text)

// The row and the holders are in knitting order. The pieces before `tips` are on the right needle.
// The fabric has the row's stitches and all that's held, in order, and its first `passed` pieces
// are behind the tips. `within` pairs each held piece with any other holder that it would move
// with.
pub data Model {
  row: List<Piece> = [],
  tips: Size = 0,
  holders: Map<Text, List<Piece>> = Map(),
  fabric: List<Piece> = [],
  passed: Size = 0,
  within: Set<(Piece, Text)> = Set(),
  made: Size = 0,
  worked: List<Worked> = [],
  finished: List<Size> = [],
}

// The real knitting in the model's terms. This is only for comparing the two.
pub fn Model.of(knitting: Needles) -> Model {
  model = Model {
    row: pieces(knitting.right + knitting.left.reversed()),
    tips: knitting.right.size,
    holders: Map.of(knitting.holders.keys(), name => {
      items = knitting.held(name) else panic("the name is a holder's")
      (name, pieces(items.reversed()))
    }),
    made: knitting.made,
    worked: knitting.worked,
    finished: knitting.finished,
  }

  var unplaced = copy model.holders, within = Set<(Piece, Text)>()
  behind = filled(slots(knitting.right, knitting.gaps.right), edit unplaced, edit within)
  ahead = filled(slots(knitting.left, knitting.gaps.left).reversed(), edit unplaced, edit within)
  Model { ..model, fabric: behind + ahead, passed: behind.size, within }
}

type Slot = live(Piece) | held(Gap)

// A needle's stitches and gaps, from its knob.
fn slots(needle: [Item], gaps: [Gap]) -> List<Slot> {
  var found = anchored(gaps, none)
  for piece in pieces(needle) {
    :stitch(number, _) = piece else continue
    found.push(:live(piece))
    found.append(anchored(gaps, number))
  }

  found
}

fn anchored(gaps: [Gap], anchor: Size?) -> List<Slot> {
  gaps.filter(gap => gap.anchor == anchor).map(gap => Slot.held(gap))
}

fn filled(
  row: [Slot],
  edit holders: Map<Text, List<Piece>>,
  edit within: Set<(Piece, Text)>,
) -> List<Piece> {
  var fabric = List<Piece>()
  for slot in row {
    match slot {
      :live(piece) => fabric.push(piece)
      :held(gap) => for _ in 0..gap.size {
        piece = holders[gap.holder].remove(0)
        for other in gap.within { within.add((piece, other)) }
        fabric.push(piece)
      }
    }
  }

  fabric
}

fn pieces(items: [Item]) -> List<Piece> {
  items.map(item => match item {
    :stitch(stitch) => Piece.stitch(stitch.number, stitch.kind)
    :marker(name) => Piece.marker(name.value)
  })
}

table takes_and_gives(kind: Kind) -> (Int, Int) {
  :co or :yo or :m1        => (0, 1)
  :k or :p or :sl          => (1, 1)
  :kfb                     => (1, 2)
  :k2tog or :p2tog or :ssk => (2, 1)
  :k3tog                   => (3, 1)
  :bo                      => (1, 0)
}

fn stitches(part: [Piece]) -> Size { part.count(piece => piece is :stitch(_, _)) }

pub fn Model.follow(edit self, action: Action) -> Refusal? {
  @obey(action) catch refusal { return refusal }
  none
}

fn Model.obey(edit self, action: Action) {
  match action {
    :work(motif, reach) => {
      kinds = motif.flat_map(run => List.filled(run.times, run.kind))
      times = @repeats(reach, kinds.sum(kind => takes_and_gives(kind).0))
      written_out = List.filled(times, kinds).flat_map(repeat => repeat)
      @refuse_if_bare(reach, written_out)
      for kind in written_out { @work(kind) }
    }
    :hold(name, reach) => {
      count = @repeats(reach, 1)
      if @holders.has(name) { fail Refusal.holder_in_use(name) }
      @refuse_if_bare(reach, [])
      held = @take_off(count)
      @holders[name] = held
      @enclose(name, held)
    }
    :hold_more(name, wanted) => {
      count = @repeats(:times(wanted), 1)
      if not @holders.has(name) { fail Refusal.no_holder(name) }
      added = @take_off(count)
      held = @holders[name] + added
      @holders[name] = @fabric.filter(piece => held.has(piece))
      @enclose(name, held)
    }
    :rejoin(name) => {
      held = @holders.swap_remove(name) else fail Refusal.no_holder(name)
      @enclose(name, held)
      carried = @fabric.filter(piece => @within.has((piece, name)))
      @row.replace_range(@tips, @tips, held)
      @bring_to_tips(held, carried)
      for _, edit waiting in @holders { waiting = @fabric.filter(piece => waiting.has(piece)) }
      moved = @holders.keys().filter(other => @holders[other].any(piece => carried.has(piece)))
      @within.retain(((piece, _)) => not held.has(piece))
      @within.retain(((piece, other)) => moved.has(other) or not carried.has(piece))
    }
    :place_marker(name) => {
      if @tally().markers.has(name) { fail Refusal.marker_in_use(name) }
      @put(:marker(name))
    }
    :slip_marker | :remove_marker => {
      if @row.get(@tips) is not some(:marker(_)) { fail Refusal.no_marker_at_tip }
      if action is :slip_marker { @tips += 1 } else { @row.remove(@tips) }
    }
    :turn => @turn()
    :end_row => {
      if @tally().left > 0 { fail Refusal.unworked(Int(@tally().left)) }
      if stitches(@row) == 0 { @row.clear() }
      @tips = @row.size
      @turn()
    }
    :check_count(printed) => {
      if stitches(@row) != printed { fail Refusal.wrong_count(printed, stitches(@row)) }
    }
  }
}

fn Model.repeats(self, reach: Reach, width: Size) -> Size {
  ahead = @row[@tips..]
  span = match reach {
    :times(times) => {
      if times * width > stitches(ahead) { fail Refusal.too_few(times * width, stitches(ahead)) }
      return times
    }
    :before_end(spare) => {
      if spare > stitches(ahead) { fail Refusal.too_few(spare, stitches(ahead)) }
      stitches(ahead) - spare
    }
    :before_marker(spare) => {
      distance = ahead.find_where(piece => piece is :marker(_)) else fail Refusal.no_marker_ahead
      if spare > distance { fail Refusal.too_few_before_marker(spare, distance) }
      distance - spare
    }
  }

  if width == 0 { fail Refusal.endless }
  if span % width > 0 { fail Refusal.uneven(width, span) }
  span / width
}

fn Model.refuse_if_bare(self, reach: Reach, kinds: [Kind]) {
  if stitches(@row) > 0 { return }
  if reach is :before_end(_) | :before_marker(_) { fail Refusal.no_stitches }
  if kinds is [:yo | :m1, ..] { fail Refusal.no_stitches }
}

fn Model.work(edit self, kind: Kind) {
  (takes, gives) = takes_and_gives(kind)
  if takes > 0 { @pass_markers() }
  for piece in @row[@tips..@tips + takes] {
    if piece is :marker(name) { fail Refusal.marker_in_the_way(name) }
  }

  if kind is :sl {
    @pass_held()
    @passed += 1
    @tips += 1
    return
  }

  for _ in 0..takes {
    @pass_held()
    @fabric.remove(@passed)
    :stitch(number, _) = @row.remove(@tips) else panic("there's no marker here")
    if kind is :bo { @finished.push(number) } else { @worked.push(Worked { number, into: @made }) }
  }

  for _ in 0..gives {
    @put(:stitch(@made, kind))
    @put_in_fabric(:stitch(@made, kind))
    @made += 1
  }
}

fn Model.put(edit self, take piece: Piece) {
  @row.insert(@tips, piece)
  @tips += 1
}

fn Model.put_in_fabric(edit self, take piece: Piece) {
  @fabric.insert(@passed, piece)
  @passed += 1
}

fn Model.take_off(edit self, count: Size) -> List<Piece> {
  if count > 0 { @pass_markers() }
  var held = List<Piece>()
  while stitches(held) < count { held.push(@hold_next()) }
  @pass_held()
  held
}

fn Model.hold_next(edit self) -> Piece {
  if @row[@tips] is :marker(_) {
    @put_in_fabric(@row[@tips])
  } else {
    @pass_held()
    @passed += 1
  }

  @row.remove(@tips)
}

fn Model.enclose(edit self, name: Str, held: [Piece]) {
  for stretch in @fabric.split_where(piece => @row.has(piece)) {
    first = stretch.find_where(piece => held.has(piece)) else continue
    last = stretch.find_last_where(piece => held.has(piece)) else continue
    for piece in stretch[first..last] {
      if not held.has(piece) { @within.add((piece, name)) }
    }
  }
}

// Pieces move no further than it takes to get between the stitches at the two tips.
fn Model.bring_to_tips(edit self, rejoined: [Piece], carried: [Piece]) {
  moving = rejoined + carried
  behind = @row[..@tips].last_where(piece => piece is :stitch(_, _))
  ahead = @row[@tips + rejoined.size..].first_where(piece => piece is :stitch(_, _))
  start = @fabric.find_where(piece => piece == behind).map(at => at + 1) else 0
  end = @fabric.find_where(piece => piece == ahead) else @fabric.size
  before = @fabric[..start].sorted_by(piece => moving.has(piece))
  after = @fabric[end..].sorted_by(piece => not moving.has(piece))
  @passed = before.count(piece => not moving.has(piece))
  @fabric = before + @fabric[start..end] + after
  @fabric.retain(piece => piece is :stitch(_, _) or not rejoined.has(piece))
  @pass_held()
}

fn Model.pass_held(edit self) {
  next = @row[@tips..].first_where(piece => piece is :stitch(_, _))
  while @fabric.get(@passed) != next { @passed += 1 }
}

fn Model.pass_markers(edit self) {
  while @row.get(@tips) is some(:marker(_)) { @tips += 1 }
}

fn Model.turn(edit self) {
  @row.reverse()
  @tips = @row.size - @tips
  for name in @holders.keys() { @holders[name].reverse() }
  @fabric.reverse()
  @passed = @fabric.size - @passed
  if stitches(@row[@tips..]) > 0 or stitches(@row) == 0 { @pass_held() }
}

pub fn Model.tally(self) -> Tally {
  var markers = Map<Text, Spot>()
  for at, piece in @row {
    if piece is :marker(name) { markers[name] = :in_row(stitches(@row[..at])) }
  }

  for holder, held in @holders {
    for piece in held {
      if piece is :marker(name) { markers[name] = :on_holder(holder) }
    }
  }

  Tally {
    left: stitches(@row[@tips..]),
    right: stitches(@row[..@tips]),
    holders: Map.of(@holders.keys(), name => (name, stitches(@holders[name]))),
    markers,
  }
}
