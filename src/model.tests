// A plain knitter, written from README.md and NOTES.md, for tests to compare the real one with.
// It has one row in place of two needles, and really turns its holders. It's too slow to come near
// the limit on stitches, and so leaves that out.
import ./gaps { Gap }
import ./knitter { Refusal }
import ./needles { Item, Needles, Worked }
import ./pattern { Action, Kind, Reach }
import ./tally { Spot, Tally }

// One stitch or marker.
pub type Entry = stitch(number: Size, kind: Kind) | marker(Text)

// The row and the holders are in knitting order. The entries before `tips` are on the right needle.
// The fabric has the row's stitches and all that's held, in order, and its first `passed` entries
// are behind the tips. `within` pairs each held entry with any other holder that it would move
// with.
pub data Model {
  row: List<Entry> = [],
  tips: Size = 0,
  holders: Map<Text, List<Entry>> = Map(),
  fabric: List<Entry> = [],
  passed: Size = 0,
  within: Set<(Entry, Text)> = Set(),
  made: Size = 0,
  worked: List<Worked> = [],
  finished: List<Size> = [],
}

// The real knitting in the model's terms. This is only for comparing the two.
pub fn Model.of(knitting: Needles) -> Model {
  model = Model {
    row: entries(knitting.right + knitting.left.reversed()),
    tips: knitting.right.size,
    holders: Map.of(knitting.holders.keys(), name => {
      items = knitting.held(name) else panic("the name is a holder's")
      (name, entries(items.reversed()))
    }),
    made: knitting.made,
    worked: knitting.worked,
    finished: knitting.finished,
  }

  var unplaced = copy model.holders, within = Set<(Entry, Text)>()
  behind = filled(slots(knitting.right, knitting.gaps.right), edit unplaced, edit within)
  ahead = filled(slots(knitting.left, knitting.gaps.left).reversed(), edit unplaced, edit within)
  Model { ..model, fabric: behind + ahead, passed: behind.size, within }
}

type Slot = live(Entry) | held(Gap)

// A needle's stitches and gaps, from its knob.
fn slots(needle: [Item], gaps: [Gap]) -> List<Slot> {
  var found = anchored(gaps, none)
  for entry in entries(needle) {
    :stitch(number, _) = entry else continue
    found.push(:live(entry))
    found.append(anchored(gaps, number))
  }

  found
}

fn anchored(gaps: [Gap], anchor: Size?) -> List<Slot> {
  gaps.filter(gap => gap.anchor == anchor).map(gap => Slot.held(gap))
}

fn filled(
  row: [Slot],
  edit holders: Map<Text, List<Entry>>,
  edit within: Set<(Entry, Text)>,
) -> List<Entry> {
  var fabric = List<Entry>()
  for slot in row {
    match slot {
      :live(entry) => fabric.push(entry)
      :held(gap) => for _ in 0..gap.size {
        entry = holders[gap.holder].remove(0)
        for other in gap.within { within.add((entry, other)) }
        fabric.push(entry)
      }
    }
  }

  fabric
}

fn entries(items: [Item]) -> List<Entry> {
  items.map(item => match item {
    :stitch(stitch) => Entry.stitch(stitch.number, stitch.kind)
    :marker(name) => Entry.marker(name.value)
  })
}

table takes_and_gives(kind: Kind) -> (Int, Int) {
  :co or :yo or :m1        => (0, 1)
  :k or :p or :sl          => (1, 1)
  :kfb                     => (1, 2)
  :k2tog or :p2tog or :ssk => (2, 1)
  :k3tog                   => (3, 1)
  :bo                      => (1, 0)
}

fn stitches(part: [Entry]) -> Size { part.count(entry => entry is :stitch(_, _)) }

pub fn Model.follow(edit self, action: Action) -> Refusal? {
  @obey(action) catch refusal { return refusal }
  none
}

fn Model.obey(edit self, action: Action) {
  match action {
    :work(motif, reach) => {
      kinds = motif.flat_map(run => List.filled(run.times, run.kind))
      times = @repeats(reach, kinds.sum(kind => takes_and_gives(kind).0))
      written_out = List.filled(times, kinds).flat_map(repeat => repeat)
      @refuse_if_bare(reach, written_out)
      for kind in written_out { @work(kind) }
    }
    :hold(name, reach) => {
      count = @repeats(reach, 1)
      if @holders.has(name) { fail Refusal.holder_in_use(name) }
      @refuse_if_bare(reach, [])
      held = @take_off(count)
      @holders[name] = held
      @enclose(name, held)
    }
    :hold_more(name, wanted) => {
      count = @repeats(:times(wanted), 1)
      if not @holders.has(name) { fail Refusal.no_holder(name) }
      added = @take_off(count)
      held = @holders[name] + added
      @holders[name] = @fabric.filter(entry => held.has(entry))
      @enclose(name, held)
    }
    :rejoin(name) => {
      held = @holders.swap_remove(name) else fail Refusal.no_holder(name)
      @enclose(name, held)
      carried = @fabric.filter(entry => @within.has((entry, name)))
      @row.replace_range(@tips, @tips, held)
      @bring_to_tips(held, carried)
      for _, edit waiting in @holders { waiting = @fabric.filter(entry => waiting.has(entry)) }
      moved = @holders.keys().filter(other => @holders[other].any(entry => carried.has(entry)))
      @within.retain(((entry, _)) => not held.has(entry))
      @within.retain(((entry, other)) => moved.has(other) or not carried.has(entry))
    }
    :place_marker(name) => {
      if @tally().markers.has(name) { fail Refusal.marker_in_use(name) }
      @put(:marker(name))
    }
    :slip_marker | :remove_marker => {
      if @row.get(@tips) is not some(:marker(_)) { fail Refusal.no_marker_at_tip }
      if action is :slip_marker { @tips += 1 } else { @row.remove(@tips) }
    }
    :turn => @turn()
    :end_row => {
      if @tally().left > 0 { fail Refusal.unworked(Int(@tally().left)) }
      if stitches(@row) == 0 { @row.clear() }
      @tips = @row.size
      @turn()
    }
    :check_count(printed) => {
      if stitches(@row) != printed { fail Refusal.wrong_count(printed, stitches(@row)) }
    }
  }
}

fn Model.repeats(self, reach: Reach, width: Size) -> Size {
  ahead = @row[@tips..]
  span = match reach {
    :times(times) => {
      if times * width > stitches(ahead) { fail Refusal.too_few(times * width, stitches(ahead)) }
      return times
    }
    :before_end(spare) => {
      if spare > stitches(ahead) { fail Refusal.too_few(spare, stitches(ahead)) }
      stitches(ahead) - spare
    }
    :before_marker(spare) => {
      distance = ahead.find_where(entry => entry is :marker(_)) else fail Refusal.no_marker_ahead
      if spare > distance { fail Refusal.too_few_before_marker(spare, distance) }
      distance - spare
    }
  }

  if width == 0 { fail Refusal.endless }
  if span % width > 0 { fail Refusal.uneven(width, span) }
  span / width
}

fn Model.refuse_if_bare(self, reach: Reach, kinds: [Kind]) {
  if stitches(@row) > 0 { return }
  if reach is :before_end(_) | :before_marker(_) { fail Refusal.no_stitches }
  if kinds is [:yo | :m1, ..] { fail Refusal.no_stitches }
}

fn Model.work(edit self, kind: Kind) {
  (takes, gives) = takes_and_gives(kind)
  if takes > 0 { @pass_markers() }
  for entry in @row[@tips..@tips + takes] {
    if entry is :marker(name) { fail Refusal.marker_in_the_way(name) }
  }

  if kind is :sl {
    @pass_held()
    @passed += 1
    @tips += 1
    return
  }

  for _ in 0..takes {
    @pass_held()
    @fabric.remove(@passed)
    :stitch(number, _) = @row.remove(@tips) else panic("there's no marker here")
    if kind is :bo { @finished.push(number) } else { @worked.push(Worked { number, into: @made }) }
  }

  for _ in 0..gives {
    @put(:stitch(@made, kind))
    @put_in_fabric(:stitch(@made, kind))
    @made += 1
  }
}

fn Model.put(edit self, take entry: Entry) {
  @row.insert(@tips, entry)
  @tips += 1
}

fn Model.put_in_fabric(edit self, take entry: Entry) {
  @fabric.insert(@passed, entry)
  @passed += 1
}

fn Model.take_off(edit self, count: Size) -> List<Entry> {
  if count > 0 { @pass_markers() }
  var held = List<Entry>()
  while stitches(held) < count { held.push(@hold_next()) }
  @pass_held()
  held
}

fn Model.hold_next(edit self) -> Entry {
  if @row[@tips] is :marker(_) {
    @put_in_fabric(@row[@tips])
  } else {
    @pass_held()
    @passed += 1
  }

  @row.remove(@tips)
}

fn Model.enclose(edit self, name: Str, held: [Entry]) {
  for stretch in @fabric.split_where(entry => @row.has(entry)) {
    first = stretch.find_where(entry => held.has(entry)) else continue
    last = stretch.find_last_where(entry => held.has(entry)) else continue
    for entry in stretch[first..last] {
      if not held.has(entry) { @within.add((entry, name)) }
    }
  }
}

// Entries move no further than it takes to get between the stitches at the two tips.
fn Model.bring_to_tips(edit self, rejoined: [Entry], carried: [Entry]) {
  moving = rejoined + carried
  behind = @row[..@tips].last_where(entry => entry is :stitch(_, _))
  ahead = @row[@tips + rejoined.size..].first_where(entry => entry is :stitch(_, _))
  start = @fabric.find_where(entry => entry == behind).map(at => at + 1) else 0
  end = @fabric.find_where(entry => entry == ahead) else @fabric.size
  before = @fabric[..start].sorted_by(entry => moving.has(entry))
  after = @fabric[end..].sorted_by(entry => not moving.has(entry))
  @passed = before.count(entry => not moving.has(entry))
  @fabric = before + @fabric[start..end] + after
  @fabric.retain(entry => entry is :stitch(_, _) or not rejoined.has(entry))
  @pass_held()
}

fn Model.pass_held(edit self) {
  next = @row[@tips..].first_where(entry => entry is :stitch(_, _))
  while @fabric.get(@passed) != next { @passed += 1 }
}

fn Model.pass_markers(edit self) {
  while @row.get(@tips) is some(:marker(_)) { @tips += 1 }
}

fn Model.turn(edit self) {
  @row.reverse()
  @tips = @row.size - @tips
  for name in @holders.keys() { @holders[name].reverse() }
  @fabric.reverse()
  @passed = @fabric.size - @passed
  if stitches(@row[@tips..]) > 0 or stitches(@row) == 0 { @pass_held() }
}

pub fn Model.tally(self) -> Tally {
  var markers = Map<Text, Spot>()
  for at, entry in @row {
    if entry is :marker(name) { markers[name] = :in_row(stitches(@row[..at])) }
  }

  for holder, held in @holders {
    for entry in held {
      if entry is :marker(name) { markers[name] = :on_holder(holder) }
    }
  }

  Tally {
    left: stitches(@row[@tips..]),
    right: stitches(@row[..@tips]),
    holders: Map.of(@holders.keys(), name => (name, stitches(@holders[name]))),
    markers,
  }
}
