// Instructions for tests to generate, with few names and small numbers so that they meet.
import ./pattern { Action, Kind, Reach, Run }

pub type Few = Int where 0 <= it <= 4
pub type Name = a | b | c
pub type Extent = times(Few) | to_last(Few) | before_marker(Few)

fn Extent.text(self) -> Text {
  match self {
    :times(times) => "x {times}"
    :to_last(spare) => "to last {spare}"
    :before_marker(spare) => "to {spare} before m"
  }
}

fn Extent.reach(self) -> Reach {
  match self {
    :times(times) => :times(u32(times))
    :to_last(spare) => :before_end(u32(spare))
    :before_marker(spare) => :before_marker(u32(spare))
  }
}

pub type Move =
  | stitches(Kind, Few)
  | motif(Kind, Kind, Extent)
  | long_motif(Kind, Few, Kind, Extent)
  | to_marker
  | hold(Name, Few)
  | hold_to_marker(Name, Few)
  | hold_to_last(Name, Few)
  | hold_more(Name, Few)
  | rejoin(Name)
  | pm(Name)
  | sm
  | rm
  | turn
  | finish_row(Few)

pub fn Move.text(self) -> Text {
  match self {
    :stitches(kind, times) => "{kind.name} x {times}"
    :motif(first, second, extent) => "({first.name}, {second.name}) {extent.text()}"
    :long_motif(first, times, second, extent) =>
      "({first.name} x {times}, {second.name}) {extent.text()}"
    :to_marker => "k to m"
    :hold(holder, count) => "hold {count} on {holder.name}"
    :hold_to_marker(holder, spare) => "hold to {spare} before m on {holder.name}"
    :hold_to_last(holder, spare) => "hold to last {spare} on {holder.name}"
    :hold_more(holder, count) => "hold {count} more on {holder.name}"
    :rejoin(holder) => "rejoin {holder.name}"
    :pm(marker) => "pm {marker.name}"
    :sm => "sm"
    :rm => "rm"
    :turn => "turn"
    :finish_row(spare) => "k to last {spare}"
  }
}

// What the move's text means, by README.md.
pub fn Move.action(self) -> Action {
  match self {
    :stitches(kind, times) => :work([run(kind, times)], :times(1))
    :motif(first, second, extent) => :work([run(first), run(second)], extent.reach())
    :long_motif(first, times, second, extent) =>
      :work([run(first, times), run(second)], extent.reach())
    :to_marker => :work([run(:k)], :before_marker(0))
    :hold(holder, count) => :hold(holder.name, :times(u32(count)))
    :hold_to_marker(holder, spare) => :hold(holder.name, :before_marker(u32(spare)))
    :hold_to_last(holder, spare) => :hold(holder.name, :before_end(u32(spare)))
    :hold_more(holder, count) => :hold_more(holder.name, u32(count))
    :rejoin(holder) => :rejoin(holder.name)
    :pm(marker) => :place_marker(marker.name)
    :sm => :slip_marker
    :rm => :remove_marker
    :turn => :turn
    :finish_row(spare) => :work([run(:k)], :before_end(u32(spare)))
  }
}

fn run(kind: Kind, times: Few = 1) -> Run { Run { kind, times: u32(times) } }

// Rows to begin from. Each is followed by a turn.
pub table Opening | text: Str {
  plain           | "co 4, pm a, co 4, pm b, co 1"
  touching        | "co 3, pm a, pm b, co 2, pm c, co 2"
  at_the_ends     | "pm a, co 5, pm b, pm c"
  crowded         | "co 2, pm a, co 1, pm b, co 2, pm c, co 1"
  held            | "co 3, pm a, co 1, pm b, co 2, turn, hold 5 on a, k1"
  held_touching   | "co 3, pm a, pm b, co 1, turn, hold 3 on b, k1, pm c, co 2"
}

// Only `finish_row` ends a line. The last line ends with a turn, which is never refused.
pub fn pattern_of(opening: Opening, moves: [Move]) -> Text {
  texts = moves.map(move => move.text() + if move is :finish_row(_) { "\n" } else { ", " })
  "{opening.text}, turn\n{texts.join("")}turn"
}
