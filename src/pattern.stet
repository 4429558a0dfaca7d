// What a pattern's instructions mean, once the older checker's reader has read them.

// Each way to work a stitch: how many it takes from the left needle, how many it puts on the right
// one, and how those are drawn. A slipped stitch is the same stitch, and keeps its symbol.
pub table Kind | takes: u8 | gives: u8 | symbol: Str {
  co           | 0         | 1         | "u"
  k            | 1         | 1         | "v"
  p            | 1         | 1         | "n"
  sl           | 1         | 1         | ""
  yo           | 0         | 1         | "o"
  m1           | 0         | 1         | "m"
  kfb          | 1         | 2         | "y"
  k2tog        | 2         | 1         | "/"
  p2tog        | 2         | 1         | "%"
  ssk          | 2         | 1         | "\\"
  k3tog        | 3         | 1         | "^"
  bo           | 1         | 0         | ""
}

// How many of the stitches that it gives are new.
pub fn Kind.makes(self) -> u8 {
  if self is :sl { 0 } else { @gives }
}

// One kind of stitch, several times over, as in "k5".
pub data Run { kind: Kind, times: u32 }

// How far an instruction goes. "To end" is `before_end(0)`.
pub type Reach = times(u32) | before_end(u32) | before_marker(u32)

pub type Action =
  | work(motif: List<Run>, reach: Reach)
  | hold(holder: Text, reach: Reach)
  | hold_more(holder: Text, count: u32)
  | rejoin(holder: Text)
  | place_marker(marker: Text)
  | slip_marker
  | remove_marker
  | turn
  | end_row
  | check_count(printed: u32)

// The line of a Repeat that's knitting a row again, and which time this is, from 1.
pub data Again { line: Size, time: Size }

pub data Instruction {
  line: Size,
  label: Text,    // such as "Row 3", or empty
  text: Text,     // as the pattern words it
  row: Size?,     // which row this is, if the label has a range of them
  repeat: Size?,  // which time through its brackets this is, from 1
  again: Again?,
  action: Action,
}
