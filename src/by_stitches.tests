// For tests that follow a pattern by stitches alone, with no counts beside them.
import ./knitter { Refusal, follow }
import ./needles { Item, Needles }
import ./older { Reader }
import ./pattern { Action }

pub fn knit(text: Str) -> Needles {
  var reader = Reader.open(text), knitting = Needles.new()
  while reader.next() is some(instruction) { follow(edit knitting, instruction.action) }
  knitting
}

pub fn refusal_of(edit knitting: Needles, action: Action) -> Refusal? {
  follow(edit knitting, action) catch Refusal(refusal) { return refusal }
  none
}

pub fn numbers(items: [Item]) -> List<Size> {
  items.filter_map(item => if item is :stitch(stitch) { stitch.number } else { none })
}
