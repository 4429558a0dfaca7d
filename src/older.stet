// The older checker, in stitchcount/. older.py answers this port by calling it.
import ./pattern { Instruction }
import ./tally { Tally }

pub data Unreadable { line: Size, reason: Text }

// A pattern with no "Sizes:" line has one size, which has no name.
pub type SizeNames = List<Text?> where not it.is_empty()

// A pattern that has been read, and the place that has been reached in it. At first, that's the
// start of its first size.
pub foreign type Reader

// The running counts.
pub foreign type Counter

pub port Older {
  // Reads the whole pattern, so that a slip of notation is found before anything is knitted.
  Reader.open(text: Str) -> Reader fails Unreadable
  Reader.sizes(self) readonly -> SizeNames

  // Goes to the start of one of the pattern's sizes.
  Reader.rewind(edit self, size: Text?)
  Reader.next(edit self) -> Instruction?

  Counter.start() -> Counter

  // Counts the instruction that the reader gave last, or returns why it can't. It takes that from
  // the reader and not from Stet, so that a slip in translating it shows up as a disagreement.
  Counter.follow(edit self, source: Reader) -> Text?
  Counter.tally(self) readonly -> Tally
}
