// The older checker, in stitchcount/. older.py answers this port by calling it.
import ./pattern { Instruction }

pub data Unreadable { line: Size, reason: Text }

// A pattern that has been read, and the place that has been reached in it.
pub foreign type Reader

pub port Older {
  // Reads the whole pattern, so that a slip of notation is found before anything is knitted.
  Reader.open(text: Str) -> Reader fails Unreadable
  Reader.next(edit self) -> Instruction?
}
