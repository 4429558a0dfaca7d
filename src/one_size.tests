// For tests of a pattern that has no "Sizes:" line.
import ./checker { Outcome }
import ./older { Reader }

pub fn check(text: Str) -> Outcome {
  var reader = Reader.open(text)
  checker.check_size(edit reader, none)
}
