// For tests that compare the real knitter with the plain one, in model.tests.
import ./by_stitches { refusal_of }
import ./checker { Outcome, Stop }
import ./drawing
import ./model { Model }
import ./needles { Needles }
import ./older { Counter, Reader }
import ./one_size { check }
import ./pattern { Action }
import ./sketch
import ./tally { Tally }

pub fn follow_both(edit knitting: Needles, edit plain: Model, action: Action) {
  expect refusal_of(edit knitting, action) == plain.follow(action)
  expect Model.of(knitting) == plain
  expect Tally.of(knitting) == plain.tally()
}

// Where the check should stop, with the plain knitter in the place of the real one.
fn expected_outcome(text: Str) -> (Model, Tally, Stop?) {
  var reader = Reader.open(text), counter = Counter.start(), plain = Model {}
  while reader.next() is some(instruction) {
    stop = Stop {
      instruction,
      refusal: plain.follow(instruction.action),
      older_refusal: counter.follow(reader),
    }

    is_refused = stop.refusal is not none or stop.older_refusal is not none
    if is_refused or plain.tally() != counter.tally() { return (plain, counter.tally(), stop) }
  }

  (plain, counter.tally(), none)
}

// Checks a pattern, and expects the plain knitter's stitches, stop and drawing.
pub fn checked(text: Str) -> Outcome {
  outcome = check(text)
  (plain, counts, stop) = expected_outcome(text)
  expect outcome.stop == stop and outcome.counts == counts
  expect Model.of(outcome.knitting) == plain
  expect sketch.unpadded(drawing.draw(outcome.knitting, outcome.counts)) == sketch.of(plain, counts)
  outcome
}
