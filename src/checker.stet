// Steps the stitches and the older checker's counts through a pattern together.
import ./knitter { Refusal, TooManyStitches }
import ./needles { Needles }
import ./older { Counter, Reader }
import ./pattern { Action, Again, Instruction }
import ./tally { Tally }

// The instruction at which the check stopped. If neither checker refused it, their tallies differ.
pub data Stop { instruction: Instruction, refusal: Refusal?, older_refusal: Text? }

// What each checker had at the stop, or at the end of the pattern if there was none.
pub data Outcome { knitting: Needles, counts: Tally, stop: Stop? }

// The line at which a size would make too many stitches.
pub data TooLarge { size: Text?, line: Size, again: Again? }

pub fn check_size(edit reader: Reader, size: Text?) -> Outcome {
  // The size is read from its start, once, and knitted from empty needles.
  claim Reader.rewind.calls.size == 1 and Reader.rewind.calls[0].args.size == size
  claim before Reader.next(_) { Reader.rewind called }
  claim before knitter.follow(knitting, _) {
    knitter.follow called
      or (knitting.made == 0 and knitting.row().is_empty() and knitting.holders.is_empty())
  }

  // The check fails only at the line that would make too many stitches.
  claim (fails TooLarge) == (knitter.follow failed TooManyStitches(_))
  claim if fails TooLarge(passed) {
    last Reader.next returned some(instruction)
      and passed == TooLarge { size, line: instruction.line, again: instruction.again }
  }

  // Nothing is knitted after either checker has refused an instruction.
  claim before Reader.next(_) {
    not (knitter.follow failed _) and every Counter.follow(_, _) returned reason { reason is none }
  }

  // Each instruction that's read is followed once by each checker, and then they're compared.
  claim before Reader.next(_) {
    knitter.follow.calls.size == Reader.next.calls.size
      and Counter.follow.calls.size == Reader.next.calls.size
      and Counter.tally.calls.size == Reader.next.calls.size
  }

  claim before knitter.follow(_, action) {
    last Reader.next returned some(instruction) and instruction.action == action
  }

  claim before Counter.tally(_) { Counter.follow.calls.size == Reader.next.calls.size }

  // Nothing is knitted after the older checker has had a count or a marker wrong.
  claim before knitter.follow(knitting, _) {
    Counter.tally never called
      or (last Counter.tally returned counts and counts.is_true_of(knitting))
  }

  // The counts in the outcome are the older checker's own.
  claim if succeeds {
    Counter.tally never called
      or (last Counter.tally returned counts and identical(counts, result.counts))
  }

  // A size passes only if it was followed to its end, and the two agree there.
  claim if succeeds and result.stop is none {
    last Reader.next returned none
      and Tally.of(result.knitting) == result.counts
      and result.counts.is_true_of(result.knitting)
  }

  // A size with a wrong printed count never passes.
  claim if succeeds and result.stop is none {
    not (knitter.follow failed _) and every knitter.follow(knitting, action) returned _ {
      if action is :check_count(printed) {
        printed == (knitting.left + knitting.right).count(item => item is :stitch(_))
      }
    }
  }

  // The check never stops without a cause.
  claim if succeeds and result.stop is some(Stop { refusal: none, older_refusal: none, .. }) {
    Tally.of(result.knitting) != result.counts and not result.counts.is_true_of(result.knitting)
  }

  // It names the instruction that it stopped at, and which of the two refused it.
  claim if succeeds and result.stop is some(stop) {
    last Reader.next returned some(instruction) and instruction == stop.instruction
  }

  claim if succeeds and result.stop is some(stop) {
    (stop.refusal is not none) == (knitter.follow failed _)
      and last Counter.follow returned reason
      and reason == stop.older_refusal
  }

  reader.rewind(size)
  var counter = Counter.start(), knitting = Needles.new()
  var counts = Tally.of(knitting)
  loop {
    // They agreed after every earlier instruction, so a difference that's found is the first.
    invariant Tally.of(knitting) == counts
    invariant Counter.tally never called
      or (last Counter.tally returned latest and identical(latest, counts))

    instruction = reader.next() else return Outcome { knitting, counts, stop: none }
    refusal = try_to_follow(edit knitting, instruction.action) catch TooManyStitches(_) {
      fail TooLarge { size, line: instruction.line, again: instruction.again }
    }

    older_refusal = counter.follow(reader)
    counts = counter.tally()
    proof tally.only_one_is_true(knitting, Tally.of(knitting), counts)
    if refusal is not none or older_refusal is not none or Tally.of(knitting) != counts {
      return Outcome { knitting, counts, stop: Stop { instruction, refusal, older_refusal } }
    }
  }
}

fn try_to_follow(edit knitting: Needles, action: Action) -> Refusal? {
  knitter.follow(edit knitting, action) catch Refusal(refusal) { return refusal }
  none
}

pub type Verdict = sound | both_refuse | disagree

pub fn Outcome.verdict(self) -> Verdict {
  claim (result is :sound) == (@stop is none)
  claim (result is :both_refuse)
    == (@stop is some(Stop { refusal: some(_), older_refusal: some(_), .. }))

  stop = @stop else return :sound
  if stop.refusal is not none and stop.older_refusal is not none { :both_refuse } else { :disagree }
}
