// stitches [PATTERN]
import cli
import io
import system
import ./checker { Stop, TooLarge, Verdict }
import ./older { Unreadable }
import ./report

// Checks a knitting pattern stitch by stitch, beside the older checker's counts, and draws the
// needles where it stops. Reads standard input if no file is named.
data Options { pattern: cli.File? }

Options is cli.Cli { pattern as "PATTERN" }

// The exit code when there's no verdict to give, or it couldn't be printed.
const trouble = 2

table exit_code(verdict: Verdict) -> u8 {
  :sound       => 0
  :both_refuse => 1
  :disagree    => 3
}

fn complain(message: Str) -> u8 {
  io.report(trouble, "stitches: {system.unquoted_line(message)}")
}

fn main() -> u8 {
  // The exit code gives the verdict just when a report has been written.
  claim if result != 2 {
    io.write_stdout returned _ and last checker.check returned outcome and match outcome.stop {
      none => result == 0
      some(Stop { refusal: some(_), older_refusal: some(_), .. }) => result == 1
      else => result == 3
    }
  }

  claim if io.write_stdout returned _ { result != 2 }

  // A pattern that can't be read, or is too large, gets no report.
  claim if checker.check failed _ { result == 2 and io.write_stdout never called }

  options = cli.read<Options>("stitches") catch e { return cli.report(e) }
  bytes = io.reader_or_stdin(options.pattern?.path()).read_all() catch e { return complain("{e}") }
  text = bytes.utf8() else return complain("the pattern isn't UTF-8 text")
  outcome = checker.check(text) catch e {
    return complain(match e {
      Unreadable { line, reason } => "line {line}: {reason}"
      TooLarge(passed) => report.describe_limit(passed)
    })
  }

  io.write_stdout(report.describe(outcome)) catch e { return complain("the report was lost: {e}") }
  exit_code(outcome.verdict())
}
