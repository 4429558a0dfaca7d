// stitches [PATTERN]
import cli
import io
import system
import ./checker { Outcome, Stop, TooLarge, Verdict }
import ./older { Unreadable }
import ./report
import ./sizes

// Checks a knitting pattern stitch by stitch, beside the older checker's counts, and draws the
// needles where it stops. Reads standard input if no file is named.
data Options { pattern: cli.File? }

Options is cli.Cli { pattern as "PATTERN" }

// The exit code when there's no verdict to give, or it couldn't be printed.
const trouble = 2

table exit_code(verdict: Verdict) -> u8 {
  :sound       => 0
  :both_refuse => 1
  :disagree    => 3
}

spec fn code_due(outcome: Outcome) -> Int {
  match outcome.stop {
    none => 0
    some(Stop { refusal: some(_), older_refusal: some(_), .. }) => 1
    else => 3
  }
}

fn complain(message: Str) -> u8 {
  io.report(trouble, "stitches: {system.unquoted_line(message)}")
}

fn main() -> u8 {
  // The exit code is the highest of any size's, just when a report has been written.
  claim if result != 2 {
    io.write_stdout returned _
      and sizes.check returned _
      and every checker.check_size(_, _) returned outcome { code_due(outcome) <= result }
      and any checker.check_size(_, _) returned outcome { code_due(outcome) == result }
  }

  claim if io.write_stdout returned _ { result != 2 }

  // A pattern that can't be read, or is too large in any size, gets no report.
  claim if sizes.check failed _ { result == 2 and io.write_stdout never called }

  options = cli.read<Options>("stitches") catch e { return cli.report(e) }
  bytes = io.reader_or_stdin(options.pattern?.path()).read_all() catch e { return complain("{e}") }
  text = bytes.utf8() else return complain("the pattern isn't UTF-8 text")
  findings = sizes.check(text) catch e {
    return complain(match e {
      Unreadable { line, reason } => "line {line}: {reason}"
      TooLarge(passed) => report.describe_limit(passed)
    })
  }

  io.write_stdout(sizes.describe(findings)) catch e { return complain("the report was lost: {e}") }
  findings.map(finding => exit_code(finding.verdict)).max() else panic("a pattern has a size")
}
