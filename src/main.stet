// stitches [PATTERN]
import cli
import io
import system
import ./checker { Verdict }
import ./report

// Checks a knitting pattern stitch by stitch, beside the older checker's counts, and draws the
// needles where it stops. Reads standard input if no file is named.
data Options { pattern: cli.File? }

Options is cli.Cli { pattern as "PATTERN" }

// The exit code when there's no verdict to give, or it couldn't be printed.
const trouble = 2

table exit_code(verdict: Verdict) -> u8 {
  :sound       => 0
  :both_refuse => 1
  :disagree    => 3
}

fn complain(message: Str) -> u8 {
  io.report(trouble, "stitches: {system.unquoted_line(message)}")
}

fn main() -> u8 {
  options = cli.read<Options>("stitches") catch e { return cli.report(e) }
  bytes = io.reader_or_stdin(options.pattern?.path()).read_all() catch e { return complain("{e}") }
  text = bytes.utf8() else return complain("the pattern isn't UTF-8 text")
  outcome = checker.check(text) catch e { return complain("line {e.line}: {e.reason}") }
  io.write_stdout(report.describe(outcome)) catch e { return complain("the report was lost: {e}") }
  exit_code(outcome.verdict())
}
