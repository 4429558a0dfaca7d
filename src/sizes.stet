// Checks every size of a pattern.
import ./checker { Verdict }
import ./older { Reader }
import ./report

// A size's stitches may take hundreds of megabytes, so only the words about them are kept.
pub data Finding { size: Text?, verdict: Verdict, report: Text }

pub fn check(text: Str) -> List<Finding> {
  // The reader gets the whole pattern, once.
  claim before Reader.open(opened) { opened == text and Reader.open never called }

  // The check fails just when the reader does, or a size is too large.
  claim fails == ((Reader.open failed _) or (checker.check_size failed _))

  // Every size is checked once, in order, whatever became of the ones before it.
  claim if succeeds {
    last Reader.sizes returned sizes
      and Reader.rewind.calls.map(call => call.args.size) == sizes
      and result.map(finding => finding.size) == sizes
  }

  // Each size's verdict is found under its name, and no other verdict is.
  claim if succeeds {
    every checker.check_size(_, size) returned outcome {
      any finding in result {
        finding.size == size and finding.verdict == outcome.verdict()
      }
    }
  }

  claim if succeeds {
    every finding in result {
      any checker.check_size(_, size) returned outcome {
        finding.size == size and finding.verdict == outcome.verdict()
      }
    }
  }

  var reader = Reader.open(text), findings = List<Finding>()
  names = reader.sizes()
  for at, size in names {
    invariant Reader.rewind.calls.size == at
    invariant every earlier in 0..at { Reader.rewind.calls[earlier].args.size == names[earlier] }

    outcome = checker.check_size(edit reader, size)
    findings.push(Finding { size, verdict: outcome.verdict(), report: report.describe(outcome) })
  }

  findings
}

pub fn describe(findings: [Finding]) -> Text {
  sections = findings.map(finding => match finding.size {
    some(name) => "Size {name}\n{finding.report}"
    none => finding.report
  })

  sections.join("\n")
}
