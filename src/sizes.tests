// Compares graded patterns with each size written out by hand, as an editor used to.
import ./checker { Outcome, Stop }
import ./moves { Few, Move, Opening }
import ./one_size
import ./pattern { Action, Again, Instruction }

const size_names: List<Text> = ["S", "M", "L"]

data Grades { by_size: [Few; 3] }

fn graded(numbers: [Int]) -> Text { "{numbers[0]} ({numbers[1]}, {numbers[2]})" }

fn Grades.text(self) -> Text { graded(@by_size.map(number => Int(number))) }

// Rows that can usually be knitted many times. N is a count.
table Shape | text: Str {
  increase  | "kfb x N, k to end"
  decrease  | "k to last N, bo to end"
  partial   | "slN, turn"
  zigzag    | "k to end, (turn, pN, turn) x N"
  holder    | "hold N on c, rejoin c, p to end"
}

type Line =
  | row(Shape, Grades)
  | range(Shape, Grades, more: Few)
  | ungraded(Move)
  | repeat(last: Grades, times: Grades)

type Count = absent | right | wrong_in(size: Few)
type Lines = List<(Line, Count)> where it.size <= 8

// One row of a size, and where the graded pattern has it.
data Written { text: Text, line: Size, row: Size? = none, again: Again? = none }

// Writes out a line for each size, and returns it as the graded pattern has it.
fn write_out(line: Line, number: Size, edit by_size: [List<Written>]) -> Text {
  match line {
    :row(shape, grades) => {
      for size, edit rows in by_size {
        rows.push(Written { text: shape.text.replace("N", "{grades.by_size[size]}"), line: number })
      }

      shape.text.replace("N", grades.text())
    }
    :range(shape, grades, more) => {
      for size, edit rows in by_size {
        text = shape.text.replace("N", "{grades.by_size[size]}")
        for row in 7..=7 + more { rows.push(Written { text, line: number, row }) }
      }

      "Rows 7-{7 + more}: {shape.text.replace("N", grades.text())}"
    }
    :ungraded(move) => {
      text = "{move.text()}, k to end"
      for edit rows in by_size { rows.push(Written { text, line: number }) }
      text
    }
    :repeat(last, times) => {
      var named = List<Int>()
      for size, edit rows in by_size {
        repeated = copy rows.last_items(last.by_size[size] + 1)
        named.push(repeated.size)
        for time in 1..=times.by_size[size] {
          for row in repeated {
            rows.push(Written { ..row, again: Again { line: number, time } })
          }
        }
      }

      "Repeat last {graded(named)} rows {times.text()} more times"
    }
  }
}

fn check_alone(rows: [Written]) -> Outcome { one_size.check(rows.map(row => row.text).join("\n")) }

// The outcome of a size alone, with any stop moved to its place in the graded pattern.
fn relocated(take alone: Outcome, rows: [Written]) -> Outcome {
  if edit alone.stop is some(stop) {
    Written { line, row, again, .. } = rows[stop.instruction.line - 1]
    stop.instruction = Instruction { ..stop.instruction, line, row, again }
  }

  alone
}

fn miscounted(take alone: Outcome, line: Size, printed: u32) -> Outcome {
  actual = on_needles(alone)
  action = Action.check_count(printed)
  alone.stop = Stop {
    instruction: Instruction {
      line,
      label: "",
      text: "",
      row: none,
      repeat: none,
      again: none,
      action,
    },
    refusal: :wrong_count(printed, actual),
    older_refusal: "says {printed}, has {actual}",
  }

  alone
}

fn on_needles(outcome: Outcome) -> Int { Int(outcome.counts.left + outcome.counts.right) }

// A stop quotes its pattern, so those words differ.
fn unquoted(take outcome: Outcome) -> Outcome {
  if edit outcome.stop is some(stop) {
    stop.instruction = Instruction { ..stop.instruction, label: "", text: "" }
  }

  outcome
}

test "each size gets the verdict, counts and drawing of its rows written out" (
  opening: Opening,
  lines: Lines,
) {
  first = Written { text: "{opening.text}, co 20, turn", line: 2 }
  var text = "Sizes: S (M, L)\n{first.text}"
  var by_size = List.filled(3, List.filled(1, first))
  var expected = by_size.map(rows => check_alone(rows))
  for at, (line, count) in lines {
    number = at + 3
    text.add("\n{write_out(line, number, edit by_size)}")
    var printed = List<Int>()
    for size, rows in by_size {
      if expected[size].stop is none { expected[size] = relocated(check_alone(rows), rows) }
      is_wrong = count is :wrong_in(wrong) and wrong == size
      printed.push(on_needles(expected[size]) + Int(is_wrong))
      if is_wrong and expected[size].stop is none {
        expected[size] = miscounted(expected[size], number, u32(printed[size]))
      }
    }

    if count is not :absent { text.add(" [{graded(printed)} sts]") }
  }

  findings = check(text)
  expect findings.size == 3
  var reader = Reader.open(text)
  for size, finding in findings {
    expect unquoted(checker.check_size(edit reader, size_names[size])) == unquoted(expected[size])
    expect finding.size == size_names[size] and finding.verdict == expected[size].verdict()
    expect finding.report.lines()[1..] == report.describe(expected[size]).lines()[1..]
  }
}
