// Words the outcome of a check for a technical editor.
import printf
import unicode
import ./checker { Outcome, Stop, TooLarge }
import ./drawing
import ./knitter { Refusal }
import ./needles { Needles, max_stitches }
import ./pattern { Again, Instruction }
import ./tally { Spot, Tally }

pub fn describe(outcome: Outcome) -> Text {
  stop = outcome.stop else return "The two checks agree to the end.\n" + account(outcome.knitting)
  problem = match (outcome.verdict(), stop.refusal) {
    (:both_refuse, some(:wrong_count(_, _))) => "the printed count is wrong"
    (:both_refuse, _) => "this can't be knitted"
    else => "the two checks disagree"
  }

  sections = [
    "{place(stop.instruction)}: {problem}.\n{opinions(stop)}",
    drawing.draw(outcome.knitting, outcome.counts),
    comparison(Tally.of(outcome.knitting), outcome.counts),
  ]
  sections.join("\n")
}

pub fn describe_limit(passed: TooLarge) -> Text {
  limit = "a pattern may make {max_stitches.with_commas()} stitches at most"
  size = passed.size.map(name => ", and size {name} would make more") else ""
  "line {passed.line}{which_time(passed.again)}: {limit}{size}"
}

fn account(knitting: Needles) -> Text {
  counts = Tally.of(knitting)
  places = [
    "{Int(counts.left + counts.right).with_commas()} on the needles",
    "{Int(counts.holders.values().sum()).with_commas()} on holders",
    "{knitting.worked.size.with_commas()} worked into others",
    "{knitting.finished.size.with_commas()} finished off",
  ]
  "{stitches(knitting.made)} made: {places.join(", ")}.\n"
}

fn place(instruction: Instruction) -> Text {
  var text = "Line {instruction.line}"
  if not instruction.label.is_empty() { text.add(", {instruction.label}") }
  text.add(", at \"{instruction.text}\"")
  match (instruction.repeat, instruction.row) {
    (some(repeat), some(row)) => text.add(" in repeat {repeat} of row {row}")
    (some(repeat), none) => text.add(" in repeat {repeat}")
    (none, some(row)) => text.add(" in row {row}")
    (none, none) => {}
  }

  printf.replace_control_chars(text + which_time(instruction.again))
}

fn which_time(again: Again?) -> Text {
  if again is some(Again { line, time }) { " (line {line}, time {time})" } else { "" }
}

fn opinions(stop: Stop) -> Text {
  if stop.refusal is none and stop.older_refusal is none { return "" }
  by_stitches = stop.refusal.map(refusal => explain(refusal)) else "it can be followed"
  by_counts = stop.older_refusal else "it can be followed"
  "By stitches: {by_stitches}.\nBy counts: {by_counts}.\n"
}

fn explain(refusal: Refusal) -> Text {
  match refusal {
    :too_few(needed, available) =>
      "it needs {needed}, but the left needle has {stitches(available)}"
    :too_few_before_marker(needed, available) =>
      "it needs {needed}, but the marker is {stitches(available)} away"
    :uneven(width, span) => "a repeat of {width} doesn't go evenly into {stitches(span)}"
    :endless => "it uses no stitches, so it would never get there"
    :no_stitches => "there are no stitches on the needles"
    :no_marker_ahead => "there's no marker on the left needle"
    :no_marker_at_tip => "there's no marker at the left needle's tip"
    :marker_in_the_way(marker) => "marker {marker} is in the middle of a decrease"
    :marker_in_use(marker) => "marker {marker} is already in the knitting"
    :holder_in_use(holder) => "holder {holder} is already in use"
    :no_holder(holder) => "there's no holder named {holder}"
    :unworked(count) => "the row doesn't say to turn, and has {stitches(count)} left on the needle"
    :wrong_count(printed, actual) => "it says {printed}, but the needles have {stitches(actual)}"
  }
}

fn stitches(count: Int) -> Text { count.with_noun("stitch", "stitches") }

fn comparison(ours: Tally, older: Tally) -> Text {
  var rows: List<List<Text>> = [
    ["", "By stitches", "By counts"],
    compared("Left needle", "{ours.left}", "{older.left}"),
    compared("Right needle", "{ours.right}", "{older.right}"),
  ]
  for name in names_in_either(ours.holders, older.holders) {
    rows.push(compared("Holder {name}", holder_cell(ours, name), holder_cell(older, name)))
  }

  for name in names_in_either(ours.markers, older.markers) {
    rows.push(compared("Marker {name}", marker_cell(ours, name), marker_cell(older, name)))
  }

  unicode.format_table(rows, [])
}

fn compared(title: Str, ours: Str, older: Str) -> List<Text> {
  if ours == older { [title, ours, older] } else { [title, ours, older, "<- differs"] }
}

fn names_in_either<V>(first: Map<Text, V>, second: Map<Text, V>) -> List<Text> {
  Set.of(first.keys() + second.keys()).keys().sorted()
}

fn holder_cell(counts: Tally, name: Str) -> Text {
  count = counts.holders.get(name) else return "not in use"
  "{count}"
}

fn marker_cell(counts: Tally, name: Str) -> Text {
  match counts.markers.get(name) {
    some(:in_row(after)) => "after {after}"
    some(:on_holder(holder)) => "on holder {holder}"
    none => "not in use"
  }
}
