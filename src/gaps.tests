// Moves whole pieces about. Where their held stitches belong is then plain from the cast-on, so
// this shares no rule with either checker or with the plain knitter.
import ./by_stitches { numbers }
import ./one_size

type Third = Int where 0 <= it <= 2
type Neck = g | h

// Two stitches with a marker between them. `first` is the number of the one that was made first.
data Pair { first: Size, holder: Neck? = none }

// A piece has three pairs, and a stitch at each edge.
data Panel { pairs: List<Pair> }

fn live(pairs: [Pair]) -> Int { 2 * pairs.count(pair => pair.holder is none) }

fn width(panels: [Panel]) -> Int { panels.sum(panel => live(panel.pairs) + 2) }

// Holds a pair, and then moves a piece. Its last `later` stitches go on its holder by "more".
data Step {
  shaped: Third,
  pair: Third,
  neck: Neck,
  from: Third,
  to: Third,
  later: Third,
  is_wrong_side: Bool,
}

type Steps = List<Step> where it.size <= 8

// These two return rows that start and end with the cast-on's side facing.
fn hold_pair(edit panels: [Panel], step: Step) -> Text {
  skipped = width(panels[..step.shaped]) + 1 + live(panels[step.shaped].pairs[..step.pair])
  edit pair = panels[step.shaped].pairs[step.pair]
  if pair.holder is not none { return "" }
  pair.holder = step.neck
  "sl{skipped}, hold 2 more on {step.neck.name}, sl to end\nsl to end\n"
}

fn move_panel(edit panels: List<Panel>, step: Step) -> Text {
  if step.is_wrong_side { panels.reverse() }
  panel = panels.remove(step.from)
  rows = "sl{width(panels[..step.from])}, hold {width([panel]) - step.later} on panel, "
    + "hold {step.later} more on panel, turn\nsl to end\n"
    + "sl{width(panels[..step.to])}, rejoin panel, sl to end\n"
  panels.insert(step.to, panel)
  if step.is_wrong_side { panels.reverse() }
  if step.is_wrong_side { "sl to end\n{rows}" } else { "{rows}sl to end\n" }
}

test "held stitches keep their place in a piece, wherever it's rejoined" (steps: Steps) {
  var panels = List.filled_by(3, at => Panel {
    pairs: List.filled_by(3, pair => Pair { first: 8 * at + 2 * pair + 1 }),
  })

  var text = ""
  for panel in panels {
    text.add("co 2, {panel.pairs.map(pair => "pm {pair.first}, co 2, ").join("")}")
  }

  text.add("hold 0 on g, hold 0 on h\nsl to end\n")
  for step in steps {
    text.add(hold_pair(edit panels, step))
    text.add(move_panel(edit panels, step))
  }

  for neck in Neck.all {
    // The counts have to agree on where each pair's marker comes back.
    outcome = one_size.check("{text}sl to end, rejoin {neck.name}, turn")
    expect outcome.stop is none
    came_back = numbers(outcome.knitting.right.reversed())
    var due = List<Size>()
    for pair in panels.flat_map(panel => panel.pairs) {
      if pair.holder == neck { due.extend([pair.first, pair.first + 1]) }
    }

    expect came_back == due
  }
}
