// Tests that held stitches keep their order in the fabric, which isn't proved.
import ./by_stitches { knit, numbers, refusal_of }
import ./compared { checked, follow_both }
import ./drawing
import ./knitter { follow }
import ./model { Model }
import ./moves { Few, Move, Name, Opening }
import ./needles { Needles }
import ./one_size { check }
import ./pattern { Kind }

// --- Holders that grow ---

// What holder h has after these rows, as it's drawn. Both checkers then have to agree on its
// rejoin.
fn holder_after(rows: Str) -> Text {
  text = "co 10\nk1, p1, yo, k3tog, m1, k2tog, p2tog, sl1\n{rows}, turn, turn"
  expect checked("{text}, rejoin h, turn").verdict() == :sound
  outcome = checked(text)
  drawing.draw(outcome.knitting, outcome.counts).lines()[2].trim_prefix("Holder h  ")
}

// The row is drawn as vno^m/%u from the side that these start on.
test holder_after {
  "hold 2 on h, sl6\nsl6\nhold 2 more on h"                                  => "|=m/%u=|"
  "sl6, hold 2 on h\nsl6\nsl4, hold 2 more on h"                             => "|=vno^=|"
  "hold 2 on h, sl6\nsl4, hold 2 more on h"                                  => "|=u%/m=|"
  "sl6, hold 2 on h\nhold 2 more on h"                                       => "|=^onv=|"
  "sl3, hold 2 on h, sl3\nsl2, hold 2 more on h"                             => "|=/m^o=|"
  "hold 1 on h, sl7\nhold 1 more on h, sl6\nhold 1 more on h"                => "|=v%u=|"
  "sl3, hold 2 on h, sl3\nbo 1, kfb, sl1, turn, sl1, turn, hold 2 more on h" => "|=/m^o=|"
  "sl6, hold 2 on h\nyo, sl6\nsl5, hold 2 more on h"                         => "|=vnoo=|"
  "sl3, hold 2 on h, turn\nyo, sl3\nsl3, hold 1 more on h"                   => "|=^mo=|"
  "sl3, hold 2 on h, turn, turn, yo, turn, hold 1 more on h"                 => "|=m^o=|"
  "hold 2 on h, turn\nyo, turn, hold 1 more on h"                            => "|=o%u=|"
  "sl6, hold 2 on h, m1\nhold 1 more on h"                                   => "|=nvm=|"
  "hold 2 on g, hold 2 on h, sl4\nsl4\nrejoin g, hold 3 more on h"           => "|=^m/%u=|"
  "sl6, pm a, sl1, pm b, sl1\nhold 2 on h, sl6\nsl5, hold 1 more on h, turn" => "|=on[b]v=|"
  "sl5, pm a, sl2, pm b, sl1\nsl8\nsl6, hold 2 on h\nsl6\nsl4, hold 2 more on h" => "|=v[b]no[a]^=|"
}

test "more stitches go on a holder as a plain knitter's do" (
  opening: Opening,
  steps: List<(Move, Name, Few)>,
) {
  var knitting = knit("{opening.text}, co 20, turn, k8, hold 2 on c, k4, turn")
  var plain = Model.of(knitting)
  for (move, holder, count) in steps {
    follow_both(edit knitting, edit plain, move.action())
    follow_both(edit knitting, edit plain, :hold_more(holder.name, u32(count)))
    if plain.row.size > 10_000 { break }
  }
}

type Holding = slip(Few) | hold_more(Name, Few) | turn

// Slipping makes no stitches, so the fabric's order stays that of the cast-on's numbers.
test "every holder is in the fabric's order, wherever its stitches came from" (
  steps: List<Holding>,
) {
  var knitting = knit("co 24\nhold 1 on a, sl9, hold 2 on b, hold 0 on c, sl2, turn")
  for step in steps {
    _ = refusal_of(edit knitting, match step {
      :slip(count) => Move.stitches(:sl, count).action()
      :hold_more(holder, count) => :hold_more(holder.name, u32(count))
      :turn => :turn
    })

    for holder in Name.all {
      held = numbers(knitting.held(holder.name) else panic("it's in use"))
      expect held == if knitting.is_turned { held.sorted() } else { held.sorted().reversed() }
    }
  }
}

// --- New stitches beside held ones ---

type FewMoves = List<Move> where it.size <= 8

test "after any turn, a new stitch lies beside the left needle's next" (
  generated: FewMoves,
  count: Few,
) {
  var knitting = knit("co 20\nhold 1 on a, k8, hold 2 on b, k4, hold 2 on z, turn")
  for move in generated {
    _ = refusal_of(edit knitting, move.action())
    for kind in [Kind.yo, :m1, :co] {
      var trial = copy knitting
      _ = refusal_of(edit trial, :hold_more("z", u32(count)))
      follow(edit trial, :turn)
      next = numbers(trial.left).last() else continue
      follow(edit trial, Move.stitches(kind, 1).action())
      expect place_of(trial.made - 1, trial) + 1 == place_of(next, trial)
    }
  }
}

fn place_of(stitch: Size, knitting: Needles) -> Size {
  fabric = Model.of(knitting).fabric
  fabric.find_where(entry => entry is :stitch(number, _) and number == stitch)
    else panic("it's in the fabric")
}

// --- Pieces that are rejoined somewhere else ---

// Piece f is rejoined at the row's end, and then the whole row goes on h, which shows its order.
fn fabric_after(row: Str) -> Text {
  moved = "{row}, sl to end, rejoin f, sl to end\nsl to end\n"
  live = check("co 8\n{moved}").counts.left
  holder_after("{moved}hold {live} more on h")
}

test fabric_after {
  // Stitches go with the piece around them, however it was held.
  "sl1, hold 1 on h, turn, sl1, turn, hold 2 on f"  => "|=/%uvno^m=|"
  "hold 1 on f, hold 1 on h, hold 1 more on f"      => "|=/%uvno^m=|"
  "hold 1 on f, hold 1 on h, sl1, hold 1 more on f, turn, bo 1, turn" => "|=m%uvno^=|"
  "hold 1 on f, hold 1 on h, hold 1 on g, hold 1 more on f, rejoin g" => "|=m%uvno^/=|"
  // At its edge, or beside stitches that it never took, they stay.
  "hold 1 on h, hold 2 on f"                        => "|=/%vno^mu=|"
  "hold 2 on f, hold 1 on h"                        => "|=%uvno^m/=|"
  "hold 1 on f, hold 1 on h, sl1, hold 1 more on f" => "|=muvno^/%=|"
  // So do those that have left it along with a smaller piece.
  "hold 1 on f, hold 1 on g, hold 1 on h, hold 1 more on g, hold 1 more on f, rejoin g" => "|=^uvnom/%=|"
}

type Handling = hold(Name, Few) | rejoin(Name) | slip(Few) | bind_off | cast_on | turn

test "pieces within pieces move as a plain knitter's do" (steps: List<Handling>) {
  for opening in [
    "sl5, hold 1 on z, hold 2 on a, turn, sl2, turn, hold 4 on b, turn, sl1, turn, hold 2 on c",
    "sl2, hold 1 on b, sl1, hold 1 on a, sl1, hold 1 more on b, sl2, hold 1 more on a, turn, sl2",
  ] {
    var knitting = knit("co 7, pm a, co 7\n{opening}, turn, turn")
    var plain = Model.of(knitting)
    for step in steps {
      // Either the `hold_more` or the `hold` goes ahead.
      tried: List<Move> = match step {
        :hold(holder, count) => [:hold_more(holder, count), :hold(holder, count)]
        :rejoin(holder) => [:rejoin(holder)]
        :slip(count) => [:stitches(:sl, count)]
        :bind_off => [:stitches(:bo, 1)]
        :cast_on => [:stitches(:co, 1)]
        :turn => [:turn]
      }

      for move in tried { follow_both(edit knitting, edit plain, move.action()) }
    }
  }
}

// --- Whole pieces that change places ---
// Where their held stitches belong is plain from the cast-on, so this shares no rule with either
// checker or with the plain knitter.

type Third = Int where 0 <= it <= 2
type Neck = g | h

// Two stitches with a marker between them. `first` is the number of the one that was made first.
data Pair { first: Size, holder: Neck? = none }

// A piece has three pairs, and a stitch at each edge.
data Panel { pairs: List<Pair> }

fn live(pairs: [Pair]) -> Int { 2 * pairs.count(pair => pair.holder is none) }

fn width(panels: [Panel]) -> Int { panels.sum(panel => live(panel.pairs) + 2) }

// Holds a pair, and then moves a piece. Its last `later` stitches go on its holder by "more".
data Step {
  shaped: Third,
  pair: Third,
  neck: Neck,
  from: Third,
  to: Third,
  later: Third,
  is_wrong_side: Bool,
}

type Steps = List<Step> where it.size <= 8

// These two return rows that start and end with the cast-on's side facing.
fn hold_pair(edit panels: [Panel], step: Step) -> Text {
  skipped = width(panels[..step.shaped]) + 1 + live(panels[step.shaped].pairs[..step.pair])
  edit pair = panels[step.shaped].pairs[step.pair]
  if pair.holder is not none { return "" }
  pair.holder = step.neck
  "sl{skipped}, hold 2 more on {step.neck.name}, sl to end\nsl to end\n"
}

fn move_panel(edit panels: List<Panel>, step: Step) -> Text {
  if step.is_wrong_side { panels.reverse() }
  panel = panels.remove(step.from)
  rows = "sl{width(panels[..step.from])}, hold {width([panel]) - step.later} on panel, "
    + "hold {step.later} more on panel, turn\nsl to end\n"
    + "sl{width(panels[..step.to])}, rejoin panel, sl to end\n"
  panels.insert(step.to, panel)
  if step.is_wrong_side { panels.reverse() }
  if step.is_wrong_side { "sl to end\n{rows}" } else { "{rows}sl to end\n" }
}

test "held stitches keep their place in a piece, wherever it's rejoined" (steps: Steps) {
  var panels = List.filled_by(3, at => Panel {
    pairs: List.filled_by(3, pair => Pair { first: 8 * at + 2 * pair + 1 }),
  })

  var text = ""
  for panel in panels {
    text.add("co 2, {panel.pairs.map(pair => "pm {pair.first}, co 2, ").join("")}")
  }

  text.add("hold 0 on g, hold 0 on h\nsl to end\n")
  for step in steps {
    text.add(hold_pair(edit panels, step))
    text.add(move_panel(edit panels, step))
  }

  for neck in Neck.all {
    // The counts have to agree on where each pair's marker comes back.
    outcome = check("{text}sl to end, rejoin {neck.name}, turn")
    expect outcome.stop is none
    came_back = numbers(outcome.knitting.right.reversed())
    var due = List<Size>()
    for pair in panels.flat_map(panel => panel.pairs) {
      if pair.holder == neck { due.extend([pair.first, pair.first + 1]) }
    }

    expect came_back == due
  }
}
