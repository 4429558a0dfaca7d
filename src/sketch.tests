// What the drawing should show, worked out from the plain knitter an entry at a time.
import ./model { Entry, Model }
import ./pattern { Kind }
import ./tally { Tally }

table symbol(kind: Kind) -> Str {
  :co        => "u"
  :k         => "v"
  :p         => "n"
  :yo        => "o"
  :m1        => "m"
  :kfb       => "y"
  :k2tog     => "/"
  :p2tog     => "%"
  :ssk       => `\`
  :k3tog     => "^"
  :sl or :bo => panic("it makes no stitch")
}

// A drawing's lines, without the spaces that align them.
pub fn unpadded(drawing: Str) -> List<Text> {
  drawing.lines().map(line => line.words().list().join(" "))
}

pub fn of(plain: Model, counts: Tally) -> List<Text> {
  left = by_stitches(plain.row[plain.tips..])
  right = by_stitches(plain.row[..plain.tips])
  var text = "By stitches O={left}=> <={right}=O\nBy counts O={by_counts(counts)}=O\n"
  for name in plain.holders.keys().sorted() {
    text.add("Holder {name} |={by_stitches(plain.holders[name])}=|\n")
  }

  text.add("Key: ")
  everything = plain.row + plain.holders.values().flat_map(held => held)
  for kind in Kind.all {
    if everything.any(entry => entry is :stitch(_, made_by) and made_by == kind) {
      text.add("{symbol(kind)} {kind.name}, ")
    }
  }

  unpadded(text + "[name] marker, (9) nine stitches. The row starts at the right.")
}

fn by_stitches(entries: [Entry]) -> Text {
  var text = "", run = ""
  for entry in reverse entries {
    match entry {
      :stitch(_, kind) => run.add(symbol(kind))
      :marker(name) => text.add("{shortened(replace(edit run, ""))}[{name}]")
    }
  }

  text + shortened(run)
}

fn shortened(run: Str) -> Text {
  if run.size <= 15 { run } else { "{run.first_bytes(5)}({run.size - 10}){run.last_bytes(5)}" }
}

// Walks the row from its end to its start.
fn by_counts(counts: Tally) -> Text {
  var text = "", passed = 0
  for place in reverse 0..=Int(counts.left + counts.right) {
    here = counts.markers.keys().filter(name => counts.markers[name] == :in_row(place))
    markers = here.sorted().reversed().map(name => "[{name}]").join("")
    if passed > 0 and (here.size > 0 or place == counts.right or place == 0) {
      text.add("({passed})")
      passed = 0
    }

    text.add(if place == counts.right { "=> {markers} <=" } else { markers })
    passed += 1
  }

  text
}
