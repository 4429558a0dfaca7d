// Draws the needles as a knitter holds them, so the row starts at the right.
import unicode
import ./needles { Item, Needles }
import ./pattern { Kind }
import ./tally { Count, Tally }

// A long run of stitches is drawn as this many at each end, and a count of the rest.
const shown_at_ends = 5

// The needles by stitches and by counts, followed by the holders and a key.
pub fn draw(knitting: Needles, counts: Tally) -> Text {
  var text = with_tips_aligned([by_stitches(knitting), by_counts(counts)])
  for name in knitting.holders.keys().sorted() {
    items = knitting.held(name) else panic("the name is a holder's")
    text.add("Holder {name}  |={symbols(items)}=|\n")
  }

  text + key(knitting)
}

// `between` has what's between the tips, and not known to be on either needle.
data Picture { title: Text, left: Text, between: Text = "", right: Text }

fn with_tips_aligned(pictures: [Picture]) -> Text {
  var text = "", width = 0
  for picture in pictures {
    width = max(width, picture.title.size + unicode.display_width(picture.left))
  }

  for picture in pictures {
    padding = " ".repeat(width - picture.title.size - unicode.display_width(picture.left))
    text.add("{picture.title}  {padding}O={picture.left}=> {picture.between} <={picture.right}=O\n")
  }

  text
}

fn by_stitches(knitting: Needles) -> Picture {
  Picture {
    title: "By stitches",
    left: symbols(knitting.left),
    right: symbols(knitting.right.reversed()),
  }
}

fn symbols(items: [Item]) -> Text {
  var text = ""
  for run in items.chunks_by(item => item is :stitch(_)) {
    if run[0] is :stitch(_) and run.size > 3 * shown_at_ends {
      text.add(in_full(run.first_items(shown_at_ends)))
      text.add("({run.size - 2 * shown_at_ends})")
      text.add(in_full(run.last_items(shown_at_ends)))
    } else {
      text.add(in_full(run))
    }
  }

  text
}

fn in_full(items: [Item]) -> Text { items.map(item => symbol(item)).join("") }

fn symbol(item: Item) -> Text {
  match item {
    :stitch(stitch) => stitch.kind.symbol
    :marker(name) => "[{name.value}]"
  }
}

fn by_counts(counts: Tally) -> Picture {
  var markers = List<(Count, Text)>()
  for name, spot in counts.markers {
    if spot is :in_row(after) { markers.push((after, name)) }
  }

  markers = markers.sorted().reversed()
  tips = counts.right
  Picture {
    title: "By counts",
    left: counted(markers.filter(((after, _)) => after > tips), tips + counts.left, tips),
    between: counted(markers.filter(((after, _)) => after == tips), tips, tips),
    right: counted(markers.filter(((after, _)) => after < tips), tips, 0),
  }
}

// Draws the row from the place `from` back to the place `to`, as counts between markers.
fn counted(markers: [(Count, Text)], from: Count, to: Count) -> Text {
  var text = "", place = from
  for (after, name) in markers {
    if place != after { text.add("({place - after})") }
    text.add("[{name}]")
    place = after
  }

  if place != to { text.add("({place - to})") }
  text
}

fn key(knitting: Needles) -> Text {
  kinds = Kind.all.filter(kind => {
    has_kind(knitting.left, kind)
      or has_kind(knitting.right, kind)
      or knitting.holders.any((_, holder) => has_kind(holder.items, kind))
  })

  entries = kinds.map(kind => "{kind.symbol} {kind.name}, ")
  "Key: {entries.join("")}[name] marker, (9) nine stitches. The row starts at the right.\n"
}

fn has_kind(items: [Item], kind: Kind) -> Bool {
  items.any(item => item is :stitch(stitch) and stitch.kind == kind)
}
