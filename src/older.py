"""The Python side of older.stet. It only translates between stitchcount's values and Stet's."""
from stet import Action, Again, Instruction, Kind, Reach, Run, Spot, Tally, Unreadable
from stitchcount import counter, reader

REACHES = {"times": Reach.times, "end": Reach.before_end, "marker": Reach.before_marker}


class Reader:
    def __init__(self, sizes):
        self.lines_by_size = {size.name: size.lines for size in sizes}
        self.rewind(sizes[0].name)

    @staticmethod
    def open(text):
        try:
            return Reader(reader.read(text))
        except reader.NotationError as error:
            raise Unreadable(error.line, error.reason) from None

    def sizes(self):
        return list(self.lines_by_size)

    def rewind(self, size):
        self.instructions = reader.unroll(self.lines_by_size[size])
        self.latest = None

    def next(self):
        following = next(self.instructions, None)
        if following is None:
            return None
        row, number, repeat, again, self.latest = following
        again = Again(*again) if again else None
        return Instruction(row.line, row.label.text, self.latest.text, number, repeat, again, action_of(self.latest))


class Counter:
    def __init__(self):
        self.counts = counter.Counter()

    @staticmethod
    def start():
        return Counter()

    def follow(self, source):
        try:
            self.counts.follow(source.latest)
        except counter.CountError as error:
            return str(error)
        return None

    def tally(self):
        counts = self.counts
        in_row = {name: Spot.in_row(place) for name, place in counts.markers.items()}
        held = {name: Spot.on_holder(holder) for name, (holder, _, _) in counts.held_markers.items()}
        return Tally(counts.left, counts.right, counts.holders, in_row | held)


def action_of(instruction):
    limit, number = instruction.reach
    reach = REACHES[limit](number)
    match instruction.verb:
        case "work":
            return Action.work([Run(Kind(kind), times) for kind, times in instruction.motif], reach)
        case "hold":
            return Action.hold(instruction.name, reach)
        case "hold more":
            return Action.hold_more(instruction.name, number)
        case "rejoin":
            return Action.rejoin(instruction.name)
        case "pm":
            return Action.place_marker(instruction.name)
        case "sm":
            return Action.slip_marker
        case "rm":
            return Action.remove_marker
        case "turn":
            return Action.turn
        case "end":
            return Action.end_row
        case "count":
            return Action.check_count(instruction.stitches)
    raise ValueError(f"the reader gave an unknown verb, {instruction.verb}")
