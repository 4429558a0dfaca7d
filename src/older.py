"""The Python side of older.stet. It only translates between stitchcount's values and Stet's."""
from stet import Action, Again, Instruction, Kind, Reach, Run, Spot, Tally, Unreadable
from stitchcount import counter, reader

KINDS = {kind.value: kind for kind in Kind}
REACHES = {"times": Reach.times, "end": Reach.before_end, "marker": Reach.before_marker}


class Reader:
    def __init__(self, sizes):
        self.lines_by_size = {size.name: size.lines for size in sizes}
        self.rewind(sizes[0].name)

    @staticmethod
    def open(text):
        try:
            return Reader(reader.read(text))
        except reader.NotationError as error:
            raise Unreadable(error.line, error.reason) from None

    def sizes(self):
        return list(self.lines_by_size)

    def rewind(self, size):
        self.steps = reader.unroll(self.lines_by_size[size])
        self.latest = None

    def next(self):
        step = next(self.steps, None)
        if step is None:
            return None
        self.latest = step.instruction
        again = Again(step.again.line, step.again.time) if step.again else None
        return Instruction(step.line, step.label, self.latest.text, step.row, step.repeat, again, action_of(self.latest))


class Counter:
    def __init__(self):
        self.counts = counter.Counter()

    @staticmethod
    def start():
        return Counter()

    def follow(self, source):
        try:
            self.counts.follow(source.latest)
        except counter.CountError as error:
            return str(error)
        return None

    def tally(self):
        counts = self.counts
        in_row = {name: Spot.in_row(place) for name, place in counts.markers.items()}
        held = {name: Spot.on_holder(marker.holder) for name, marker in counts.held_markers.items()}
        return Tally(counts.left, counts.right, counts.holders, in_row | held)


def action_of(instruction):
    match instruction.verb:
        case "work":
            motif = [Run(KINDS[kind], times) for kind, times in instruction.motif]
            return Action.work(motif, reach_of(instruction))
        case "hold":
            return Action.hold(instruction.name, reach_of(instruction))
        case "hold more":
            _, count = instruction.reach
            return Action.hold_more(instruction.name, count)
        case "rejoin":
            return Action.rejoin(instruction.name)
        case "pm":
            return Action.place_marker(instruction.name)
        case "sm":
            return Action.slip_marker
        case "rm":
            return Action.remove_marker
        case "turn":
            return Action.turn
        case "end":
            return Action.end_row
        case "count":
            return Action.check_count(instruction.stitches)
    raise ValueError(f"the reader gave an unknown verb, {instruction.verb}")


def reach_of(instruction):
    limit, number = instruction.reach
    return REACHES[limit](number)
