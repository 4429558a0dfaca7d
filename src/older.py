"""The Python side of older.stet. It only translates between stitchcount's values and Stet's."""
from stet import Action, Instruction, Kind, Reach, Run, Unreadable
from stitchcount import reader

REACHES = {"times": Reach.times, "end": Reach.before_end, "marker": Reach.before_marker}


class Reader:
    def __init__(self, rows):
        self.instructions = reader.unroll(rows)

    @staticmethod
    def open(text):
        try:
            return Reader(reader.read(text))
        except reader.NotationError as error:
            raise Unreadable(error.line, error.reason) from None

    def next(self):
        following = next(self.instructions, None)
        if following is None:
            return None
        row, repeat, instruction = following
        return Instruction(row.line, row.label, instruction.text, repeat, action_of(instruction))


def action_of(instruction):
    limit, number = instruction.reach
    reach = REACHES[limit](number)
    match instruction.verb:
        case "work":
            return Action.work([Run(Kind(kind), times) for kind, times in instruction.motif], reach)
        case "hold":
            return Action.hold(instruction.name, reach)
        case "rejoin":
            return Action.rejoin(instruction.name)
        case "pm":
            return Action.place_marker(instruction.name)
        case "sm":
            return Action.slip_marker
        case "rm":
            return Action.remove_marker
        case "turn":
            return Action.turn
        case "end":
            return Action.end_row
    raise ValueError(f"the reader gave an unknown verb, {instruction.verb}")
