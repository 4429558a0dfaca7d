"""Reads the pattern notation, which README.md describes."""
import re
from collections import deque
from functools import cache
from itertools import islice
from typing import NamedTuple

from . import names

LARGEST_NUMBER = 2**32 - 1
MOST_REPEATS = 10_000
MOST_ROWS = 10_000
MOST_SIZES = 20

NUMBER = r"([0-9]+)"
GRADES = r"(?<=[0-9]) ?\( ?[0-9]+(?: ?, ?[0-9]+)* ?\)"  # the " (24, 28)" of "20 (24, 28)"
COUNT = f"([0-9]+(?:{GRADES})?)"
TIMES = f"x ?{COUNT}"
PRINTED_COUNT = rf"\[ ?{COUNT} ?sts? ?\]"
REPEAT_LAST = "rep(?:eat)? last"
LETTER = r"[^\W\d_]"
ROWS = f"(?<!{LETTER})rows(?!{LETTER})"
SIZES = f"(?<!{LETTER})sizes?(?!{LETTER})"
THROUGH = " ?(?:-|\N{EN DASH}|to) ?"


class NotationError(Exception):
    def __init__(self, reason, line=None):
        super().__init__(reason)
        self.reason = reason
        self.line = line


class Instruction(NamedTuple):
    text: str
    verb: str  # work, hold, hold more, rejoin, pm, sm, rm, turn, end or count
    name: str = ""  # a holder's or a marker's
    motif: tuple = ()  # pairs such as ("k", 5)
    reach: tuple = ("times", 1)  # or ("end", n) or ("marker", n), to stop n stitches before that
    stitches: int = 0  # what a printed count says


class Phrase(NamedTuple):
    """Instructions that are followed in order, some number of times."""

    instructions: list
    times: int = 1


class Again(NamedTuple):
    """The line of a Repeat that's knitting a row again, and which time this is, from 1."""

    line: int
    time: int


class Step:
    """One following of an instruction, and where that is in the pattern."""

    # One is made for every instruction followed, and a NamedTuple takes longer to make.
    __slots__ = "instruction", "line", "label", "row", "repeat", "again"

    def __init__(self, instruction, line, label="", row=None, repeat=None, again=None):
        self.instruction = instruction
        self.line = line
        self.label = label  # such as "Row 3", or empty
        self.row = row  # which row this is, if the label has a range of them
        self.repeat = repeat  # which time through its brackets this is, if they're repeated
        self.again = again  # an Again, if a Repeat is knitting the row


class Label(NamedTuple):
    text: str
    numbers: range | tuple  # of the rows that its line stands for: a range, or ONE_ROW


ONE_ROW = (None,)  # A row has a number only in a range.
NO_LABEL = Label("", ONE_ROW)


class Row(NamedTuple):
    line: int
    label: Label
    phrases: list
    count: Instruction | None  # the printed count that ends the line

    def rows_added(self):
        return len(self.label.numbers)

    def rows(self, _recent):
        """Yields each Row that the line knits, with its number and its Again, as Repeat.rows does."""
        for number in self.label.numbers:
            yield self, number, None

    def count_step(self):
        return Step(self.count, self.line, self.label.text)


class Repeat(NamedTuple):
    """A line such as "Repeat last 2 rows 3 more times"."""

    line: int
    last: int
    times: int
    count: Instruction | None

    def rows_added(self):
        return self.last * self.times

    def rows(self, recent):
        latest_first = list(islice(reversed(recent), self.last))
        for time in range(1, self.times + 1):
            again = Again(self.line, time)
            for row, number in reversed(latest_first):
                yield row, number, again

    def count_step(self):
        return Step(self.count, self.line)


class Grade:
    """Picks one size's number from each graded count."""

    def __init__(self, index, size_count):
        self.index = index
        self.size_count = size_count

    def number(self, count):
        return _number(self.digits(count))

    def digits(self, count):
        """Returns this size's part of a count such as "20" or "20 (24, 28)"."""
        if "(" not in count:
            return count
        if self is UNGRADED:
            raise NotationError(f'"{count}" is graded, but no "Sizes:" came before it')
        grades = re.findall(NUMBER, count)
        if len(grades) != self.size_count:
            raise NotationError(f'"{count}" needs one number for each of the {self.size_count} sizes')
        return grades[self.index]


UNGRADED = Grade(index=0, size_count=1)


class Size:
    """The rows and Repeats of one size. A pattern without "Sizes:" has one size, whose name is None."""

    def __init__(self, name, grade):
        self.name = name
        self.grade = grade
        self.lines = []
        self.rows_so_far = 0

    def add(self, line):
        self.lines.append(line)
        self.rows_so_far += line.rows_added()


def read(text):
    """Returns a pattern's sizes, or raises NotationError for the first line that any of them can't read."""
    sizes = [Size(None, UNGRADED)]
    spellings = names.Spellings()
    for number, line in _lines(text.removeprefix("\ufeff")):
        line = " ".join(line.partition("#")[0].split())
        if not line:
            continue
        heading, _, body = line.partition(":") if ":" in line else ("", "", line)
        heading, body = heading.strip(), body.removesuffix(".").strip()
        has_sizes = sizes[0].name is not None
        try:
            if heading.lower() == "sizes":
                if has_sizes or sizes[0].lines:
                    raise NotationError('"Sizes:" can only come once, before any row')
                sizes = _sizes(body)
            else:
                label = _label(heading, has_sizes)
                for size in sizes:
                    size.add(_row_or_repeat(number, label, body, size, spellings))
        except NotationError as error:
            raise NotationError(error.reason, number) from None
    return sizes


def unroll(lines):
    """Yields a size's Steps, in knitting order."""
    recent = deque(maxlen=MOST_ROWS)  # A Repeat that knits anything can reach no further back.
    for line in lines:
        for row, number, again in line.rows(recent):
            recent.append((row, number))
            for instructions, times in row.phrases:
                for repeat in range(1, times + 1):
                    for instruction in instructions:
                        yield Step(instruction, row.line, row.label.text, number, repeat if times > 1 else None, again)
        if line.count:
            yield line.count_step()


def _lines(text):
    """Yields (number, line). Any line break ends a line, but only those that a text editor counts are numbered."""
    for number, paragraph in enumerate(re.split(r"\r\n|\r|\n", text), 1):
        for line in paragraph.splitlines():
            yield number, line


def _sizes(body):
    name = names.size_form(body)
    if not re.fullmatch(rf"{name} ?\( ?{name}(?: ?, ?{name})* ?\)", body):
        form = 'Write two or more names of letters, digits and hyphens, as in "S (M, L)"'
        raise NotationError(f'can\'t read the sizes "{body}". {form}')
    written = re.findall(name, body)
    if len(written) > MOST_SIZES:
        raise NotationError(f"a pattern may have {MOST_SIZES} sizes at most")
    if len(set(map(names.size_key, written))) < len(written):
        raise NotationError("two sizes have the same name")
    return [Size(size_name, Grade(index, len(written))) for index, size_name in enumerate(written)]


def _row_or_repeat(line, label, body, size, spellings):
    body, count = _cut_count(body, size.grade)
    found = _match(f"{REPEAT_LAST} (?:row|{COUNT} rows?) {COUNT} more times?", body)
    if not found:
        return Row(line, label, _phrases(body, size.grade, spellings), count)

    if label.text:
        raise NotationError("a Repeat can't have a label")
    repeat = Repeat(line, size.grade.number(found[1] or "1"), size.grade.number(found[2]), count)
    if repeat.last == 0:
        raise NotationError("a Repeat has to name at least 1 row")
    if repeat.last > size.rows_so_far:
        raise NotationError(f"a Repeat can't name more rows than the {size.rows_so_far:,} that came before it")
    if repeat.rows_added() > MOST_ROWS:
        raise NotationError(f"a Repeat may add {MOST_ROWS:,} rows at most")
    return repeat


def _cut_count(body, grade):
    """Returns a line without the printed count at its end, and that count or None."""
    rest, bracket, tail = body.rpartition("[")
    found = _match(PRINTED_COUNT, bracket + tail)
    if not found:
        return body, None
    return rest.strip(), Instruction(bracket + tail, "count", stitches=grade.number(found[1]))


def _label(text, has_sizes):
    """Reads what's in front of a row's colon, or says why that can't be a label."""
    if not text:
        return NO_LABEL

    # A label is never knitted, so a stray colon would hide any instruction, Repeat or printed count in it.
    for part in text.split(","):
        word = re.match(r"\W*([^\W\d]*\d*)", part)[1]
        if _run(word, UNGRADED) or _match("pm|sm|rm|hold|rejoin|turn", word):
            raise NotationError(f'"{text}" can\'t be a label, since "{word}" begins an instruction')
    if _has(f"(?<!{LETTER}){REPEAT_LAST}(?!{LETTER})", text):
        raise NotationError(f'"{text}" can\'t be a label, since it has a Repeat in it')
    if _has(PRINTED_COUNT, text):
        raise NotationError(f'"{text}" can\'t be a label, since it has a printed count in it')

    if has_sizes and _has(SIZES, text):
        raise NotationError(f'"{text}" can\'t be a label, since every size knits every row')

    # A label that may mean several rows has to be a range.
    may_mean_several = _has(rf"{ROWS}|\d{THROUGH}\d", text)
    return Label(text, _range_in(text) if may_mean_several else ONE_ROW)


def _range_in(label):
    """Returns the rows of a label such as "Rows 1-4"."""
    form = 'Write the first and the last, and no other number, as in "Rows 1-4"'
    found = _match(rf"\D*{ROWS} {NUMBER}{THROUGH}{NUMBER}\D*", label)
    if not found:
        raise NotationError(f'can\'t tell which rows "{label}" means. {form}')
    first = _number(found[1])
    if _exceeds(found[2], first + MOST_ROWS - 1):
        raise NotationError(f"a range may have {MOST_ROWS:,} rows at most")
    last = _number(found[2])
    if first > last:
        raise NotationError(f'the rows of "{label}" run backwards. {form}')
    return range(first, last + 1)


def _phrases(body, grade, spellings):
    phrases = [phrase for part in _split(body) if (phrase := _phrase(part, grade, spellings)).times > 0]
    if not phrases or phrases[-1].instructions[-1].verb != "turn":
        phrases.append(Phrase([Instruction("end of row", "end")]))
    return phrases


def _split(text):
    """Splits at the commas that are outside brackets. A graded number's own are passed over."""
    parts, start, depth = [], 0, 0
    for found in re.finditer(f"{GRADES}|[(),]", text):
        at, mark = found.start(), found[0]
        depth += (mark == "(") - (mark == ")")
        if depth > 1:
            raise NotationError("brackets can't go inside brackets")
        if depth < 0:
            raise NotationError("a bracket is closed but was never opened")
        if mark == "," and depth == 0:
            parts.append(text[start:at].strip())
            start = at + 1
    if depth:
        raise NotationError("a bracket is never closed")
    return parts + [text[start:].strip()]


def _phrase(text, grade, spellings):
    found = re.fullmatch(rf"\(((?:{GRADES}|[^()])*)\) ?(.*)", text)
    if not found:
        return Phrase([_instruction(text, grade, spellings)])

    if (count := _match(TIMES, found[2])) and _exceeds(grade.digits(count[1]), MOST_REPEATS):
        raise NotationError(f"brackets may be repeated {MOST_REPEATS:,} times at most")
    parts, reach = _split(found[1]), _reach(found[2], grade)
    if not reach:
        raise NotationError(f'can\'t tell how often to repeat "{text}"')
    motif = tuple(_run(part, grade) for part in parts)
    if all(motif):
        return Phrase([Instruction(text, "work", motif=motif, reach=reach)])

    instructions = [_instruction(part, grade, spellings) for part in parts]
    if reach[0] != "times":
        raise NotationError(f'"{text}" has more than stitches in it, so it needs a number, as in "x 4"')
    return Phrase(instructions, reach[1])


def _instruction(text, grade, spellings):
    if not text:
        raise NotationError("an instruction is missing")
    if _match("sm|rm|turn", text):
        return Instruction(text, text.lower())
    name = names.holder_or_marker_form(text.lower())
    if found := _match(f"(pm|rejoin) {name}", text):
        return Instruction(text, found[1], spellings.of(found[2]))
    if found := _match(f"hold {COUNT} on {name}", text):
        return Instruction(text, "hold", spellings.of(found[2]), reach=("times", grade.number(found[1])))
    if found := _match(f"hold {COUNT} more on {name}", text):
        return Instruction(text, "hold more", spellings.of(found[2]), reach=("times", grade.number(found[1])))
    if (found := _match(f"hold (to .*) on {name}", text)) and (reach := _reach(found[1], grade)):
        return Instruction(text, "hold", spellings.of(found[2]), reach=reach)
    if run := _run(text, grade):
        return Instruction(text, "work", motif=(run,))
    found = _match("(.*?) ((?:to |x).*)", text)
    if found and (run := _run(found[1], grade)) and (reach := _reach(found[2], grade)):
        return Instruction(text, "work", motif=(run,), reach=reach)
    raise NotationError(f'can\'t read "{text}"')


def _run(text, grade):
    # Only these take a bare number, so that a slip such as "m12" isn't read as m1 twice.
    if found := _match(f"(co|k|p|sl|bo) ?{COUNT}", text):
        return found[1], grade.number(found[2])
    if found := _match(f"(co|k|p|sl|bo|yo|m1|kfb|k2tog|p2tog|ssk|k3tog)(?: {TIMES})?", text):
        return found[1], grade.number(found[2] or "1")
    return None


def _reach(text, grade):
    if found := _match(TIMES, text):
        return "times", grade.number(found[1])
    if found := _match(f"to (?:end|last {COUNT})", text):
        return "end", grade.number(found[1] or "0")
    if found := _match(f"to (?:{COUNT} before )?m", text):
        return "marker", grade.number(found[1] or "0")
    return None


def _number(digits):
    digits = digits.lstrip("0") or "0"
    if _exceeds(digits, LARGEST_NUMBER):
        raise NotationError(f"{digits} is too large a number")
    return int(digits)


def _exceeds(digits, limit):
    digits = digits.lstrip("0") or "0"
    # The length comes first because int() refuses thousands of digits.
    return len(digits) > len(str(limit)) or int(digits) > limit


# This is quicker than re's own cache, and most of reading is matching.
_compiled = cache(re.compile)


def _match(form, text):
    return _compiled(form).fullmatch(text.lower())


def _has(form, text):
    return _compiled(form).search(text.lower())
