"""Keeps running counts for the needles and holders.

It knows no single stitch, so a marker is just a number: how many stitches come before it in the row.
"""
from functools import partial

from .gaps import Gaps

# How many stitches each one takes from the left needle, and how many it gives to the right.
STITCHES = {
    "co": (0, 1), "yo": (0, 1), "m1": (0, 1),
    "k": (1, 1), "p": (1, 1), "sl": (1, 1),
    "kfb": (1, 2),
    "k2tog": (2, 1), "p2tog": (2, 1), "ssk": (2, 1),
    "k3tog": (3, 1),
    "bo": (1, 0),
}


class CountError(Exception):
    """An instruction can't be followed. The counts are as they were before it."""


class Counter:
    def __init__(self):
        self.left = 0
        self.right = 0
        self.holders = {}  # name: stitches
        self.markers = {}  # name: stitches before it in the row
        self.held_markers = {}  # name: (holder, stitches before it there, the side that it's counted from)
        self.gaps = Gaps()
        self.is_turned = False
        # A number can't say which needle has a marker that's between their tips.
        self.is_past_marker = False

    def follow(self, instruction):
        match instruction.verb:
            case "work":
                self._work(instruction.motif, instruction.reach)
            case "hold":
                self._hold(instruction.name, instruction.reach)
            case "hold more":
                self._hold_more(instruction.name, instruction.reach)
            case "rejoin":
                self._rejoin(instruction.name)
            case "pm":
                self._place_marker(instruction.name)
            case "sm":
                self._marker_here()
                self.is_past_marker = True
            case "rm":
                del self.markers[self._marker_here()]
            case "turn":
                self._turn()
            case "end":
                if self.left:
                    raise CountError(f"{self.left} left unworked")
                if not self.right:
                    self.markers.clear()
                self.is_past_marker = True
                self._turn()
            case "count":
                if instruction.stitches != self.left + self.right:
                    raise CountError(f"says {instruction.stitches}, has {self.left + self.right}")
            case verb:
                raise ValueError(f"unknown verb {verb}")

    def _work(self, motif, reach):
        takes, gives = _totals(motif)
        repeats = self._repeats(reach, takes)
        if reach[0] != "times" or (repeats and _first_kind(motif) in ("yo", "m1")):
            self._refuse_bare_needles()
        taken, given = takes * repeats, gives * repeats
        unreached = set()
        for name, distance in self._markers_ahead().items():
            if distance < taken:
                self.markers[name] = self.right + _given_before(motif, takes, gives, distance)
            else:
                self.markers[name] += given - taken
                unreached.add(name)
        self.gaps.work(taken, partial(_given_before, motif, takes, gives), self.left, self.right)
        self.left -= taken
        self.right += given
        self.is_past_marker = any(self.markers[name] == self.right for name in self.markers.keys() - unreached)

    def _hold(self, holder, reach):
        count = self._repeats(reach, 1)
        if holder in self.holders:
            raise CountError(f"holder {holder} is in use")
        if reach[0] != "times":
            self._refuse_bare_needles()
        self.holders[holder] = 0
        self._move_to_holder(holder, count, [])

    def _hold_more(self, holder, reach):
        count = self._repeats(reach, 1)
        self._require_holder(holder)
        gaps = self.gaps.of(holder, self.left)
        # A held marker stays with the stitch that's before it, from its own side.
        for name, (held_on, distance, side) in self.held_markers.items():
            if held_on == holder:
                if side == self.is_turned:
                    distance += _added_before(distance - 1, count, gaps)
                else:
                    distance += count - _added_before(self.holders[holder] - distance, count, gaps)
                self.held_markers[name] = holder, distance, side
        self._move_to_holder(holder, count, gaps)

    def _move_to_holder(self, holder, count, gaps):
        if count:
            self.is_past_marker = self.right in self.markers.values()
        for name, distance in self._markers_ahead().items():
            if distance < count:
                held_before = sum(stitches for away, stitches in gaps if away < distance)
                self.held_markers[name] = holder, held_before + distance, self.is_turned
                del self.markers[name]
            else:
                self.markers[name] -= count
        self.gaps.open(holder, count, self.left, self.right)
        self.holders[holder] += count
        self.left -= count

    def _rejoin(self, holder):
        self._require_holder(holder)
        count = self.holders.pop(holder)
        for name in self._markers_ahead():
            self.markers[name] += count
        for name, (held_on, distance, _) in list(self.held_markers.items()):
            if held_on == holder:
                self.markers[name] = self.right + distance
                del self.held_markers[name]
        self._carry_along(holder)
        self.gaps.close(holder, count, self.left, self.right)
        self.left += count

    def _carry_along(self, piece):
        """Moves what was held from within a piece. A held marker stays with the stitch that's before it."""
        self.gaps.enclose(piece)
        carried = self.gaps.holders_within(piece)
        if not carried:
            return
        homes = {}
        for name, (holder, distance, side) in self.held_markers.items():
            if holder in carried:
                starts = self.gaps.starts(holder, side == self.is_turned)
                gap = next(gap for gap in reversed(starts) if starts[gap] < distance)
                homes[name] = gap, distance - starts[gap]
        self.gaps.gather(piece, carried, self.left, self.right)
        for name, (gap, distance) in homes.items():
            holder, _, side = self.held_markers[name]
            self.held_markers[name] = holder, self.gaps.starts(holder, side == self.is_turned)[gap] + distance, side

    def _require_holder(self, holder):
        if holder not in self.holders:
            raise CountError(f"no holder {holder}")

    def _place_marker(self, name):
        if name in self.markers or name in self.held_markers:
            raise CountError(f"marker {name} is in use")
        self.markers[name] = self.right
        self.is_past_marker = True

    def _turn(self):
        self.markers = {name: self.left + self.right - place for name, place in self.markers.items()}
        self.left, self.right = self.right, self.left
        self.is_past_marker = not self.is_past_marker
        self.is_turned = not self.is_turned
        self.gaps.turn(self.left, self.right)

    def _repeats(self, reach, takes):
        limit, number = reach
        needed = number * takes if limit == "times" else number
        available = self._next_marker()[1] if limit == "marker" else self.left
        if needed > available:
            raise CountError(f"needs {needed}, has {available}")
        if limit == "times":
            return number
        if takes == 0:
            raise CountError("the repeat never ends")
        repeats, over = divmod(available - number, takes)
        if over:
            raise CountError(f"the repeat leaves {over} over")
        return repeats

    def _refuse_bare_needles(self):
        if self.left + self.right == 0:
            raise CountError("no stitches")

    def _markers_ahead(self):
        """Returns how many stitches away each marker on the left needle is."""
        nearest = self.right + 1 if self.is_past_marker else self.right
        return {name: place - self.right for name, place in self.markers.items() if place >= nearest}

    def _next_marker(self):
        ahead = self._markers_ahead()
        if not ahead:
            raise CountError("no marker ahead")
        return min(ahead.items(), key=lambda marker: marker[1])

    def _marker_here(self):
        name, distance = self._next_marker()
        if distance:
            raise CountError(f"the next marker is {distance} away")
        return name


def _added_before(index, count, gaps):
    """Returns how many of the next `count` stitches come before a holder's stitch, given the holder's gaps."""
    for distance, stitches in gaps:
        if index < stitches:
            return min(distance, count)
        index -= stitches
    raise ValueError("the holder has no such stitch")


def _totals(motif):
    takes = sum(STITCHES[kind][0] * times for kind, times in motif)
    gives = sum(STITCHES[kind][1] * times for kind, times in motif)
    return takes, gives


def _first_kind(motif):
    return next((kind for kind, times in motif if times), None)


def _given_before(motif, motif_takes, motif_gives, distance):
    """Returns how many stitches a repeated motif gives before it passes a marker this far away."""
    repeats, distance = divmod(distance, motif_takes)
    given = repeats * motif_gives
    for kind, times in motif:
        takes, gives = STITCHES[kind]
        if distance < takes * times:
            break
        distance -= takes * times
        given += gives * times
    return given + distance // takes * gives
