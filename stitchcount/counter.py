"""Keeps running counts for the needles and holders.

It knows no single stitch, so a marker is just a number: how many stitches come before it in the row.
"""
from functools import partial

from .gaps import Gaps

# How many stitches each one takes from the left needle, and how many it gives to the right.
STITCHES = {
    "co": (0, 1), "yo": (0, 1), "m1": (0, 1),
    "k": (1, 1), "p": (1, 1), "sl": (1, 1),
    "kfb": (1, 2),
    "k2tog": (2, 1), "p2tog": (2, 1), "ssk": (2, 1),
    "k3tog": (3, 1),
    "bo": (1, 0),
}


class CountError(Exception):
    """An instruction can't be followed. The counts are as they were before it."""


class HeldMarker:
    def __init__(self, holder, place, was_turned):
        self.holder = holder
        self.place = place  # how many of the holder's stitches come before it, from the side that it was held from
        self.was_turned = was_turned  # which side that was


class Counter:
    def __init__(self):
        self.left = 0
        self.right = 0
        self.holders = {}  # name: stitches
        self.markers = {}  # name: stitches before it in the row
        self.held_markers = {}  # name: HeldMarker
        self.gaps = Gaps()
        self.is_turned = False
        # A number can't say which needle has a marker that's between their tips.
        self.is_past_marker = False

    def follow(self, instruction):
        match instruction.verb:
            case "work":
                self._work(instruction.motif, instruction.reach)
            case "hold":
                self._hold(instruction.name, instruction.reach)
            case "hold more":
                self._hold_more(instruction.name, instruction.reach)
            case "rejoin":
                self._rejoin(instruction.name)
            case "pm":
                self._place_marker(instruction.name)
            case "sm":
                self._marker_here()
                self.is_past_marker = True
            case "rm":
                del self.markers[self._marker_here()]
            case "turn":
                self._turn()
            case "end":
                if self.left:
                    raise CountError(f"{self.left} left unworked")
                if not self.right:
                    self.markers.clear()
                self.is_past_marker = True
                self._turn()
            case "count":
                if instruction.stitches != self.left + self.right:
                    raise CountError(f"says {instruction.stitches}, has {self.left + self.right}")
            case verb:
                raise ValueError(f"unknown verb {verb}")

    def _work(self, motif, reach):
        takes, gives = _totals(motif)
        repeats = self._repeats(reach, takes)
        if reach[0] != "times" or (repeats and _first_kind(motif) in ("yo", "m1")):
            self._refuse_bare_needles()
        taken, given = takes * repeats, gives * repeats
        unreached = set()
        for name, distance in self._markers_ahead().items():
            if distance < taken:
                self.markers[name] = self.right + _given_before(motif, takes, gives, distance)
            else:
                self.markers[name] += given - taken
                unreached.add(name)
        self.gaps.work(taken, partial(_given_before, motif, takes, gives), self.left, self.right)
        self.left -= taken
        self.right += given
        self.is_past_marker = any(self.markers[name] == self.right for name in self.markers.keys() - unreached)

    def _hold(self, holder, reach):
        count = self._repeats(reach, 1)
        if holder in self.holders:
            raise CountError(f"holder {holder} is in use")
        if reach[0] != "times":
            self._refuse_bare_needles()
        self.holders[holder] = 0
        self._move_to_holder(holder, count, {})

    def _hold_more(self, holder, reach):
        count = self._repeats(reach, 1)
        self._require_holder(holder)
        gaps = self.gaps.of(holder, self.left)
        # Each gap's stitches make room for the new ones that come before that gap.
        self._keep_markers_with_stitches(holder, gaps, lambda gap: min(gaps[gap], count), added=count)
        self._move_to_holder(holder, count, gaps)

    def _move_to_holder(self, holder, count, gaps):
        if count:
            self.is_past_marker = self.right in self.markers.values()
        for name, distance in self._markers_ahead().items():
            if distance < count:
                held_before = sum(gap.stitches for gap, away in gaps.items() if away < distance)
                self.held_markers[name] = HeldMarker(holder, held_before + distance, self.is_turned)
                del self.markers[name]
            else:
                self.markers[name] -= count
        self.gaps.open(holder, count, self.left, self.right)
        self.holders[holder] += count
        self.left -= count

    def _rejoin(self, holder):
        self._require_holder(holder)
        count = self.holders.pop(holder)
        for name in self._markers_ahead():
            self.markers[name] += count
        for name, marker in list(self.held_markers.items()):
            if marker.holder == holder:
                self.markers[name] = self.right + marker.place
                del self.held_markers[name]
        self._carry_along(holder)
        self.gaps.close(holder, count, self.left, self.right)
        self.left += count

    def _carry_along(self, rejoined):
        """Moves what was held from within the piece on a holder that's being rejoined."""
        self.gaps.enclose(rejoined)
        carried = self.gaps.holders_within(rejoined)
        if not carried:
            return
        marked = carried & {marker.holder for marker in self.held_markers.values()}
        before = {holder: self.gaps.of(holder, self.left) for holder in marked}
        self.gaps.gather(rejoined, carried, self.left, self.right)
        for holder, gaps in before.items():
            self._keep_markers_with_stitches(holder, gaps, partial(_shift, gaps, self.gaps.of(holder, self.left)))

    def _keep_markers_with_stitches(self, holder, gaps, shift, added=0):
        """Keeps each of a holder's markers with the stitch that's before it, from the marker's own side.

        The holder had these `gaps`, and gains `added` stitches. Those of each gap move `shift(gap)` places along it.
        """
        for marker in self.held_markers.values():
            if marker.holder != holder:
                continue
            if marker.was_turned == self.is_turned:
                marker.place += shift(_gap_with(marker.place - 1, gaps))
            else:
                marker.place += added - shift(_gap_with(self.holders[holder] - marker.place, gaps))

    def _require_holder(self, holder):
        if holder not in self.holders:
            raise CountError(f"no holder {holder}")

    def _place_marker(self, name):
        if name in self.markers or name in self.held_markers:
            raise CountError(f"marker {name} is in use")
        self.markers[name] = self.right
        self.is_past_marker = True

    def _turn(self):
        self.markers = {name: self.left + self.right - place for name, place in self.markers.items()}
        self.left, self.right = self.right, self.left
        self.is_past_marker = not self.is_past_marker
        self.is_turned = not self.is_turned
        self.gaps.turn(self.left, self.right)

    def _repeats(self, reach, takes):
        limit, number = reach
        needed = number * takes if limit == "times" else number
        available = self._next_marker()[1] if limit == "marker" else self.left
        if needed > available:
            raise CountError(f"needs {needed}, has {available}")
        if limit == "times":
            return number
        if takes == 0:
            raise CountError("the repeat never ends")
        repeats, over = divmod(available - number, takes)
        if over:
            raise CountError(f"the repeat leaves {over} over")
        return repeats

    def _refuse_bare_needles(self):
        if self.left + self.right == 0:
            raise CountError("no stitches")

    def _markers_ahead(self):
        """Returns how many stitches away each marker on the left needle is."""
        nearest = self.right + 1 if self.is_past_marker else self.right
        return {name: place - self.right for name, place in self.markers.items() if place >= nearest}

    def _next_marker(self):
        ahead = self._markers_ahead()
        if not ahead:
            raise CountError("no marker ahead")
        return min(ahead.items(), key=lambda marker: marker[1])

    def _marker_here(self):
        name, distance = self._next_marker()
        if distance:
            raise CountError(f"the next marker is {distance} away")
        return name


def _gap_with(index, gaps):
    """Returns the one of a holder's gaps that its stitch at this index belongs in."""
    for gap in gaps:
        if index < gap.stitches:
            return gap
        index -= gap.stitches
    raise ValueError("the holder has no such stitch")


def _shift(before, after, gap):
    """Returns how far along their holder a gap's stitches move, when its gaps change from one order to another."""
    return _start_of(gap, after) - _start_of(gap, before)


def _start_of(wanted, gaps):
    start = 0
    for gap in gaps:
        if gap is wanted:
            return start
        start += gap.stitches
    raise ValueError("the holder has no such gap")


def _totals(motif):
    takes = sum(STITCHES[kind][0] * times for kind, times in motif)
    gives = sum(STITCHES[kind][1] * times for kind, times in motif)
    return takes, gives


def _first_kind(motif):
    return next((kind for kind, times in motif if times), None)


def _given_before(motif, motif_takes, motif_gives, distance):
    """Returns how many stitches a repeated motif gives before it passes a marker this far away."""
    repeats, distance = divmod(distance, motif_takes)
    given = repeats * motif_gives
    for kind, times in motif:
        takes, gives = STITCHES[kind]
        if distance < takes * times:
            break
        distance -= takes * times
        given += gives * times
    return given + distance // takes * gives
