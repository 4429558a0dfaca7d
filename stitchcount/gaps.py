"""Counts where held stitches lie in the row, which says where more of them go on a holder."""
from itertools import accumulate, pairwise


class Gap:
    def __init__(self, holder, stitches, depth):
        self.holder = holder
        self.stitches = stitches  # how many of the holder's belong here
        self.depth = depth  # stitches between it and its needle's knob
        self.within = set()  # the other holders that it moves with, when they're rejoined


class Gaps:
    """Each needle's gaps, from its knob to its tip. `left` and `right` are always the needles' counts."""

    def __init__(self):
        self.ahead = []
        self.behind = []

    def of(self, holder, left):
        """Returns (distance, stitches) for each of a holder's gaps, in order. One that's behind is 0 away."""
        behind = [(0, gap.stitches) for gap in self.behind if gap.holder == holder]
        return behind + [(left - gap.depth, gap.stitches) for gap in reversed(self.ahead) if gap.holder == holder]

    def starts(self, holder, is_forward):
        """Returns how many of a holder's stitches come before each of its gaps, from one end of the row."""
        row = self.behind + self.ahead[::-1] if is_forward else self.ahead + self.behind[::-1]
        gaps = [gap for gap in row if gap.holder == holder]
        return dict(zip(gaps, accumulate((gap.stitches for gap in gaps), initial=0)))

    def work(self, taken, given_before, left, right):
        while self.ahead and left - self.ahead[-1].depth < taken:
            gap = self.ahead.pop()
            gap.depth = right + given_before(left - gap.depth)
            self._put_behind(gap)

    def hold(self, holder, count, left, right):
        end = left - count
        self._pass(left, right)
        while left > end:
            cut = max(end, self.ahead[-1].depth) if self.ahead else end
            self._put_behind(Gap(holder, left - cut, right))
            left = cut
            self._pass(left, right)
        self.enclose(holder)

    def enclose(self, holder):
        """Notes the gaps that lie between two of a holder's, with no stitch of the needles in between."""
        for gaps in self.ahead, self.behind:
            for start, end in pairwise(at for at, gap in enumerate(gaps) if gap.holder == holder):
                if gaps[start].depth == gaps[end].depth:
                    for gap in gaps[start + 1:end]:
                        gap.within.add(holder)

    def holders_within(self, holder):
        return {gap.holder for gap in self.ahead + self.behind if holder in gap.within}

    def gather(self, holder, carried, left, right):
        """Brings a holder's gaps, and those within it, to the tips. They leave any piece that isn't carried along."""
        for gaps, tip in (self.ahead, left), (self.behind, right):
            for gap in gaps:
                if gap.holder == holder or holder in gap.within:
                    gap.depth = tip
                    gap.within &= carried
            gaps.sort(key=lambda gap: gap.depth)

    def rejoin(self, holder, count, left, right):
        """Other holders' gaps that are between the tips keep their places among the rejoined stitches."""
        while self.behind and self.behind[-1].depth == right:
            gap = self.behind.pop()
            gap.depth = left
            self.ahead.append(gap)
        depth = left
        for gap in self.ahead:
            if gap.holder == holder:
                depth += gap.stitches
            elif gap.depth == left:
                gap.depth = depth
        self.ahead = [gap for gap in self.ahead if gap.holder != holder]
        self.behind = [gap for gap in self.behind if gap.holder != holder]
        self._pass(left + count, right)

    def turn(self, left, right):
        """The needles have already changed hands. Gaps at the tips are passed, unless every stitch is behind them."""
        self.ahead, self.behind = self.behind, self.ahead
        if left or not right:
            self._pass(left, right)

    def _pass(self, left, right):
        while self.ahead and self.ahead[-1].depth == left:
            gap = self.ahead.pop()
            gap.depth = right
            self._put_behind(gap)

    def _put_behind(self, gap):
        last = self.behind[-1] if self.behind else None
        if last and last.depth == gap.depth and last.holder == gap.holder and last.within == gap.within:
            last.stitches += gap.stitches
        else:
            self.behind.append(gap)
