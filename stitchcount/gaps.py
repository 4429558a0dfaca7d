"""Counts where held stitches lie in the row, which says where more of them go on a holder."""
from itertools import pairwise


class Gap:
    def __init__(self, holder, stitches, depth):
        self.holder = holder
        self.stitches = stitches  # how many of the holder's belong here
        self.depth = depth  # stitches between it and its needle's knob
        self.within = set()  # the other holders that it moves with, when they're rejoined


class Gaps:
    """Each needle's gaps, from its knob to its tip. `on_left` and `on_right` are always the needles' counts."""

    def __init__(self):
        self.left = []
        self.right = []

    def of(self, holder, on_left):
        """Maps a holder's gaps, in the row's order, to how many stitches away each is. One that's been passed is 0."""
        distances = {gap: 0 for gap in self.right if gap.holder == holder}
        for gap in reversed(self.left):
            if gap.holder == holder:
                distances[gap] = on_left - gap.depth
        return distances

    def work(self, taken, given_before, on_left, on_right):
        while self.left and on_left - self.left[-1].depth < taken:
            gap = self.left.pop()
            gap.depth = on_right + given_before(on_left - gap.depth)
            self._put_right(gap)

    def open(self, holder, count, on_left, on_right):
        """Keeps the place of the next `count` stitches. That takes several gaps if older ones lie among them."""
        end = on_left - count
        self._pass(on_left, on_right)
        while on_left > end:
            cut = max(end, self.left[-1].depth) if self.left else end
            self._put_right(Gap(holder, on_left - cut, on_right))
            on_left = cut
            self._pass(on_left, on_right)
        self.enclose(holder)

    def enclose(self, holder):
        """Notes the gaps that lie between two of a holder's, with no stitch of the needles in between."""
        for gaps in self.left, self.right:
            for start, end in pairwise(at for at, gap in enumerate(gaps) if gap.holder == holder):
                if gaps[start].depth == gaps[end].depth:
                    for gap in gaps[start + 1:end]:
                        gap.within.add(holder)

    def holders_within(self, holder):
        return {gap.holder for gap in self.left + self.right if holder in gap.within}

    def gather(self, holder, carried, on_left, on_right):
        """Brings a holder's gaps, and those within it, to the tips. They leave any piece that isn't carried along."""
        for gaps, tip in (self.left, on_left), (self.right, on_right):
            for gap in gaps:
                if gap.holder == holder or holder in gap.within:
                    gap.depth = tip
                    gap.within &= carried
            gaps.sort(key=lambda gap: gap.depth)

    def close(self, holder, count, on_left, on_right):
        """Forgets a rejoined holder. Other holders' gaps between the tips keep their places among its stitches."""
        while self.right and self.right[-1].depth == on_right:
            gap = self.right.pop()
            gap.depth = on_left
            self.left.append(gap)
        depth = on_left
        for gap in self.left:
            if gap.holder == holder:
                depth += gap.stitches
            elif gap.depth == on_left:
                gap.depth = depth
        self.left = [gap for gap in self.left if gap.holder != holder]
        self.right = [gap for gap in self.right if gap.holder != holder]
        self._pass(on_left + count, on_right)

    def turn(self, on_left, on_right):
        """The needles have already changed hands. Gaps at the tips are passed, unless every stitch is behind them."""
        self.left, self.right = self.right, self.left
        if on_left or not on_right:
            self._pass(on_left, on_right)

    def _pass(self, on_left, on_right):
        while self.left and self.left[-1].depth == on_left:
            gap = self.left.pop()
            gap.depth = on_right
            self._put_right(gap)

    def _put_right(self, gap):
        last = self.right[-1] if self.right else None
        if last and last.depth == gap.depth and last.holder == gap.holder and last.within == gap.within:
            last.stitches += gap.stitches
        else:
            self.right.append(gap)
