"""Counts where held stitches lie in the row, which says where more of them go on a holder."""


class Gap:
    def __init__(self, holder, stitches, depth):
        self.holder = holder
        self.stitches = stitches  # how many of the holder's belong here
        self.depth = depth  # stitches between it and its needle's knob


class Gaps:
    """Each needle's gaps, from its knob to its tip. `left` and `right` are always the needles' counts."""

    def __init__(self):
        self.ahead = []
        self.behind = []

    def of(self, holder, left):
        """Returns (distance, stitches) for each of a holder's gaps, in order. One that's behind is 0 away."""
        behind = [(0, gap.stitches) for gap in self.behind if gap.holder == holder]
        return behind + [(left - gap.depth, gap.stitches) for gap in reversed(self.ahead) if gap.holder == holder]

    def work(self, taken, given_before, left, right):
        while self.ahead and left - self.ahead[-1].depth < taken:
            gap = self.ahead.pop()
            gap.depth = right + given_before(left - gap.depth)
            self._put_behind(gap)

    def hold(self, holder, count, left, right):
        end = left - count
        self._pass(left, right)
        while left > end:
            cut = max(end, self.ahead[-1].depth) if self.ahead else end
            self._put_behind(Gap(holder, left - cut, right))
            left = cut
            self._pass(left, right)

    def rejoin(self, holder, count, left, right):
        """Other holders' gaps that are between the tips keep their places among the rejoined stitches."""
        while self.behind and self.behind[-1].depth == right:
            gap = self.behind.pop()
            gap.depth = left
            self.ahead.append(gap)
        depth = left
        for gap in self.ahead:
            if gap.holder == holder:
                depth += gap.stitches
            elif gap.depth == left:
                gap.depth = depth
        self.ahead = [gap for gap in self.ahead if gap.holder != holder]
        self.behind = [gap for gap in self.behind if gap.holder != holder]
        self._pass(left + count, right)

    def turn(self, left, right):
        """The needles have already changed hands. Gaps at the tips are passed, unless every stitch is behind them."""
        self.ahead, self.behind = self.behind, self.ahead
        if left or not right:
            self._pass(left, right)

    def _pass(self, left, right):
        while self.ahead and self.ahead[-1].depth == left:
            gap = self.ahead.pop()
            gap.depth = right
            self._put_behind(gap)

    def _put_behind(self, gap):
        if self.behind and self.behind[-1].depth == gap.depth and self.behind[-1].holder == gap.holder:
            self.behind[-1].stitches += gap.stitches
        else:
            self.behind.append(gap)
