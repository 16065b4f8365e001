#!/usr/bin/env python3
"""Tails keep their width in any tight panel that has a layout with no spacing and the closest tips."""
import math
from random import Random

from trials import for_print, strip, trial


def has_wide_tails(page):
    verdict, report, _ = trial(page)
    if verdict != "solved":
        return False

    # Rounding takes up to 5 units, and no base is wider than its ellipse's shorter radius.
    def wanted(ellipse):
        return min(page["style"]["tail_width"], ellipse["rx"], ellipse["ry"]) - 5

    return all(math.dist(*balloon["tail"]["base"]) >= wanted(balloon["ellipse"]) for balloon in report["balloons"])


compared = 0
for seed in range(40):
    rng = Random(seed)
    speeches, side = rng.choice([(1, 170), (1, 190), (2, 230)])
    page = for_print(strip(rng, panels=1, speeches=speeches, side=side), 8, tail_gap=rng.choice([48, 200]))
    if has_wide_tails(page | {"style": page["style"] | {"spacing": 0, "tail_gap": 4}}):
        assert has_wide_tails(page), (seed, page)
        compared += 1
assert compared >= 15, compared
