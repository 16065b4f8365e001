#!/usr/bin/env python3
"""Adds panels with no speeches to a page. None costs it its layout, and only an inset changes that."""
from random import Random

from trials import box, joined, strip, trial


def outcome(page, *outlines):
    silent = [{"outline": outline, "speeches": []} for outline in outlines]
    verdict, report, _ = trial(page | {"panels": silent[:1] + page["panels"] + silent[1:]})
    return verdict, report


def somewhere(rng, side, width, height):
    left, top = rng.randint(1 - width, side - 1), rng.randint(1 - height, side - 1)
    return box(left, top, left + width, top + height)


solved = 0
for seed in range(16):
    rng = Random(seed)
    speeches, side = rng.choice([(1, 200), (1, 400), (2, 260), (3, 400)])
    page = strip(rng, panels=1, speeches=speeches, side=side)
    if seed % 2:
        joined(page)
    verdict, report = outcome(page)
    if verdict != "solved":
        continue
    solved += 1

    # One of these is larger, one has the same area, and one is smaller but only shares a corner.
    neighbor = [[side - 50, -50], [side + 50, 50], [side + 50, -50]]
    others = somewhere(rng, side, 2 * side, side), somewhere(rng, side, side // 2, 2 * side), neighbor
    assert outcome(page, *others) == (verdict, report), (seed, page)

    insets = [somewhere(rng, side, rng.randint(1, side), rng.randint(1, side - 1)) for _ in range(3)]
    assert outcome(page, *insets)[0] == "solved", (seed, page, insets)
    assert outcome(page, box(0, 0, side, side - 1))[0] == "solved", (seed, page)
assert solved >= 12, solved
