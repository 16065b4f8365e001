#!/usr/bin/env python3
"""Times the built program on a crowded panel, with and without things that are nowhere near it."""
import math
import resource

from trials import box, run, speech


def oval(x, y, corners):
    angles = [math.tau * corner / corners for corner in range(corners)]
    return {"outline": [[round(x + 180 * math.cos(a)), round(y + 240 * math.sin(a))] for a in angles]}


# The search gives up on these, and the refuter then spends its whole budget.
SIZES = [(456, 240), (552, 196), (368, 176), (488, 204), (460, 180), (480, 188), (508, 168)]
CROWDED = {
    "outline": box(0, 0, 1920, 1520),
    "speeches": [speech(turn, *size, [520 + 880 * (turn % 2), 1260]) for turn, size in enumerate(SIZES)],
}


def processor_seconds():
    return resource.getrusage(resource.RUSAGE_CHILDREN).ru_utime


def solve(panels=(), faces=()):
    start = processor_seconds()
    faces = [oval(520, 1160, 10), oval(1400, 1160, 10), *faces]
    solved = run("solve", {"panels": [CROWDED, *panels], "faces": faces}, timeout=100)
    assert solved.returncode == 4, solved
    return solved.stdout, processor_seconds() - start


DISTANT = {
    "plain faces": {"faces": [oval(960, 2000 + 500 * row, 4) for row in range(1000)]},
    "traced faces": {"faces": [oval(960, 2000 + 500 * row, 1000) for row in range(22)]},
    "round panels": {"panels": [oval(960, 2000 + 500 * row, 1000) for row in range(22)]},
}

# Each should take about as long as the panel alone. The rest of the factor is for a noisy machine.
report_alone, seconds_alone = solve()
for name, things in DISTANT.items():
    report, seconds = solve(**things)
    assert report == report_alone, name
    assert seconds < 3 * seconds_alone, (name, seconds, seconds_alone)
