#!/usr/bin/env python3
"""Scatters panels over solved layouts, many of them by a hair, and has blemishes.py judge the warnings."""
from collections import Counter
from random import Random

from blemishes import warnings
from trials import joined, run, solved_trial, strip


def landmarks(balloon):
    (x, y), rx, ry = balloon["ellipse"].values()
    tail, link = balloon.get("tail"), balloon.get("link")
    points = [[x - rx, y], [x + rx, y], [x, y - ry], [x, y + ry]]
    return points + ([tail["tip"], *tail["base"]] if tail else []) + (link["from"] + link["to"] if link else [])


def outline_near(rng, point):
    """It may be a dot, a sliver or larger than the host, and may cross itself."""
    reach = rng.choice([0, 1, 3, 30, 2000])
    start = [value + rng.randint(-1, 1) for value in point]
    others = [[value + rng.randint(-reach, reach) for value in start] for _ in range(rng.randint(2, 4))]
    return [start, *others]


seen = Counter()
for seed in range(6):
    rng = Random(seed)
    page = joined(strip(rng, panels=1, speeches=4, side=500))
    report = solved_trial(page).report
    points = [point for balloon in report["balloons"] for point in landmarks(balloon)]
    page["panels"] += [{"outline": outline_near(rng, rng.choice(points))} for _ in range(400)]
    page["style"] = {"tail_width": rng.randint(90, 130)}
    checked = run("check", page, report)
    assert checked.returncode == 0 and checked.stderr.splitlines() == warnings(page, report), seed
    seen.update("short" if "short" in line else line.split()[3] for line in warnings(page, report))

assert seen["short"] and min(seen["balloon"], seen["tail"], seen["link"]) >= 100, seen
