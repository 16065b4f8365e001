#!/usr/bin/env python3
"""Runs the built program on ordinary, odd and large pages, and has audit.py judge each report."""
import json
import math
from pathlib import Path
from random import Random
from statistics import mean

from trials import scribble, speech, strip, tally, verdict_on


def tail_lengths(page):
    assert verdict_on(page) == "solved"
    tails = [balloon["tail"] for balloon in json.loads(Path("report.json").read_text())["balloons"]]
    return [math.dist(tail["tip"], [mean(pair) for pair in zip(*tail["base"])]) for tail in tails]


# The search aims for 32 units. Where one person has many turns, a few tails have to go further.
talks = [strip(Random(seed), panels=2, speeches=5, side=700) for seed in range(10)]
lengths = sorted(length for page in talks for length in tail_lengths(page))
assert len(lengths) == 100 and mean(lengths) <= 43, lengths
assert lengths[0] >= 28 and lengths[89] <= 50 and lengths[-1] <= 140, lengths

tight = tally(20, lambda rng: strip(rng, panels=1, speeches=2, side=230))
assert tight["solved"] >= 5 and tight["impossible"] > tight["gave_up"], tight

for reach in (40, 1_000_000):
    odd = tally(15, lambda rng: scribble(rng, reach))
    assert odd["solved"] and odd["impossible"], odd

# This balloon's only place is a hair from the face, where a stroke outside its rim would cover it.
snug = {
    "panels": [{"outline": [[0, 0], [144, 0], [144, 74], [0, 74]], "speeches": [speech(1, 92, 42, [143, 73])]}],
    "faces": [{"outline": [[0, 0], [21, 0], [21, 11], [0, 11]]}],
}
assert verdict_on(snug) == "solved"

# Each of these is far beyond a real page in one way.
assert verdict_on(strip(Random(0), panels=40, speeches=4, side=700)) == "solved"
assert verdict_on(strip(Random(0), panels=1, speeches=20, side=2500)) == "solved"
assert verdict_on(strip(Random(0), panels=1, speeches=4, side=700, corners=1000)) == "solved"
