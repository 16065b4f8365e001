#!/usr/bin/env python3
"""Runs the built program on ordinary, odd and large pages, and has audit.py judge each report."""
from random import Random
from statistics import mean

from trials import box, layout_of, page_of, scribble, solved_trial, speech, strip, tail_length, tally

# The search aims for 32 units. Where one person has many turns, a few tails have to go further.
talks = [strip(Random(seed), panels=2, speeches=5, side=700) for seed in range(10)]
lengths = sorted(tail_length(balloon["tail"]) for page in talks for balloon in layout_of(page))
assert len(lengths) == 100 and mean(lengths) <= 43, lengths
assert lengths[0] >= 28 and lengths[89] <= 50 and lengths[-1] <= 140, lengths

tight = tally(20, lambda rng: strip(rng, panels=1, speeches=2, side=230))
assert tight["solved"] >= 5 and tight["impossible"] > tight["gave_up"], tight

for reach in (40, 1_000_000):
    odd = tally(15, lambda rng: scribble(rng, reach))
    assert odd["solved"] and odd["impossible"], odd

# This balloon's only place is a hair from the face, where a stroke outside its rim would cover it.
snug = page_of([(box(0, 0, 144, 74), [speech(1, 92, 42, [143, 73])])], [box(0, 0, 21, 11)])
solved_trial(snug)

# Each of these is far beyond a real page in one way.
solved_trial(strip(Random(0), panels=40, speeches=4, side=700))
solved_trial(strip(Random(0), panels=1, speeches=20, side=2500))
solved_trial(strip(Random(0), panels=1, speeches=4, side=700, corners=1000))
