#!/usr/bin/env python3
"""Has the built program solve ordinary, odd and large pages whose speeches are joined."""
import math
from random import Random
from statistics import mean

from trials import box, joined, layout_of, middle, page_of, scribble, solved_trial, speech, strip, tail_length, tally

# The search aims for tails of 32 units, and for links that just span the spacing of 8.
talks = [joined(strip(Random(seed), panels=2, speeches=5, side=700)) for seed in range(10)]
balloons = [balloon for page in talks for balloon in layout_of(page)]
tails = [tail_length(balloon["tail"]) for balloon in balloons if "tail" in balloon]
assert mean(tails) <= 43 and max(tails) <= 100, tails
links = [balloon["link"] for balloon in balloons if "link" in balloon]
lengths = [math.dist(middle(link["from"]), middle(link["to"])) for link in links]
assert len(links) >= 30 and min(lengths) >= 8 and mean(lengths) <= 16 and max(lengths) <= 32, lengths
assert all(11 <= math.dist(*end) <= 16 for link in links for end in link.values()), links

tight = tally(15, lambda rng: joined(strip(rng, panels=1, speeches=4, side=380)))
assert tight == {"solved": 15}, tight


def said_twice(page):
    for panel in page["panels"]:
        [said] = panel["speeches"]
        panel["speeches"] = [speech(2 * said["turn"] + t, said["width"], said["height"], said["speaker"]) for t in (0, 1)]
    return joined(page)


for reach in (40, 1_000_000):
    odd = tally(8, lambda rng: said_twice(scribble(rng, reach)))
    assert odd["solved"] and odd["impossible"], odd


def monologue(count, width, height):
    speeches = [speech(turn, 160, 48, [width // 2, height - 20]) for turn in range(count)]
    return joined(page_of([(box(0, 0, width, height), speeches)]))


# These long chains have room only for a column, only for a row, and for any shape.
for page in (monologue(12, 260, 1150), monologue(8, 2100, 150), monologue(20, 1500, 1500)):
    solved_trial(page)
