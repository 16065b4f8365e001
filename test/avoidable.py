#!/usr/bin/env python3
"""A page gets no warning if a layout without one is known.

Such a layout comes from another page, where the rules themselves forbid the blemish. audit.py and
blemishes.py then say whether it will do for the real one.
"""
import json
from random import Random

from audit import audit
from blemishes import warnings
from trials import PRINT, box, joined, run, solved_trial, speech, strip


def with_faces(page, outlines):
    return page | {"faces": page["faces"] + [{"outline": outline} for outline in outlines]}


def huddle(rng):
    """People with no faces, who stand close together."""
    people = [[rng.randint(190, 260), 120 + 70 * row + rng.randint(0, 20)] for row in range(3)]
    turns = sorted(rng.choices(people, k=rng.randint(3, 4)), key=lambda person: person[1])
    speeches = [speech(turn, rng.randint(60, 120), 42, person) for turn, person in enumerate(turns)]
    page = {"panels": [{"outline": box(0, 0, 450, 360), "speeches": speeches}], "faces": []}
    if rng.random() < 0.3:
        joined(page)
    return page, with_faces(page, [box(x - 1, y - 1, x + 1, y + 1) for x, y in people])


def squeeze(rng):
    """A print balloon that nearly fills its panel."""
    width, height = rng.randint(80, 300), rng.randint(80, 200)
    right, bottom = (round(1.415 * (side + 32)) + rng.randint(25, 90) for side in (width, height))
    speaker = rng.choice([[right + 100, rng.randint(0, bottom)], [rng.randint(0, right), bottom + 100]])
    panel = {"outline": box(0, 0, right, bottom), "speeches": [speech(1, width, height, speaker)]}
    page = {"panels": [panel], "faces": [], "style": PRINT}
    return page, page | {"style": PRINT | {"spacing": 0, "tail_gap": 4}}


def host(rng):
    """Insets that stand between a host's speaker and most of its room."""
    x, y = speaker = [rng.choice([700, rng.randint(450, 590)]), rng.randint(200, 390)]
    speeches = [speech(turn, 92, 42, speaker) for turn in range(rng.randint(1, 3))]
    right, bottom = min(x, 600) - rng.randint(5, 20), y - rng.randint(10, 30)
    insets = [
        box(right - rng.randint(10, 200), y - rng.randint(0, 150), right, y + rng.randint(0, 150)),
        box(x - rng.randint(0, 100), bottom - rng.randint(5, 60), x + rng.randint(0, 100), bottom),
    ]
    panels = [{"outline": box(0, 0, 600, 400), "speeches": speeches}]
    page = joined({"panels": panels + [{"outline": inset, "speeches": []} for inset in insets], "faces": []})
    return page, with_faces(page, insets)


def has_clean_layout(page, stricter):
    report = json.loads(run("solve", stricter).stdout)
    try:
        return audit(page, report) == "solved" and not warnings(page, report)
    except ValueError:
        return False


def count_clean(make):
    count = 0
    for seed in range(20):
        page, stricter = make(Random(seed))
        if has_clean_layout(page, stricter):
            assert warnings(page, solved_trial(page).report) == [], (make.__name__, seed, page)
            count += 1
    return count


for make in (huddle, squeeze, host):
    assert count_clean(make) >= 10, make.__name__

# All the speakers are under the inset. Their tails have to cover it, but their balloons don't.
buried = strip(Random(0), panels=1, speeches=20, side=2500)
buried["panels"].append({"outline": box(0, 1400, 2500, 2200), "speeches": []})
lines = warnings(buried, solved_trial(buried).report)
assert lines == [f'balloons: warning: the tail of "s{turn}" covers panel 2' for turn in range(20)], lines
